// Calls the council's older Python module. legacy.py answers the port.
import ./grid { Grid }
import ./meeting { Meeting }
import ./vote { Vote }

pub data Mistake { line: Int, message: Text }
pub type MeetingMistake = in_rules(Mistake) | in_vote(Mistake)

// `counts` has the head-to-head counts as the old module sees them, without unranked options.
pub data OldResult { winner: Size, counts: Grid } where winner < counts.rows.size

pub port Legacy {
  parse(text: Str) readonly -> Vote fails Mistake

  parse_meeting(rules_text: Str, vote_text: Str) readonly -> Meeting fails MeetingMistake

  tally(vote: Vote) readonly -> OldResult
    guarded claim result.counts.rows.size == vote.options.size
}
