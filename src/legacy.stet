// Calls the project's Python: reading/, which reads votes and rules for every command, and the
// council's old tally in legacy/. They share this port, so that one process serves both, and
// legacy.py answers it.
import ./grid { Grid }
import ./meeting { Meeting }
import ./vote { Vote }

pub data Mistake { line: Int, message: Text }
pub type MeetingMistake = in_rules(Mistake) | in_vote(Mistake)

// `counts` has the head-to-head counts as the old tally sees them, without unranked options.
pub data OldResult { winner: Size, counts: Grid } where winner < counts.rows.size

pub port Legacy {
  parse(text: Str) readonly -> Vote fails Mistake

  parse_meeting(rules_text: Str, vote_text: Str) readonly -> Meeting fails MeetingMistake

  tally(vote: Vote) readonly -> OldResult
    guarded claim result.counts.rows.size == vote.options.size
}
