// Calls the council's older Python module. legacy.py answers the port.
import ./grid { Grid }
import ./vote { Vote }

pub data Mistake { line: Int, message: Text }

// `counts` has the head-to-head counts as the old module sees them, without unranked options.
pub data OldResult { winner: Size, counts: Grid } where winner < counts.rows.size

pub port Legacy {
  parse(text: Str) readonly -> Vote fails Mistake

  tally(vote: Vote) readonly -> OldResult
    guarded claim result.counts.rows.size == vote.options.size
}
