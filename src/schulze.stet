// Picks the winners by the Schulze method.
import ./chains
import ./grid { Grid }
import ./head_to_head
import ./vote { Vote }

pub data Tally {
  counts: Grid,
  strengths: Grid,
  winners: List<Size>,  // There are several in a tie.
}

pub fn tally(vote: Vote) -> Tally { tally_counts(head_to_head.count(vote)) }

pub fn tally_counts(counts: Grid) -> Tally {
  strengths = chains.strengths(counts)
  options = List.filled_by(counts.size(), option => Size(option))
  winners = options.filter(option => not options.any(rival => outranks(strengths, rival, option)))
  Tally { counts, strengths, winners }
}

// One option outranks another if its strongest chain to it is stronger than any chain back.
pub fn outranks(strengths: Grid, a: Int, b: Int) -> Bool { strengths.at(a, b) > strengths.at(b, a) }
