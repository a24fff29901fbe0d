// Finds the strongest chains of victories. A victory is as strong as the number of ballots on its
// winning side, and a chain is as strong as its weakest victory.
import ./grid { Grid }
import ./head_to_head { beats }

// The strength of a's victory over b, or 0 if a doesn't beat b.
fn victory(counts: Grid, a: Int, b: Int) -> Size {
  if beats(counts, a, b) { counts.at(a, b) } else { 0 }
}

// Each cell is the strength of the strongest chain from its row's option to its column's, or 0 if
// there's no chain. This is Floyd and Warshall's method: each round lets chains pass through one
// more option.
pub fn strengths(counts: Grid) -> Grid {
  var best = Grid.filled_by(counts.size(), (a, b) => victory(counts, a, b))
  for via in 0..counts.size() {
    best = Grid.filled_by(
      counts.size(),
      (a, b) => max(best.at(a, b), min(best.at(a, via), best.at(via, b))),
    )
  }

  best
}
