// Finds the strongest chains of victories. A victory is as strong as the number of ballots on its
// winning side, and a chain is as strong as its weakest victory.
import ./grid { Grid }
import ./head_to_head { beats }

part proofs/chains

// Whether each option in the list beats the next, with at least `strength` ballots.
pub spec fn is_chain(counts: Grid, chain: [Int], from: Int, to: Int, strength: Int) -> Bool {
  chain.size >= 2
    and chain[0] == from
    and chain[chain.size - 1] == to
    and every i in 1..chain.size { is_link(counts, chain[i - 1], chain[i], strength) }
}

pub spec fn is_link(counts: Grid, a: Int, b: Int, strength: Int) -> Bool {
  0 <= a < counts.size()
    and 0 <= b < counts.size()
    and counts.at(a, b) > counts.at(b, a)
    and counts.at(a, b) >= strength
}

pub spec data AnyChain { options: List<Int> }

pub spec fn has_chain(counts: Grid, from: Int, to: Int, strength: Int) -> Bool {
  any chain: AnyChain { is_chain(counts, chain.options, from, to, strength) }
}

// There's a chain as strong as the table says, and none that's stronger.
pub spec fn are_strengths_of(counts: Grid, best: Grid) -> Bool {
  best.size() == counts.size() and every a in 0..counts.size() {
    every b in 0..counts.size() {
      (best.at(a, b) == 0 or has_chain(counts, a, b, best.at(a, b)))
        and not has_chain(counts, a, b, best.at(a, b) + 1)
    }
  }
}

// The strength of a's victory over b, or 0 if a doesn't beat b.
fn victory(counts: Grid, a: Int, b: Int) -> Size {
  if beats(counts, a, b) { counts.at(a, b) } else { 0 }
}

// Each cell is the strength of the strongest chain from its row's option to its column's, or 0 if
// there's no chain. This is Floyd and Warshall's method: each round lets chains pass through one
// more option.
pub fn strengths(counts: Grid) -> Grid {
  claim are_strengths_of(counts, result)

  var best = Grid.filled_by(counts.size(), (a, b) => victory(counts, a, b))
  for via in 0..counts.size() {
    // So far, the table covers the chains that pass only through options before `via`.
    invariant is_round(counts, best, via)

    best = Grid.filled_by(
      counts.size(),
      (a, b) => max(best.at(a, b), min(best.at(a, via), best.at(via, b))),
    )
  }

  proof last_round_is_strongest(counts, best)
  best
}

// Returns the options along a strongest chain, to show a reader. The search is breadth first, so
// it's also a shortest one.
pub fn strongest(counts: Grid, best: Grid, from: Size, to: Size) -> List<Int>? {
  proved require are_strengths_of(counts, best)
  claim (result is none) == (best.at(from, to) == 0)
  claim if result is some(chain) { is_chain(counts, chain, from, to, best.at(from, to)) }

  strength = best.at(from, to)
  if strength == 0 { return none }

  var started: List<List<Int>> = [[from]], is_reached = List.filled(counts.size(), false)
  var extended = 0
  while extended < started.size {
    invariant every chain in started { is_start(counts, chain, from, strength) }

    chain = started[extended]
    extended += 1
    for next in 0..counts.size() {
      if is_reached[next] or victory(counts, chain[chain.size - 1], next) < strength { continue }
      if next == to { return chain + [next] }
      is_reached[next] = true
      started.push(chain + [next])
    }
  }

  panic("the table of strengths belongs to these counts")
}
