part of schulze

// The option at position i in `before` has the same counts at position moved[i] in `after`.
spec fn is_renumbering(before: Grid, after: Grid, moved: [Int]) -> Bool {
  moved.size == before.size()
    and (every i in 0..moved.size { 0 <= moved[i] < after.size() })
    and every a in 0..moved.size {
      every b in 0..moved.size { before.at(a, b) == after.at(moved[a], moved[b]) }
    }
}

proof fn chain_survives_renumbering(
  before: Grid,
  after: Grid,
  moved: [Int],
  a: Int,
  b: Int,
  strength: Int,
) {
  require is_renumbering(before, after, moved), 0 <= a < moved.size, 0 <= b < moved.size
  require has_chain(before, a, b, strength)
  claim has_chain(after, moved[a], moved[b], strength)

  prove every chain: chains.AnyChain {
    if chains.is_chain(before, chain.options, a, b, strength) {
      has_chain(after, moved[a], moved[b], strength)
    }
  } by {
    renumbered = chain.options.map(option => moved.get(option) else 0)

    chains.chain_exists(after, renumbered, moved[a], moved[b], strength)
  }
}

proof fn winner_survives_renumbering(
  before: Grid,
  after: Grid,
  moved: [Int],
  back: [Int],
  option: Int,
) {
  require is_renumbering(before, after, moved), is_renumbering(after, before, back)
  require 0 <= option < moved.size, back[moved[option]] == option
  require every i in 0..back.size { moved[back[i]] == i }
  claim if wins(before, option) { wins(after, moved[option]) }

  if not wins(before, option) { return }
  prove every rival in 0..after.size() {
    every strength: Int {
      if strength > 0 and has_chain(after, rival, moved[option], strength) {
        has_chain(after, moved[option], rival, strength)
      }
    }
  } by {
    chain_survives_renumbering(after, before, back, rival, moved[option], strength)
    chain_survives_renumbering(before, after, moved, option, back[rival], strength)
  }
}

// Where each of the options is listed in the shuffled list.
spec fn positions_in(shuffled: [Text], options: [Text]) -> List<Int> {
  options.map(name => shuffled.find(name) else 0)
}

proof fn shuffling_renumbers(
  vote: Vote,
  options: [Text],
  counts: Grid,
  shuffled: Vote,
  reordered: [Text],
  other: Grid,
) {
  require are_counts_among(vote, options, counts), are_counts_among(shuffled, reordered, other)
  require is_permutation(options, reordered), is_permutation(vote.ballots, shuffled.ballots)
  claim is_renumbering(counts, other, positions_in(reordered, options))
  claim every i in 0..options.size { reordered[positions_in(reordered, options)[i]] == options[i] }

  permutation_has_same_items(options, reordered)

  // This is why the ballots' order doesn't matter.
  prove every a in options {
    every b in options { support(vote, a, b) == support(shuffled, a, b) }
  }
}

// This holds for a tally of any of a vote's options.
pub proof fn winner_survives_shuffling(
  vote: Vote,
  options: [Text],
  outcome: Tally,
  shuffled: Vote,
  reordered: [Text],
  other: Tally,
  name: Text,
) {
  require are_counts_among(vote, options, outcome.counts), is_right(outcome)
  require are_counts_among(shuffled, reordered, other.counts), is_right(other)
  require options.all_distinct(option => option), is_permutation(options, reordered)
  require is_permutation(vote.ballots, shuffled.ballots)
  claim if elects_among(options, outcome, name) { elects_among(reordered, other, name) }

  moved = positions_in(reordered, options)
  back = positions_in(options, reordered)
  shuffling_renumbers(vote, options, outcome.counts, shuffled, reordered, other.counts)
  shuffling_renumbers(shuffled, reordered, other.counts, vote, options, outcome.counts)
  prove every option in 0..moved.size {
    if outcome.winners.has(option) { other.winners.has(moved[option]) }
  } by {
    winner_survives_renumbering(outcome.counts, other.counts, moved, back, option)
  }
}
