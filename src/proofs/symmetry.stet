part of schulze

// The option at position i in `before` has the same counts at position moved[i] in `after`.
spec fn is_renumbering(before: Grid, after: Grid, moved: [Int]) -> Bool {
  moved.size == before.size()
    and (every i in 0..moved.size { 0 <= moved[i] < after.size() })
    and every a in 0..moved.size {
      every b in 0..moved.size { before.at(a, b) == after.at(moved[a], moved[b]) }
    }
}

proof fn chain_survives_renumbering(
  before: Grid,
  after: Grid,
  moved: [Int],
  a: Int,
  b: Int,
  strength: Int,
) {
  require is_renumbering(before, after, moved), 0 <= a < moved.size, 0 <= b < moved.size
  require has_chain(before, a, b, strength)
  claim has_chain(after, moved[a], moved[b], strength)

  prove every chain: chains.AnyChain {
    if chains.is_chain(before, chain.options, a, b, strength) {
      has_chain(after, moved[a], moved[b], strength)
    }
  } by {
    renumbered = chain.options.map(option => moved.get(option) else 0)

    chains.chain_exists(after, renumbered, moved[a], moved[b], strength)
  }
}

proof fn winner_survives_renumbering(
  before: Grid,
  after: Grid,
  moved: [Int],
  back: [Int],
  option: Int,
) {
  require is_renumbering(before, after, moved), is_renumbering(after, before, back)
  require 0 <= option < moved.size, back[moved[option]] == option
  require every i in 0..back.size { moved[back[i]] == i }
  claim if wins(before, option) { wins(after, moved[option]) }

  if not wins(before, option) { return }
  prove every rival in 0..after.size() {
    every strength: Int {
      if strength > 0 and has_chain(after, rival, moved[option], strength) {
        has_chain(after, moved[option], rival, strength)
      }
    }
  } by {
    chain_survives_renumbering(after, before, back, rival, moved[option], strength)
    chain_survives_renumbering(before, after, moved, option, back[rival], strength)
  }
}

// Where each of the vote's options is listed in the shuffled vote.
spec fn positions_in(shuffled: Vote, vote: Vote) -> List<Int> {
  vote.options.map(name => shuffled.options.find(name) else 0)
}

proof fn shuffling_renumbers(vote: Vote, counts: Grid, shuffled: Vote, other: Grid) {
  require are_counts_of(vote, counts), are_counts_of(shuffled, other)
  require is_permutation(vote.options, shuffled.options)
  require is_permutation(vote.ballots, shuffled.ballots)
  claim is_renumbering(counts, other, positions_in(shuffled, vote))
  claim every i in 0..vote.options.size {
    shuffled.options[positions_in(shuffled, vote)[i]] == vote.options[i]
  }

  permutation_has_same_items(vote.options, shuffled.options)

  // This is why the ballots' order doesn't matter.
  prove every a in vote.options {
    every b in vote.options { support(vote, a, b) == support(shuffled, a, b) }
  }
}

proof fn winner_survives_shuffling(
  vote: Vote,
  outcome: Tally,
  shuffled: Vote,
  other: Tally,
  name: Text,
) {
  require is_tally_of(vote, outcome), is_tally_of(shuffled, other)
  require is_permutation(vote.options, shuffled.options)
  require is_permutation(vote.ballots, shuffled.ballots)
  claim if elects(vote, outcome, name) { elects(shuffled, other, name) }

  moved = positions_in(shuffled, vote)
  back = positions_in(vote, shuffled)
  shuffling_renumbers(vote, outcome.counts, shuffled, other.counts)
  shuffling_renumbers(shuffled, other.counts, vote, outcome.counts)
  prove every i in 0..back.size { moved[back[i]] == i }
  prove every option in 0..moved.size {
    if outcome.winners.has(option) { other.winners.has(moved[option]) }
  } by {
    winner_survives_renumbering(outcome.counts, other.counts, moved, back, option)
  }
}
