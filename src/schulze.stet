// Picks the winners by the Schulze method.
import ./chains { are_strengths_of, has_chain }
import ./grid { Grid }
import ./head_to_head { are_counts_among, are_counts_of, support }
import ./vote { Vote }

part proofs/schulze, proofs/symmetry

// An option wins if it can answer every chain against it with a chain back that's as strong.
pub spec fn wins(counts: Grid, option: Int) -> Bool {
  every rival in 0..counts.size() {
    every strength: Int {
      if strength > 0 and has_chain(counts, rival, option, strength) {
        has_chain(counts, option, rival, strength)
      }
    }
  }
}

pub spec fn is_tie(counts: Grid) -> Bool {
  any b in 0..counts.size() {
    any a in 0..b { wins(counts, a) and wins(counts, b) }
  }
}

pub data Tally {
  counts: Grid,
  strengths: Grid,
  winners: List<Size>,  // There are several in a tie.
}

// The list has each winner once, in the order that the options are listed.
pub spec fn are_winners(counts: Grid, options: [Size]) -> Bool {
  (every winner in options { winner < counts.size() })
    and (every i in 1..options.size { options[i - 1] < options[i] })
    and every option in 0..counts.size() { options.has(option) == wins(counts, option) }
}

pub spec fn is_right(tally: Tally) -> Bool {
  are_strengths_of(tally.counts, tally.strengths) and are_winners(tally.counts, tally.winners)
}

pub spec fn is_tally_of(vote: Vote, tally: Tally) -> Bool {
  are_counts_of(vote, tally.counts) and is_right(tally)
}

pub fn tally(vote: Vote) -> Tally {
  claim is_tally_of(vote, result)

  tally_counts(head_to_head.count(vote))
}

pub fn tally_counts(counts: Grid) -> Tally {
  claim result.counts == counts and is_right(result)

  strengths = chains.strengths(counts)
  var winners = List<Size>()
  for option in 0..counts.size() {
    invariant every winner in winners { winner < option }
    invariant every i in 1..winners.size { winners[i - 1] < winners[i] }
    invariant every earlier in 0..option { winners.has(earlier) == wins(counts, earlier) }

    proof table_decides(counts, strengths, option)
    if not is_outranked(strengths, option) { winners.push(option) }
  }

  Tally { counts, strengths, winners }
}

fn is_outranked(strengths: Grid, option: Int) -> Bool {
  any rival in 0..strengths.size() { outranks(strengths, rival, option) }
}

// One option outranks another if its strongest chain to it is stronger than any chain back.
pub fn outranks(strengths: Grid, a: Int, b: Int) -> Bool { strengths.at(a, b) > strengths.at(b, a) }

pub proof fn beating_every_other_wins_alone(vote: Vote, outcome: Tally, name: Text) {
  require is_tally_of(vote, outcome), vote.options.has(name)
  require every other in vote.options {
    other == name or support(vote, name, other) > support(vote, other, name)
  }

  claim outcome.winners.size == 1 and vote.options[outcome.winners[0]] == name

  if vote.options.find(name) is some(option) { champion_wins_alone(outcome, option) }
}

pub proof fn somebody_wins(vote: Vote, outcome: Tally) {
  require is_tally_of(vote, outcome)
  claim outcome.winners.size > 0

  losers_are_outranked_by_a_winner(outcome, 0)
}

pub spec fn elects(vote: Vote, outcome: Tally, name: Text) -> Bool {
  elects_among(vote.options, outcome, name)
}

pub spec fn elects_among(options: [Text], outcome: Tally, name: Text) -> Bool {
  any option in 0..options.size { options[option] == name and outcome.winners.has(option) }
}

pub proof fn order_never_matters(
  vote: Vote,
  outcome: Tally,
  shuffled: Vote,
  other: Tally,
  name: Text,
) {
  require is_tally_of(vote, outcome), is_tally_of(shuffled, other)
  require is_permutation(vote.options, shuffled.options)
  require is_permutation(vote.ballots, shuffled.ballots)
  claim elects(vote, outcome, name) == elects(shuffled, other, name)

  // Each vote is a shuffle of the other, so the same lemma gives both directions.
  winner_survives_shuffling(vote, vote.options, outcome, shuffled, shuffled.options, other, name)
  winner_survives_shuffling(shuffled, shuffled.options, other, vote, vote.options, outcome, name)
}

// If the counts can't tell two options apart, nothing else breaks their tie.
pub proof fn equals_win_together(vote: Vote, outcome: Tally, a: Text, b: Text) {
  require is_tally_of(vote, outcome), vote.options.has(a), vote.options.has(b)
  require support(vote, a, b) == support(vote, b, a)
  require every other in vote.options {
    if other != a and other != b {
      support(vote, a, other) == support(vote, b, other)
        and support(vote, other, a) == support(vote, other, b)
    }
  }

  claim if elects(vote, outcome, a) { elects(vote, outcome, b) }

  prove support(vote, a, a) == 0 and support(vote, b, b) == 0

  if vote.options.find(a) is some(first) and vote.options.find(b) is some(second) {
    prove every i in 0..vote.options.size { (vote.options[i] == a) == (i == first) }
    prove every i in 0..vote.options.size { (vote.options[i] == b) == (i == second) }
    swapped =
      range_list(0, vote.options.size).with_item_at(first, second).with_item_at(second, first)
    winner_survives_renumbering(outcome.counts, outcome.counts, swapped, swapped, first)
  }
}
