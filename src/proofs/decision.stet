part of decision

// The chair has just one ballot.
proof fn chair_goes_by_places(meeting: Meeting, ballot: Ballot, tied: List<Text>) {
  require meeting.vote.ballots.has(ballot), meeting.rules.chair == ballot.voter
  claim every a in tied {
    every b in tied {
      chair_prefers(meeting, a, b) == (place(ballot, a) < place(ballot, b))
    }
  }
}

proof fn chair_has_a_favorite(meeting: Meeting, tied: List<Text>) {
  claim chairs_favorites(meeting, tied).is_empty() == tied.is_empty()

  ballot =
    meeting.vote.ballots.first_where(ballot => ballot.voter == meeting.rules.chair) else return
  chair_goes_by_places(meeting, ballot, tied)
  if tied.min_by(name => place(ballot, name)) is some(best) {
    prove chairs_favorites(meeting, tied).has(best)
  }
}

proof fn runoff_winners_survive_reordering(
  meeting: Meeting,
  decision: Decision,
  shuffled: Meeting,
  other: Decision,
) {
  require is_reordering(meeting, shuffled)
  require is_decision_of(meeting, decision), is_decision_of(shuffled, other)
  claim every name in decision.runoff_winners { other.runoff_winners.has(name) }

  prove every name in shuffled.vote.options { passes(meeting, name) == passes(shuffled, name) }

  filter_same(shuffled.vote.options, name => passes(meeting, name), name => passes(shuffled, name))
  permutation_filter(meeting.vote.options, shuffled.vote.options, name => passes(meeting, name))
  prove is_permutation(decision.passing, other.passing)
  prove decision.passing.all_distinct(name => name)
  prove every name in decision.runoff_winners { other.runoff_winners.has(name) } by {
    prove schulze.elects_among(decision.passing, decision.runoff, name)
    schulze.winner_survives_shuffling(
      meeting.vote, decision.passing, decision.runoff, shuffled.vote, other.passing, other.runoff,
      name,
    )
  }
}

proof fn choice_survives_reordering(
  meeting: Meeting,
  decision: Decision,
  shuffled: Meeting,
  other: Decision,
  name: Text,
) {
  require is_reordering(meeting, shuffled)
  require is_decision_of(meeting, decision), is_decision_of(shuffled, other)
  claim if decision.chosen.has(name) { other.chosen.has(name) }

  if not decision.chosen.has(name) { return }
  runoff_winners_survive_reordering(meeting, decision, shuffled, other)
  runoff_winners_survive_reordering(shuffled, other, meeting, decision)
  prove decision.runoff_winners.has(name)
  prove every rival in decision.runoff_winners { not chair_prefers(meeting, rival, name) }
  prove every rival in other.runoff_winners { not chair_prefers(shuffled, rival, name) }
}
