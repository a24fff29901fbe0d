// Works out what the council decided, under its rules.
import ./grid { Grid }
import ./head_to_head { are_counts_among, are_counts_of, place, prefers, support }
import ./meeting { Meeting, is_quorate, turnout }
import ./schulze { Tally }
import ./vote { Ballot, keep_discussing }

part proofs/decision

// Each list is part of the one before it, in listing order.
pub data Decision {
  passing: List<Text>,
  runoff: Tally,               // Among the passing proposals, as if they were the only options
  runoff_winners: List<Text>,  // By name
  chosen: List<Text>,          // None to keep discussing, one to adopt, or several left tied
}

pub spec fn passes(meeting: Meeting, name: Text) -> Bool {
  in_favor = support(meeting.vote, name, keep_discussing)
  against = support(meeting.vote, keep_discussing, name)
  needs = meeting.rules.needs.get(name) else return in_favor > against
  in_favor > against and in_favor * needs.denominator >= (in_favor + against) * needs.numerator
}

pub spec fn chair_prefers(meeting: Meeting, a: Text, b: Text) -> Bool {
  any ballot in meeting.vote.ballots {
    meeting.rules.chair == ballot.voter and prefers(ballot, a, b)
  }
}

pub spec fn chairs_favorites(meeting: Meeting, tied: [Text]) -> [Text] {
  tied.filter(name => not tied.any(rival => chair_prefers(meeting, rival, name)))
}

pub spec fn is_decision_of(meeting: Meeting, decision: Decision) -> Bool {
  is_quorate(meeting)
    and decision.passing == meeting.vote.options.filter(name => passes(meeting, name))
    and are_counts_among(meeting.vote, decision.passing, decision.runoff.counts)
    and schulze.is_right(decision.runoff)
    and decision.runoff_winners == decision.runoff.winners.map(winner => decision.passing[winner])
    and decision.chosen == chairs_favorites(meeting, decision.runoff_winners)
}

// Returns none if there's no quorum.
pub fn decide(meeting: Meeting, counts: Grid) -> Decision? {
  proved require are_counts_of(meeting.vote, counts)
  claim (result is not none) == is_quorate(meeting)
  claim if result is some(decision) { is_decision_of(meeting, decision) }

  if not meeting.has_quorum() { return none }

  passing = meeting.vote.options.filter(name => has_majority(meeting, counts, name))
  positions = passing.map(name => meeting.vote.position(name))
  runoff = schulze.tally_counts(
    Grid.filled_by(positions.size, (a, b) => counts.at(positions[a], positions[b]))
  )
  runoff_winners = runoff.winners.map(winner => passing[winner])
  Decision { passing, runoff, runoff_winners, chosen: casting_vote(meeting, runoff_winners) }
}

fn has_majority(meeting: Meeting, counts: Grid, name: Text) -> Bool {
  proved require are_counts_of(meeting.vote, counts)
  claim result == passes(meeting, name)

  (option, discuss) = (meeting.vote.position(name), meeting.vote.position(keep_discussing))
  (in_favor, against) = (counts.at(option, discuss), counts.at(discuss, option))
  if in_favor <= against { return false }
  needs = meeting.rules.needs.get(name) else return true
  needs.is_met_by(in_favor, against)
}

// Keeps those that the chair's ballot ranks highest, or all if there's no such ballot.
fn casting_vote(meeting: Meeting, tied: [Text]) -> List<Text> {
  claim result == chairs_favorites(meeting, tied)

  ballot =
    meeting.vote.ballots.first_where(ballot => ballot.voter == meeting.rules.chair) else return tied

  proof chair_goes_by_places(meeting, ballot, tied)
  highest = tied.map(name => place(ballot, name)).min()
  prove every name in tied {
    (place(ballot, name) == highest) == not tied.any(rival => chair_prefers(meeting, rival, name))
  }

  tied.filter(name => place(ballot, name) == highest)
}

pub proof fn nothing_is_chosen_without_quorum_and_majority(
  meeting: Meeting,
  decision: Decision,
  name: Text,
) {
  require is_decision_of(meeting, decision), decision.chosen.has(name)

  spec in_favor = support(meeting.vote, name, keep_discussing)
  spec against = support(meeting.vote, keep_discussing, name)
  claim turnout(meeting) >= meeting.rules.ballots_needed() and turnout(meeting) > 0
  claim meeting.vote.options.has(name) and name != keep_discussing and in_favor > against
  claim if meeting.rules.needs.get(name) is some(needs) {
    in_favor * (needs.denominator - needs.numerator) >= against * needs.numerator
  }

  prove decision.passing.has(name)
  prove passes(meeting, name)
}

pub proof fn beating_every_other_that_passes_is_adopted(
  meeting: Meeting,
  decision: Decision,
  name: Text,
) {
  require is_decision_of(meeting, decision), meeting.vote.options.has(name), passes(meeting, name)
  require every other in meeting.vote.options {
    if other != name and passes(meeting, other) {
      support(meeting.vote, name, other) > support(meeting.vote, other, name)
    }
  }

  claim decision.chosen.size == 1 and decision.chosen[0] == name

  prove decision.passing.has(name)
  prove decision.passing.all_distinct(other => other)

  if decision.passing.find(name) is some(option) {
    schulze.champion_wins_alone(decision.runoff, option)
  }
}

// The chair can't bring in a loser, overrule a sole winner or veto them all.
pub proof fn the_chair_only_chooses_among_the_tied(meeting: Meeting, decision: Decision) {
  require is_decision_of(meeting, decision)
  claim every name in decision.chosen { decision.runoff_winners.has(name) }

  claim if not schulze.is_tie(decision.runoff.counts) { decision.chosen == decision.runoff_winners }
  claim decision.chosen.is_empty() == decision.passing.is_empty()

  schulze.ties_have_several_winners(decision.runoff)
  if decision.passing.size > 0 { schulze.losers_are_outranked_by_a_winner(decision.runoff, 0) }
  chair_has_a_favorite(meeting, decision.runoff_winners)
}

// `needs` is a Map, so it's equal whatever the order of its lines.
pub spec fn is_reordering(meeting: Meeting, shuffled: Meeting) -> Bool {
  is_permutation(meeting.vote.options, shuffled.vote.options)
    and is_permutation(meeting.vote.ballots, shuffled.vote.ballots)
    and is_permutation(meeting.rules.members, shuffled.rules.members)
    and meeting.rules.quorum == shuffled.rules.quorum
    and meeting.rules.chair == shuffled.rules.chair
    and meeting.rules.needs == shuffled.rules.needs
}

pub proof fn order_never_changes_the_quorum(meeting: Meeting, shuffled: Meeting) {
  require is_reordering(meeting, shuffled)
  claim is_quorate(meeting) == is_quorate(shuffled)

  prove meeting.has_quorum() == shuffled.has_quorum()
}

pub proof fn order_never_changes_the_choice(
  meeting: Meeting,
  decision: Decision,
  shuffled: Meeting,
  other: Decision,
  name: Text,
) {
  require is_reordering(meeting, shuffled)
  require is_decision_of(meeting, decision), is_decision_of(shuffled, other)
  claim decision.chosen.has(name) == other.chosen.has(name)

  // Each meeting is a reordering of the other, so the same lemma gives both directions.
  choice_survives_reordering(meeting, decision, shuffled, other, name)
  choice_survives_reordering(shuffled, other, meeting, decision, name)
}

// So a sole choice can't turn into a tie of one name with itself.
pub proof fn nothing_is_chosen_twice(meeting: Meeting, decision: Decision) {
  require is_decision_of(meeting, decision)
  claim decision.chosen.all_distinct(name => name)

  prove decision.passing.all_distinct(name => name)
  prove decision.runoff.winners.all_distinct(winner => winner)
  prove decision.runoff_winners.all_distinct(name => name)
}
