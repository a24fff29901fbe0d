// Compares a vote's old result with its new one, and works out what the result depended on.
import ./chains
import ./grid { Grid }
import ./head_to_head { beats }
import ./legacy { OldResult }
import ./schulze { Tally, wins }
import ./vote { Vote }

part proofs/recount

pub table Cause | label: Str {
  unranked      | "unranked options"
  circle        | "circular preferences"
  listing_order | "listing order"
  draws         | "drawn contests"
}

// Has both methods' results, on both the old counts and the new ones. Changing one thing at a time
// shows which of them mattered.
pub type Recount {
  pub readonly past: OldResult,
  pub readonly tally: Tally,
  pub readonly old_leaders: List<Size>,               // The old method, on the old counts
  pub readonly leaders_with_unranked: List<Size>,     // The old method, on the new counts
  pub readonly winners_without_unranked: List<Size>,  // The new method, on the old counts
}
  claim schulze.is_right(@tally) and @tally.counts.size() > 0
  claim @past.counts.size() == @tally.counts.size()
  claim @old_leaders.size > 0 and @old_leaders[0] == @past.winner
  claim are_leaders(@past.counts, @old_leaders)
    and are_leaders(@tally.counts, @leaders_with_unranked)
  claim schulze.are_winners(@past.counts, @winners_without_unranked)

spec fn victory_count(counts: Grid, option: Int) -> Int {
  range_list(0, counts.size()).count(rival => counts.at(option, rival) > counts.at(rival, option))
}

spec fn are_leaders(counts: Grid, options: [Size]) -> Bool {
  (every leader in options { leader < counts.size() })
    and (every i in 1..options.size { options[i - 1] < options[i] })
    and every option in 0..counts.size() { options.has(option) == leads(counts, option) }
}

spec fn leads(counts: Grid, option: Int) -> Bool {
  every rival in 0..counts.size() {
    victory_count(counts, rival) <= victory_count(counts, option)
  }
}

pub fn Recount.new(vote: Vote, past: OldResult) -> Recount {
  require past.counts.size() == vote.options.size
  claim result.past == past and schulze.is_tally_of(vote, result.tally)

  tally = schulze.tally(vote)
  old_leaders = leaders(past.counts)
  if old_leaders.first() != past.winner { panic("the old module picks the first of its leaders") }

  Recount {
    past,
    tally,
    old_leaders,
    leaders_with_unranked: leaders(tally.counts),
    winners_without_unranked: schulze.tally_counts(past.counts).winners,
  }
}

// The options that win the most contests.
fn leaders(counts: Grid) -> List<Size> {
  claim are_leaders(counts, result)

  won = List.filled_by(counts.size(), option => contests_won(counts, option))
  var options = List<Size>()
  for option in 0..counts.size() {
    invariant every leader in options { leader < option }

    // The list is right for the options that have been looked at.
    invariant every earlier in 0..option { options.has(earlier) == leads(counts, earlier) }

    if won.all(other => other <= won[option]) { options.push(option) }
  }

  options
}

pub fn contests_won(counts: Grid, option: Int) -> Size {
  claim result == victory_count(counts, option)

  var won: Size = 0
  for rival in 0..counts.size() {
    if beats(counts, option, rival) { won += 1 }
  }

  won
}

// A sole winner that becomes one of several has changed too.
pub fn Recount.has_changed(self) -> Bool {
  claim result == any option in 0..@tally.counts.size() {
    wins(@tally.counts, option) != (option == @past.winner)
  }

  proof same_options_make_the_same_list(@tally.winners, [@past.winner], @tally.counts.size())
  @tally.winners != [@past.winner]
}

// Says when each cause applies, from the two sets of counts and the old winner alone.
pub spec fn applies(cause: Cause, past: OldResult, counts: Grid) -> Bool {
  match cause {
    :unranked => any option in 0..counts.size() {
      leads(past.counts, option) != leads(counts, option)
        or wins(past.counts, option) != wins(counts, option)
    }
    :circle => has_a_beaten_winner(counts)
    :listing_order => any option in 0..counts.size() {
      option != past.winner and leads(past.counts, option)
    }
    :draws => any option in 0..counts.size() { is_held_back(counts, option) }
  }
}

// An unbeaten winner that the old method passes over, or that a loser shares the lead with. Only
// its draws can do that.
spec fn is_held_back(counts: Grid, option: Int) -> Bool {
  wins(counts, option)
    and is_unbeaten(counts, option)
    and (not leads(counts, option)
      or any rival in 0..counts.size() { leads(counts, rival) and not wins(counts, rival) })
}

spec fn has_a_beaten_winner(counts: Grid) -> Bool {
  any winner in 0..counts.size() { wins(counts, winner) and not is_unbeaten(counts, winner) }
}

spec fn is_unbeaten(counts: Grid, option: Int) -> Bool {
  every rival in 0..counts.size() { counts.at(option, rival) >= counts.at(rival, option) }
}

pub fn Recount.depended_on(self, cause: Cause) -> Bool {
  claim result == applies(cause, @past, @tally.counts)

  spec size = @tally.counts.size()
  prove if @old_leaders.size > 1 {
    @old_leaders.has(@old_leaders[1]) and leads(@past.counts, @old_leaders[1])
  }

  proof same_options_make_the_same_list(@old_leaders, @leaders_with_unranked, size)
  proof same_options_make_the_same_list(@winners_without_unranked, @tally.winners, size)

  match cause {
    :unranked =>
      @old_leaders != @leaders_with_unranked or @winners_without_unranked != @tally.winners
    :circle => @lost_contest() is not none
    :listing_order => @old_leaders.size > 1
    :draws => @drawn_contest() is not none
  }
}

pub fn Recount.causes(self) -> List<Cause> {
  claim every cause: Cause { result.has(cause) == applies(cause, @past, @tally.counts) }
  claim every cause: Cause { result.count_of(cause) <= 1 }

  // No change goes unexplained.
  claim if @has_changed() { not result.is_empty() }

  // Each winner that the old method passes over, on the same counts, has a cause that fits it.
  claim every winner in @tally.winners {
    if not leads(@tally.counts, winner) {
      result.has(if is_unbeaten(@tally.counts, winner) { Cause.draws } else { Cause.circle })
    }
  }

  // A circle is only blamed if a chain of victories leads from a winner back to that winner.
  claim if result.has(:circle) {
    any winner in @tally.winners { chains.has_chain(@tally.counts, winner, winner, 1) }
  }

  // Draws are only blamed if the methods disagree, and an unbeaten winner drew a contest.
  claim if result.has(:draws) {
    @leaders_with_unranked != @tally.winners and @drawn_contest() is not none
  }

  proof if @lost_contest() is some(contest) {
    defeat_of_a_winner_is_on_a_circle(@tally, contest.winner, contest.rival)
  }

  proof schulze.losers_are_outranked_by_a_winner(@tally, 0)

  Cause.all.filter(cause => @depended_on(cause))
}

spec fn is_champion(counts: Grid, option: Int) -> Bool {
  0 <= option < counts.size() and every rival in 0..counts.size() {
    rival == option or counts.at(option, rival) > counts.at(rival, option)
  }
}

// No doubt is cast on an option that beats every other, whether or not unranked options count.
pub proof fn clear_winner_is_left_alone(recount: Recount, winner: Int) {
  require is_champion(recount.past.counts, winner), is_champion(recount.tally.counts, winner)
  claim recount.past.winner == winner and not recount.has_changed()
  claim every cause: Cause { not recount.causes().has(cause) }

  both_methods_pick_a_champion(recount.past.counts, winner)
  both_methods_pick_a_champion(recount.tally.counts, winner)
}

pub data Contest { winner: Size, rival: Size }

// A contest that one of the winners lost. Only a chain back to the rival makes up for that, so the
// two are on a circle. A circle among the losers doesn't matter.
pub fn Recount.lost_contest(self) -> Contest? {
  claim if result is some(contest) {
    @tally.winners.has(contest.winner)
      and contest.rival < @tally.counts.size()
      and beats(@tally.counts, contest.rival, contest.winner)
  } else {
    every winner in @tally.winners {
      every rival in 0..@tally.counts.size() { not beats(@tally.counts, rival, winner) }
    }
  }

  // If the old method passes over a beaten winner, the contest is such a winner's.
  claim if result is some(contest) and leads(@tally.counts, contest.winner) {
    every winner in @tally.winners {
      leads(@tally.counts, winner) or is_unbeaten(@tally.counts, winner)
    }
  }

  winner = try @winner_to_explain(@beaten_winners())
  for rival in 0..@tally.counts.size() {
    if beats(@tally.counts, rival, winner) { return Contest { winner, rival } }
  }

  none
}

// A contest whose draw kept an unbeaten winner from the old method's lead, or let a loser share it.
pub fn Recount.drawn_contest(self) -> Contest? {
  claim if result is some(contest) {
    @tally.winners.has(contest.winner)
      and is_held_back(@tally.counts, contest.winner)
      and contest.rival < @tally.counts.size()
      and contest.rival != contest.winner
      and @tally.counts.at(contest.winner, contest.rival)
        == @tally.counts.at(contest.rival, contest.winner)
  } else {
    every option in 0..@tally.counts.size() { not is_held_back(@tally.counts, option) }
  }

  // If the old method passes over an unbeaten winner, the contest is such a winner's.
  claim if result is some(contest) and leads(@tally.counts, contest.winner) {
    every winner in @tally.winners {
      leads(@tally.counts, winner) or not is_unbeaten(@tally.counts, winner)
    }
  }

  winner = try @winner_to_explain(@held_back_winners())
  for rival in 0..@tally.counts.size() {
    if is_drawn(@tally.counts, winner, rival) { return Contest { winner, rival } }
  }

  // With no draw and no defeat, it would lead alone.
  proof both_methods_pick_a_champion(@tally.counts, winner)
  none
}

// One that the old method passes over says the most about why the methods disagree.
fn Recount.winner_to_explain(self, winners: [Size]) -> Size? {
  winners.first_where(winner => not @leaders_with_unranked.has(winner)) else winners.first()
}

fn Recount.beaten_winners(self) -> List<Size> {
  claim every option: Size {
    result.has(option) == (@tally.winners.has(option) and not is_unbeaten(@tally.counts, option))
  }

  @tally.winners.filter(winner => is_beaten(@tally.counts, winner))
}

fn Recount.held_back_winners(self) -> List<Size> {
  claim every option: Size {
    result.has(option) == (@tally.winners.has(option) and is_held_back(@tally.counts, option))
  }

  has_losing_leader = @leaders_with_unranked.any(leader => not @tally.winners.has(leader))
  @tally.winners.filter(winner => {
    not is_beaten(@tally.counts, winner)
      and (has_losing_leader or not @leaders_with_unranked.has(winner))
  })
}

fn is_beaten(counts: Grid, option: Int) -> Bool {
  any rival in 0..counts.size() { beats(counts, rival, option) }
}

fn is_drawn(counts: Grid, a: Int, b: Int) -> Bool { a != b and counts.at(a, b) == counts.at(b, a) }
