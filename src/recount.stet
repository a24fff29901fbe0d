// Compares a vote's old result with its new one, and works out what the result depended on.
import ./grid { Grid }
import ./head_to_head { beats }
import ./legacy { OldResult }
import ./schulze { Tally }
import ./vote { Vote }

pub table Cause | label: Str {
  unranked      | "unranked options"
  circle        | "circular preferences"
  listing_order | "listing order"
  draws         | "drawn contests"
}

// Has both methods' results, on both the old counts and the new ones. Changing one thing at a time
// shows which of them mattered.
pub type Recount {
  pub readonly past: OldResult,
  pub readonly tally: Tally,
  pub readonly old_leaders: List<Size>,               // The old method, on the old counts
  pub readonly leaders_with_unranked: List<Size>,     // The old method, on the new counts
  pub readonly winners_without_unranked: List<Size>,  // The new method, on the old counts
}

pub fn Recount.new(vote: Vote, past: OldResult) -> Recount {
  tally = schulze.tally(vote)
  old_leaders = leaders(past.counts)
  if old_leaders.first() != past.winner { panic("the old module picks the first of its leaders") }

  Recount {
    past,
    tally,
    old_leaders,
    leaders_with_unranked: leaders(tally.counts),
    winners_without_unranked: schulze.tally_counts(past.counts).winners,
  }
}

// The options that win the most contests.
fn leaders(counts: Grid) -> List<Size> {
  won = List.filled_by(counts.size(), option => contests_won(counts, option))
  List
    .filled_by(counts.size(), option => Size(option))
    .filter(option => won.all(other => other <= won[option]))
}

pub fn contests_won(counts: Grid, option: Int) -> Size {
  var won: Size = 0
  for rival in 0..counts.size() {
    if beats(counts, option, rival) { won += 1 }
  }

  won
}

// A sole winner that becomes one of several has changed too.
pub fn Recount.has_changed(self) -> Bool { @tally.winners != [@past.winner] }

pub fn Recount.depended_on(self, cause: Cause) -> Bool {
  match cause {
    :unranked =>
      @old_leaders != @leaders_with_unranked or @winners_without_unranked != @tally.winners
    :circle => @lost_contest() is not none
    :listing_order => @old_leaders.size > 1
    :draws => @leaders_with_unranked != @tally.winners
      and @lost_contest() is none
      and @drawn_contest() is not none
  }
}

pub fn Recount.causes(self) -> List<Cause> { Cause.all.filter(cause => @depended_on(cause)) }

pub data Contest { winner: Size, rival: Size }

// A contest that one of the winners lost. Only a chain back to the rival makes up for that, so the
// two are on a circle. A circle among the losers doesn't matter.
pub fn Recount.lost_contest(self) -> Contest? {
  for winner in @tally.winners {
    for rival in 0..@tally.counts.size() {
      if beats(@tally.counts, rival, winner) { return Contest { winner, rival } }
    }
  }

  none
}

// A contest that one of the winners drew.
pub fn Recount.drawn_contest(self) -> Contest? {
  for winner in @tally.winners {
    for rival in 0..@tally.counts.size() {
      is_drawn = @tally.counts.at(winner, rival) == @tally.counts.at(rival, winner)
      if rival != winner and is_drawn { return Contest { winner, rival } }
    }
  }

  none
}
