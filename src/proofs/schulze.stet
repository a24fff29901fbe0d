part of schulze

// The table says exactly which chains there are.
proof fn table_has_chains(counts: Grid, strengths: Grid, a: Int, b: Int, strength: Int) {
  require are_strengths_of(counts, strengths), 0 <= a < counts.size(), 0 <= b < counts.size()
  require strength > 0
  claim has_chain(counts, a, b, strength) == (strength <= strengths.at(a, b))
}

proof fn table_decides(counts: Grid, strengths: Grid, option: Int) {
  require are_strengths_of(counts, strengths), 0 <= option < counts.size()
  claim wins(counts, option)
    == every rival in 0..counts.size() { not outranks(strengths, rival, option) }

  if wins(counts, option) {
    prove every rival in 0..counts.size() {
      if strengths.at(rival, option) > 0 { not outranks(strengths, rival, option) }
    } by {
      table_has_chains(counts, strengths, rival, option, strengths.at(rival, option))
      table_has_chains(counts, strengths, option, rival, strengths.at(rival, option))
    }
  }
}

pub proof fn champion_wins_alone(tally: Tally, champion: Int) {
  require is_right(tally), 0 <= champion < tally.counts.size()
  require every other in 0..tally.counts.size() {
    other == champion or tally.counts.at(champion, other) > tally.counts.at(other, champion)
  }

  claim tally.winners.size == 1 and tally.winners[0] == champion

  counts = tally.counts

  prove every other in 0..counts.size() {
    if other != champion { not wins(counts, other) }
  } by {
    chains.chain_exists(counts, [champion, other], champion, other, 1)
  }

  prove every winner in tally.winners { winner == champion } by { prove tally.winners.has(winner) }
}

proof fn strengths_join(counts: Grid, strengths: Grid, a: Int, b: Int, c: Int) {
  require are_strengths_of(counts, strengths)
  require 0 <= a < counts.size(), 0 <= b < counts.size(), 0 <= c < counts.size()
  claim strengths.at(a, c) >= min(strengths.at(a, b), strengths.at(b, c))

  weaker = min(strengths.at(a, b), strengths.at(b, c))
  if weaker > 0 {
    table_has_chains(counts, strengths, a, b, weaker)
    chains.chains_join(counts, a, b, c, weaker)
  }
}

proof fn outranking_is_transitive(counts: Grid, strengths: Grid, a: Int, b: Int, c: Int) {
  require are_strengths_of(counts, strengths)
  require 0 <= a < counts.size(), 0 <= b < counts.size(), 0 <= c < counts.size()
  require outranks(strengths, a, b), outranks(strengths, b, c)
  claim outranks(strengths, a, c)

  strengths_join(counts, strengths, a, b, c)
  strengths_join(counts, strengths, b, c, a)
  strengths_join(counts, strengths, c, a, b)
}

// Climbs from `start` to each of the first `seen` options that outranks the one reached so far.
spec fn climb(strengths: Grid, start: Int, seen: Int) -> Int {
  require 0 <= start < strengths.size(), 0 <= seen <= strengths.size()
  decreases seen
  claim 0 <= result < strengths.size()

  if seen == 0 { return start }
  reached = climb(strengths, start, seen - 1)
  if outranks(strengths, seen - 1, reached) { seen - 1 } else { reached }
}

proof fn climbing_reaches_the_top(counts: Grid, strengths: Grid, start: Int, seen: Int) {
  require are_strengths_of(counts, strengths),
    0 <= start < counts.size(),
    0 <= seen <= counts.size()
  decreases seen
  claim climb(strengths, start, seen) == start
    or outranks(strengths, climb(strengths, start, seen), start)
  claim every rival in 0..seen {
    not outranks(strengths, rival, climb(strengths, start, seen))
  }

  if seen == 0 { return }
  climbing_reaches_the_top(counts, strengths, start, seen - 1)
  reached = climb(strengths, start, seen - 1)
  if outranks(strengths, seen - 1, reached) {
    if reached != start {
      outranking_is_transitive(counts, strengths, seen - 1, reached, start)
    }

    prove every rival in 0..seen {
      if outranks(strengths, rival, seen - 1) { false }
    } by {
      outranking_is_transitive(counts, strengths, rival, seen - 1, reached)
    }
  }
}

pub proof fn losers_are_outranked_by_a_winner(tally: Tally, option: Int) {
  require is_right(tally), 0 <= option < tally.counts.size()
  claim any winner in tally.winners {
    winner == option or outranks(tally.strengths, winner, option)
  }

  climbing_reaches_the_top(tally.counts, tally.strengths, option, tally.counts.size())

  // Nothing outranks the option at the top, so it's a winner.
  prove tally.winners.has(climb(tally.strengths, option, tally.counts.size()))
}

pub proof fn ties_have_several_winners(tally: Tally) {
  require is_right(tally)
  claim is_tie(tally.counts) == (tally.winners.size > 1)

  if tally.winners.size > 1 {
    prove tally.winners.has(tally.winners[0]) and tally.winners.has(tally.winners[1])
  }
}
