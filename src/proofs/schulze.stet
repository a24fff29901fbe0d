part of schulze

// The table says exactly which chains there are.
proof fn table_has_chains(counts: Grid, strengths: Grid, a: Int, b: Int, strength: Int) {
  require are_strengths_of(counts, strengths), 0 <= a < counts.size(), 0 <= b < counts.size()
  require strength > 0
  claim has_chain(counts, a, b, strength) == (strength <= strengths.at(a, b))

  if strength <= strengths.at(a, b) {
    chains.chains_weaken(counts, a, b, strengths.at(a, b), strength)
  } else if has_chain(counts, a, b, strength) {
    chains.chains_weaken(counts, a, b, strength, strengths.at(a, b) + 1)
  }
}

proof fn table_decides(counts: Grid, strengths: Grid, option: Int) {
  require are_strengths_of(counts, strengths), 0 <= option < counts.size()
  claim wins(counts, option)
    == every rival in 0..counts.size() { not outranks(strengths, rival, option) }

  if wins(counts, option) {
    prove every rival in 0..counts.size() {
      if strengths.at(rival, option) > 0 { not outranks(strengths, rival, option) }
    } by {
      table_has_chains(counts, strengths, rival, option, strengths.at(rival, option))
      table_has_chains(counts, strengths, option, rival, strengths.at(rival, option))
    }
  } else {
    prove every rival in 0..counts.size() {
      every strength: Int {
        if strength > 0
            and has_chain(counts, rival, option, strength)
            and not outranks(strengths, rival, option) {
          has_chain(counts, option, rival, strength)
        }
      }
    } by {
      table_has_chains(counts, strengths, rival, option, strength)
      table_has_chains(counts, strengths, option, rival, strength)
    }
  }
}

// No chain ends at an option that nothing beats.
proof fn no_chain_to_unbeaten(counts: Grid, from: Int, option: Int, strength: Int) {
  require 0 <= option < counts.size()
  require every rival in 0..counts.size() { counts.at(rival, option) <= counts.at(option, rival) }
  claim not has_chain(counts, from, option, strength)

  prove every chain: chains.AnyChain {
    if chains.is_chain(counts, chain.options, from, option, strength) { false }
  } by {
    prove chains.is_link(counts, chain.options[chain.options.size - 2], option, strength)
  }
}

pub proof fn champion_wins_alone(tally: Tally, champion: Int) {
  require is_right(tally), 0 <= champion < tally.counts.size()
  require every other in 0..tally.counts.size() {
    other == champion or tally.counts.at(champion, other) > tally.counts.at(other, champion)
  }

  claim tally.winners.size == 1 and tally.winners[0] == champion

  counts = tally.counts
  prove every rival in 0..counts.size() {
    every strength: Int { not has_chain(counts, rival, champion, strength) }
  } by {
    no_chain_to_unbeaten(counts, rival, champion, strength)
  }

  prove every other in 0..counts.size() {
    if other != champion { not wins(counts, other) }
  } by {
    chains.chain_exists(counts, [champion, other], champion, other, 1)
    no_chain_to_unbeaten(counts, other, champion, 1)
  }

  prove tally.winners.has(champion)
  prove every winner in tally.winners { winner == champion } by {
    prove tally.winners.has(winner)
    prove wins(counts, winner)
  }

  prove if tally.winners.size > 1 { tally.winners[0] < tally.winners[1] }
}

proof fn strengths_join(counts: Grid, strengths: Grid, a: Int, b: Int, c: Int) {
  require are_strengths_of(counts, strengths)
  require 0 <= a < counts.size(), 0 <= b < counts.size(), 0 <= c < counts.size()
  claim strengths.at(a, c) >= min(strengths.at(a, b), strengths.at(b, c))

  weaker = min(strengths.at(a, b), strengths.at(b, c))
  if weaker > 0 {
    table_has_chains(counts, strengths, a, b, weaker)
    table_has_chains(counts, strengths, b, c, weaker)
    chains.chains_join(counts, a, b, c, weaker)
    table_has_chains(counts, strengths, a, c, weaker)
  }
}

proof fn outranking_is_transitive(counts: Grid, strengths: Grid, a: Int, b: Int, c: Int) {
  require are_strengths_of(counts, strengths)
  require 0 <= a < counts.size(), 0 <= b < counts.size(), 0 <= c < counts.size()
  require outranks(strengths, a, b), outranks(strengths, b, c)
  claim outranks(strengths, a, c)

  strengths_join(counts, strengths, a, b, c)
  strengths_join(counts, strengths, b, c, a)
  strengths_join(counts, strengths, c, a, b)
}

// Climbs from `start` to each of the first `seen` options that outranks the one reached so far.
spec fn climb(strengths: Grid, start: Int, seen: Int) -> Int {
  require 0 <= start < strengths.size(), 0 <= seen <= strengths.size()
  decreases seen
  claim 0 <= result < strengths.size()

  if seen == 0 { return start }
  reached = climb(strengths, start, seen - 1)
  if outranks(strengths, seen - 1, reached) { seen - 1 } else { reached }
}

proof fn climbing_reaches_the_top(counts: Grid, strengths: Grid, start: Int, seen: Int) {
  require are_strengths_of(counts, strengths),
    0 <= start < counts.size(),
    0 <= seen <= counts.size()
  decreases seen
  claim climb(strengths, start, seen) == start
    or outranks(strengths, climb(strengths, start, seen), start)
  claim every rival in 0..seen {
    not outranks(strengths, rival, climb(strengths, start, seen))
  }

  if seen == 0 { return }
  climbing_reaches_the_top(counts, strengths, start, seen - 1)
  reached = climb(strengths, start, seen - 1)
  if outranks(strengths, seen - 1, reached) {
    if reached != start {
      outranking_is_transitive(counts, strengths, seen - 1, reached, start)
    }

    prove every rival in 0..seen {
      if outranks(strengths, rival, seen - 1) { false }
    } by {
      outranking_is_transitive(counts, strengths, rival, seen - 1, reached)
    }
  }
}

pub proof fn losers_are_outranked_by_a_winner(tally: Tally, option: Int) {
  require is_right(tally), 0 <= option < tally.counts.size()
  claim any winner in tally.winners {
    winner == option or outranks(tally.strengths, winner, option)
  }

  top = climb(tally.strengths, option, tally.counts.size())
  climbing_reaches_the_top(tally.counts, tally.strengths, option, tally.counts.size())
  table_decides(tally.counts, tally.strengths, top)
  prove tally.winners.has(top)
}
