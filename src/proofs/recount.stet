part of recount

proof fn defeat_of_a_winner_is_on_a_circle(tally: Tally, winner: Int, rival: Int) {
  require schulze.is_right(tally),
    0 <= winner < tally.counts.size(),
    0 <= rival < tally.counts.size()
  require tally.winners.has(winner), beats(tally.counts, rival, winner)
  claim chains.has_chain(tally.counts, winner, winner, 1)

  chains.chain_exists(tally.counts, [rival, winner], rival, winner, 1)
  chains.chains_join(tally.counts, winner, rival, winner, 1)
}

proof fn both_methods_pick_a_champion(counts: Grid, champion: Int) {
  require is_champion(counts, champion)
  claim every option in 0..counts.size() { leads(counts, option) == (option == champion) }
  claim every option in 0..counts.size() { wins(counts, option) == (option == champion) }

  prove every other in 0..counts.size() {
    if other != champion {
      victory_count(counts, other) < victory_count(counts, champion)
    }
  }

  prove every other in 0..counts.size() {
    if other != champion { not wins(counts, other) }
  } by {
    chains.chain_exists(counts, [champion, other], champion, other, 1)
  }
}

// So comparing two lists of leaders or winners is the same as comparing who is in them.
proof fn same_options_make_the_same_list(a: [Size], b: [Size], size: Size) {
  require (every option in a { option < size }), every i in 1..a.size { a[i - 1] < a[i] }
  require (every option in b { option < size }), every i in 1..b.size { b[i - 1] < b[i] }
  claim (a == b) == every option in 0..size { a.has(option) == b.has(option) }

  if every option in 0..size { a.has(option) == b.has(option) } {
    prove every option in a { b.has(option) } by { prove a.has(option) }
    prove every option in b { a.has(option) } by { prove b.has(option) }
    same_members_sorted(a, b, (first, second) => first < second)
  }
}
