part of recount

proof fn defeat_of_a_winner_is_on_a_circle(tally: Tally, winner: Int, rival: Int) {
  require schulze.is_right(tally),
    0 <= winner < tally.counts.size(),
    0 <= rival < tally.counts.size()
  require tally.winners.has(winner), beats(tally.counts, rival, winner)
  claim chains.has_chain(tally.counts, winner, winner, 1)

  chains.chain_exists(tally.counts, [rival, winner], rival, winner, 1)
  chains.chains_join(tally.counts, winner, rival, winner, 1)
}

spec fn is_champion(counts: Grid, option: Int) -> Bool {
  0 <= option < counts.size() and every rival in 0..counts.size() {
    rival == option or counts.at(option, rival) > counts.at(rival, option)
  }
}

proof fn methods_agree_without_defeats_or_draws(recount: Recount) {
  require every winner in recount.tally.winners { is_champion(recount.tally.counts, winner) }
  claim recount.leaders_with_unranked == recount.tally.winners

  schulze.losers_are_outranked_by_a_winner(recount.tally, 0)
  counts = recount.tally.counts
  champion = recount.tally.winners[0]
  schulze.champion_wins_alone(recount.tally, champion)
  prove every other in 0..counts.size() {
    if other != champion {
      victory_count(counts, other) < victory_count(counts, champion)
    }
  }

  found = recount.leaders_with_unranked
  prove every leader in found { leader == champion } by { prove found.has(leader) }
}
