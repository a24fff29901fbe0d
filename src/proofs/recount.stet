part of recount

proof fn defeat_of_a_winner_is_on_a_circle(tally: Tally, winner: Int, rival: Int) {
  require schulze.is_right(tally),
    0 <= winner < tally.counts.size(),
    0 <= rival < tally.counts.size()
  require tally.winners.has(winner), beats(tally.counts, rival, winner)
  claim chains.has_chain(tally.counts, winner, winner, 1)

  chains.chain_exists(tally.counts, [rival, winner], rival, winner, 1)
  chains.chains_join(tally.counts, winner, rival, winner, 1)
}

spec fn is_champion(counts: Grid, option: Int) -> Bool {
  0 <= option < counts.size() and every rival in 0..counts.size() {
    rival == option or counts.at(option, rival) > counts.at(rival, option)
  }
}

// Among the first `seen` rivals, a champion only fails to beat itself. Any other option fails to
// beat both itself and the champion.
proof fn champion_is_ahead(counts: Grid, champion: Int, other: Int, seen: Int) {
  require is_champion(counts, champion), 0 <= other < counts.size(), other != champion
  require 0 <= seen <= counts.size()
  decreases seen
  claim range_list(0, seen).count(rival => counts.at(other, rival) > counts.at(rival, other))
      + Int(other < seen)
    <= range_list(0, seen).count(rival => counts.at(champion, rival) > counts.at(rival, champion))

  if seen > 0 { champion_is_ahead(counts, champion, other, seen - 1) }
}

proof fn methods_agree_without_defeats_or_draws(recount: Recount) {
  require every winner in recount.tally.winners { is_champion(recount.tally.counts, winner) }
  claim recount.leaders_with_unranked == recount.tally.winners

  schulze.losers_are_outranked_by_a_winner(recount.tally, 0)
  counts = recount.tally.counts
  champion = recount.tally.winners[0]
  schulze.champion_wins_alone(recount.tally, champion)
  prove every other in 0..counts.size() {
    if other != champion {
      victory_count(counts, other) < victory_count(counts, champion)
    }
  } by {
    champion_is_ahead(counts, champion, other, counts.size())
  }

  found = recount.leaders_with_unranked
  prove found.has(champion)
  prove every leader in found { leader == champion } by {
    prove found.has(leader)
    prove leads(counts, leader)
  }

  prove if found.size > 1 { found[0] < found[1] }
}
