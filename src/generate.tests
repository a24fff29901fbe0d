import ./legacy { Legacy }

type Few = Int where 0 <= it <= 12

test "the old module reads any generated vote" (
  proposals: Few,
  voters: Few,
  seed: Int,
  number: Int,
) {
  parsed = Legacy.parse(vote_text(Council { proposals, voters }, seed, number))
  expect parsed.options.size == proposals + 1 and parsed.ballots.size == voters
}

test "voters differ in their favorites, their equal ranks and how much they rank" {
  ballots = Legacy.parse(vote_text(Council { proposals: 3, voters: 100 }, 1, 1)).ballots
  expect Set.of(ballots.map(ballot => ballot.ranking[0][0])).size == 4
  expect Set.of(ballots.map(ballot => ballot.ranking.sum(tier => tier.size)))
    == Set.of([1, 2, 3, 4])
  expect ballots.any(ballot => ballot.ranking[0].size > 1)
}
