import ./legacy { Legacy }

type Few = Int where 0 <= it <= 12

test "any generated vote can be read" (proposals: Few, voters: Few, seed: Int, number: Int) {
  parsed = Legacy.parse(vote_text(VoteSize { proposals, voters }, seed, number))
  expect parsed.options.size == proposals + 1 and parsed.ballots.size == voters
}

test "voters differ in their favorites, their equal ranks and how much they rank" {
  ballots = Legacy.parse(vote_text(VoteSize { proposals: 3, voters: 100 }, 1, 1)).ballots
  expect Set.of(ballots.map(ballot => ballot.ranking[0][0])).size == 4
  expect Set.of(ballots.map(ballot => ballot.ranking.sum(tier => tier.size)))
    == Set.of([1, 2, 3, 4])
  expect ballots.any(ballot => ballot.ranking[0].size > 1)
}

test "half the voters rank everything, and the rest stop at a random place" {
  ballots = Legacy.parse(vote_text(VoteSize { proposals: 3, voters: 4000 }, 1, 1)).ballots
  sizes = ballots.map(ballot => ballot.ranking.sum(tier => tier.size))

  // The margins are about four standard deviations. The last place is one of those to stop at.
  for size in 1..4 { expect (sizes.count(each => each == size) - 500).abs() < 85 }
  expect (sizes.count(size => size == 4) - 2500).abs() < 125

  // One option in eight is ranked equal to the one before it.
  followers = sizes.sum() - ballots.size
  equals = sizes.sum() - ballots.sum(ballot => ballot.ranking.size)
  expect (equals - followers / 8).abs() < 125
}

test "each number and each seed has its own ballots" {
  var seen = Set<Text>()
  for seed in 1..=3 {
    for number in 1..=100 {
      seen.add(
        vote_text(VoteSize { proposals: 4, voters: 9 }, seed, number).lines()[2..].join("\n")
      )
    }
  }

  expect seen.size == 300
}
