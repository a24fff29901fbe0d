import ./vote { Ballot }

test "a vote is parsed by the old module" {
  expect Legacy.parse("vote: Café?\noptions: a, b\nann: b > a = discuss\nbo:\n") == Vote {
    title: "Café?",
    options: ["a", "b", "discuss"],
    ballots: [
      Ballot { voter: "ann", ranking: [["b"], ["a", "discuss"]] },
      Ballot { voter: "bo", ranking: [] },
    ],
  }
}

test "a mistake comes back with its line" {
  expect Legacy.parse("vote: Test\noptions: a\nann: b") fails Mistake {
    line: 3,
    message: "'b' isn't one of the options",
  }
}

test "the old tally comes back with its counts" {
  vote = Legacy.parse("vote: Test\noptions: a, b\nann: a\nbo: a\ncy: b > a")
  expect Legacy.tally(vote)
    == OldResult { winner: 1, counts: Grid { rows: [[0, 0, 0], [1, 0, 0], [0, 0, 0]] } }
}

test "any text is parsed and tallied, or else refused" (options: Text, ballots: Text) {
  vote = Legacy.parse("vote: Test\noptions: a, b{options}\nann:{ballots}") catch mistake {
    expect mistake.line >= 2
    return
  }

  expect Legacy.tally(vote).winner < vote.options.size
}
