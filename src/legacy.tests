import sim
import tasks
import ./samples { Sheets, saved_text, vote_from }
import ./vote { Ballot }

test "a vote is parsed by the old module" {
  expect Legacy.parse("vote: Café?\noptions: a, b\nann: b > a = discuss\nbo:\n") == Vote {
    title: "Café?",
    options: ["a", "b", "discuss"],
    ballots: [
      Ballot { voter: "ann", ranking: [["b"], ["a", "discuss"]] },
      Ballot { voter: "bo", ranking: [] },
    ],
  }
}

test "a mistake comes back with its line" {
  expect Legacy.parse("vote: Test\noptions: a\nann: b") fails Mistake {
    line: 3,
    message: "'b' isn't one of the options",
  }
}

test "the old tally comes back with its counts" {
  vote = Legacy.parse("vote: Test\noptions: a, b\nann: a\nbo: a\ncy: b > a")
  expect Legacy.tally(vote)
    == OldResult { winner: 1, counts: Grid { rows: [[0, 0, 0], [1, 0, 0], [0, 0, 0]] } }
}

test "old counts of the wrong size stop the program" {
  vote = Legacy.parse("vote: Test\noptions: a")
  Legacy.tally.answer_next(OldResult { winner: 0, counts: Grid { rows: [[0]] } })
  sim.allow_panics(1)
  expect tasks.isolated(() => Legacy.tally(vote)) fails tasks.StopReport { .. }
}

test "any text is parsed and tallied, or else refused" (options: Text, ballots: Text) {
  vote = Legacy.parse("vote: Test\noptions: a, b{options}\nann:{ballots}") catch mistake {
    expect mistake.line >= 2
    return
  }

  expect Legacy.tally(vote).winner < vote.options.size
}

test "a vote that's saved is read back with every ballot as it was cast" (sheets: Sheets) {
  vote = vote_from(sheets)
  expect Legacy.parse(saved_text(vote)) == vote
}

test "the old counts follow the marks on each ballot that ranks both options" (sheets: Sheets) {
  counts = Legacy.tally(vote_from(sheets)).counts
  for a in 0..5 {
    for b in 0..5 {
      expect counts.at(a, b) == sheets.count(
        marks => marks[a] is some(mark) and marks[b] is some(other) and mark < other
      )
    }
  }
}
