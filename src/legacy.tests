import sim
import tasks
import unicode
import ./meeting { Fraction, Rules }
import ./samples { Sheets, saved_text, vote_from }
import ./vote { Ballot }

test "a vote is parsed by the Python in reading/" {
  expect Legacy.parse("vote: Café?\noptions: a, b\nann: b > a = discuss\nbo:\n") == Vote {
    title: "Café?",
    options: ["a", "b", "discuss"],
    ballots: [
      Ballot { voter: "ann", ranking: [["b"], ["a", "discuss"]] },
      Ballot { voter: "bo", ranking: [] },
    ],
  }
}

test "a mistake comes back with its line" {
  expect Legacy.parse("vote: Test\noptions: a\nann: b") fails Mistake {
    line: 3,
    message: "'b' isn't one of the options",
  }
}

test "the old tally comes back with its counts" {
  vote = Legacy.parse("vote: Test\noptions: a, b\nann: a\nbo: a\ncy: b > a")
  expect Legacy.tally(vote)
    == OldResult { winner: 1, counts: Grid { rows: [[0, 0, 0], [1, 0, 0], [0, 0, 0]] } }
}

test "old counts of the wrong size stop the program" {
  vote = Legacy.parse("vote: Test\noptions: a")
  Legacy.tally.answer_next(OldResult { winner: 0, counts: Grid { rows: [[0]] } })
  sim.allow_panics(1)
  expect tasks.isolated(() => Legacy.tally(vote)) fails tasks.StopReport { .. }
}

test "any text is parsed and tallied, or else refused" (options: Text, ballots: Text) {
  vote = Legacy.parse("vote: Test\noptions: a, b{options}\nann:{ballots}") catch mistake {
    expect mistake.line >= 2
    return
  }

  expect Legacy.tally(vote).winner < vote.options.size
}

test "a vote that's saved is read back with every ballot as it was cast" (sheets: Sheets) {
  vote = vote_from(sheets)
  expect Legacy.parse(saved_text(vote)) == vote
}

test "the old counts follow the marks on each ballot that ranks both options" (sheets: Sheets) {
  counts = Legacy.tally(vote_from(sheets)).counts
  for a in 0..5 {
    for b in 0..5 {
      expect counts.at(a, b) == sheets.count(
        marks => marks[a] is some(mark) and marks[b] is some(other) and mark < other
      )
    }
  }
}

test "a meeting comes back with its chair and its voters spelt as members" {
  rules = "chair: ANN\nmember: Ann\nmember: Bo Li\nquorum: 1\nneeds: a 4/6"
  expect Legacy.parse_meeting(rules, "vote: Test\noptions: a, discuss\nbo  li: a") == Meeting {
    rules: Rules {
      members: ["Ann", "Bo Li"],
      quorum: 1,
      chair: "Ann",
      needs: Map.of_pairs([(Text("a"), Fraction { numerator: 4, denominator: 6 })]),
    },
    vote: Vote {
      title: "Test",
      options: ["a", "discuss"],
      ballots: [Ballot { voter: "Bo Li", ranking: [["a"]] }],
    },
  }
}

fn mistake_in(rules: Str, ballots: Str) -> Text? {
  vote = "vote: Test\noptions: a, discuss\n{ballots}"
  _ = Legacy.parse_meeting("member: ann\n{rules}", vote) catch e {
    return match e {
      :in_rules(mistake) => "rules:{mistake.line}: {mistake.message}"
      :in_vote(mistake) => "vote:{mistake.line}: {mistake.message}"
    }
  }

  none
}

test mistake_in {
  "needs: a 1/1", "ann: a" => none
  "needs: b 2/3", "ann: a" => "rules:2: 'b' isn't one of the proposals"
  "needs: A 2/3", "ann: a" => "rules:2: 'A' isn't one of the proposals"
  "", "ann: a\nanne: a"    => "vote:4: 'anne' isn't a member"
  "", "ann: a\nANN: a"     => "vote:4: 'ANN' has already voted"
  "", "bo: a\nann: b"      => "vote:3: 'bo' isn't a member"
  "", "ann: b\nbo: a"      => "vote:3: 'b' isn't one of the options"
  "chair: bo", "bo: a"     => "rules:2: 'bo' isn't a member"
  "needs: b 2/3", "bo: a"  => "vote:3: 'bo' isn't a member"
}

test "any rules are parsed, or else refused" (text: Text) {
  label = each("", "member: ", "quorum: ", "chair: ", "needs: ", "needs: a 2/")
  if mistake_in("{label}{text}", "ann: a") is some(mistake) { expect mistake.starts_with("rules:") }
}

// These come from Stet's own Unicode tables, which the Python code doesn't share.
fn characters_where(is_wanted: fn(Char) -> Bool) -> List<Char> {
  var found = List<Char>()
  for code in 0..0x110000 {
    if Char.of(u32(code)) is some(mark) and is_wanted(mark) { found.push(mark) }
  }

  found
}

test "nothing that Unicode says to ignore makes a second voter, member or option" {
  marks = characters_where(mark => unicode.is_default_ignorable(mark))
  expect marks.size >= 4174

  for mark in marks {
    for name in ["{mark}ann", "a{mark}nn", "ann{mark}"] {
      expect Legacy.parse("vote: Test\noptions: a\nann: a\n{name}: a") fails Mistake { line: 4, .. }
      expect mistake_in("member: {name}", "") is some(mistake) and mistake.ends_with("listed twice")
      expect mistake_in("chair: {name}", "{name}: a") is none
      expect Legacy.parse("vote: Test\noptions: ann, {name}") fails Mistake { line: 2, .. }
    }
  }
}

test "an unassigned character beside those still makes a different name" {
  marks = characters_where(mark => {
    unicode.category(mark) is :unassigned
      and not unicode.is_default_ignorable(mark)
      and [Int(mark) - 1, Int(mark) + 1].any(
        code => Char.of(u32(code)) is some(next) and unicode.is_default_ignorable(next)
      )
  })

  expect not marks.is_empty()

  for mark in marks {
    expect Legacy.parse("vote: Test\noptions: a\nann: a\nann{mark}: a").ballots.size == 2
  }
}
