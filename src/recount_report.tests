import ./legacy { Legacy }
import ./model
import ./samples { Sheets, assorted_votes, vote_from, vote_of }

fn lines_of(vote: Vote) -> List<Text> { describe(vote, Recount.new(vote, Legacy.tally(vote))) }

test "a change by unranked options shows the old counts and the new" {
  expect lines_of(samples.unranked_vote()).join("\n") == """
    Changed: from b to a
    Depended on unranked options: counting them last turns the old tally from b to a.
    Ballots that put the row above the column, with unranked options ignored:
               a  b  discuss
      a        -  0        2
      b        2  -        2
      discuss  0  0        -
      contests won: a 1, b 2, discuss 0
    Ballots that put the row above the column, with unranked options last:
               a  b  discuss
      a        -  3        5
      b        2  -        2
      discuss  0  0        -
      contests won: a 2, b 1, discuss 0
    a outranks b:
      strength 3: a beats b 3-2
      no chain leads from b to a
    """
}

test "a change by a circle shows the circle and both chains" {
  expect lines_of(samples.circular_vote()).join("\n") == """
    Changed: from d to a
    Depended on circular preferences: a beats discuss 5-2, discuss beats c 5-2, c beats a 4-3.
    Ballots that put the row above the column, in both tallies:
               a  b  c  d  discuss
      a        -  5  3  3        5
      b        2  -  3  3        5
      c        4  4  -  2        2
      d        4  4  5  -        2
      discuss  2  2  5  5        -
      contests won: a 2, b 1, c 2, d 3, discuss 2
    a outranks d:
      strength 5: a beats discuss 5-2, discuss beats d 5-2
      strength 4: d beats a 4-3
    """
}

test "a tie that listing order hid is reported as a tie" {
  lines = lines_of(samples.evenly_split_vote())
  expect lines[0] == "Changed: from a to a tie between a and b"
  expect lines[1]
    == "Depended on listing order: a and b shared the old tally's lead, and a was listed first."
  expect lines.has("b is level with a:")
}

test "a change by draws names one" {
  expect lines_of(samples.drawn_vote())[1]
    == "Depended on drawn contests: a is unbeaten, but draws 2-2 with c, and the old tally scores a draw like a defeat."
}

test "unranked options that only change a circle's strengths are explained" {
  expect lines_of(samples.reweighted_circle_vote())[1]
    == "Depended on unranked options: counting them last turns the Schulze result from discuss to a."
}

test "listing order names the options that led the old tally, on its own counts" {
  // With unranked options last, discuss would lead alone.
  expect lines_of(vote_of("a b discuss", [(1, "a > b"), (1, "b > discuss"), (3, "discuss")]))[2]
    == "Depended on listing order: a and b shared the old tally's lead, and a was listed first."
}

test "each sentence takes its options and its score from the counts that it's about" {
  // The old method picks b on the old counts, and c on the new. b beats a 1-0 on the old counts.
  vote = vote_of("a b c discuss", [(1, "b > discuss > a > c"), (1, "a = c"), (1, "c")])
  expect lines_of(vote)[..3].join("\n") == """
    Changed: from b to a tie between a and c
    Depended on unranked options: counting them last turns the old tally from b to c.
    Depended on drawn contests: a is unbeaten, but draws 1-1 with b, and the old tally scores a draw like a defeat.
    """
}

test "the draw that's named is the new winner's, and not one of the old winner that stays" {
  ballots = [(1, "discuss"), (1, "c > b > discuss > a"), (1, "a > b > c = discuss")]
  lines = lines_of(vote_of("a b c discuss", ballots))
  expect lines[0] == "Changed: from b to a tie between b and c"
  expect lines[3].starts_with("Depended on drawn contests: c is unbeaten, but draws 1-1 with a,")
}

test "the circle that's named is a new winner's, and not one of the old winner that stays" {
  lines = lines_of(vote_of("a b c d e discuss", [
    (1, "d > discuss > b > e > c > a"),
    (1, "c > e > discuss > a > d > b"),
    (1, "a > d > b > c > discuss = e"),
    (1, "a = b"),
    (1, "c = e"),
    (1, "d > discuss > e > b"),
  ]))
  expect lines[0] == "Changed: from d to a tie between d, e and discuss"
  expect lines[2]
    == "Depended on circular preferences: e beats a 4-2, a beats d 3-2, d beats e 3-2."
}

test "an unchanged winner gets no tables" {
  expect lines_of(vote_of("a discuss", [(1, "a > discuss")])) == ["Unchanged: a"]
}

test "every change has a cause, counts and chains, which outrank an old winner that lost" (
  sheets: Sheets,
) {
  vote = vote_from(sheets)
  past = Legacy.tally(vote)
  recounted = Recount.new(vote, past)
  report = describe(vote, recounted).join("\n")
  if recounted.tally.winners == [past.winner] {
    expect report.starts_with("Unchanged")
    return
  }

  old_winner = vote.options[past.winner]
  expect report.contains("Depended on") and report.contains("contests won")
  expect report.contains(" outranks {old_winner}:") != recounted.tally.winners.has(past.winner)
  for name in vote.names(recounted.tally.winners) {
    expect name == old_winner
      or report.contains("\n{name} outranks")
      or report.contains("\n{name} is level")
  }
}

test "the whole report is the model's, for any ballots" (sheets: Sheets) {
  vote = vote_from(sheets)
  expect lines_of(vote).join("\n") == model.recount_report(vote).join("\n")
}

test "the whole report is the model's, for assorted votes that reach every kind of sentence" {
  var changes = List<Text>(), others = List<Text>()
  for vote in assorted_votes(1, 1200) {
    report = lines_of(vote).join("\n")
    expect report == model.recount_report(vote).join("\n")
    if report.starts_with("Changed") { changes.push(report) } else { others.push(report) }
  }

  for words in ["turns the old tally", "turns the Schulze", "circular", "listing order", "drawn"] {
    expect changes.any(report => report.contains(words))
    expect others.any(report => report.contains(words))
  }
}
