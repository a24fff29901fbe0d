import ./model
import ./samples { Sheets, assorted_votes, vote_from, vote_of }

fn report_of(vote: Vote) -> Text { tally_report(vote, schulze.tally(vote)).join("\n") }

test "a circle is shown with its chains" {
  vote = vote_of("a b discuss", [(2, "a > b"), (3, "b > discuss"), (2, "discuss > a")])
  expect report_of(vote) == """
    Test (7 ballots)
    Winner: b

    Ballots that put the row above the column:
               a  b  discuss
      a        -  4        2
      b        3  -        5
      discuss  5  2        -

    b outranks a:
      strength 5: b beats discuss 5-2, discuss beats a 5-2
      strength 4: a beats b 4-3

    b outranks discuss:
      strength 5: b beats discuss 5-2
      strength 4: discuss beats a 5-2, a beats b 4-3
    """
}

test "in a tie, a loser is compared with a winner that outranks it" {
  expect report_of(vote_of("a b discuss", [(1, "a"), (1, "b > discuss")])) == """
    Test (2 ballots)
    Result: a tie between a and b

    Ballots that put the row above the column:
               a  b  discuss
      a        -  1        1
      b        1  -        1
      discuss  1  0        -

    a is level with b:
      no chain leads from a to b
      no chain leads from b to a

    b outranks discuss:
      strength 1: b beats discuss 1-0
      no chain leads from discuss to b
    """
}

test "a tie of any size is called a tie, and names all its winners" {
  (ballot, expected) = each(
    ("d", "Winner: d"),
    ("d = b", "Result: a tie between b and d"),
    ("d = b = c", "Result: a tie between b, c and d"),
    ("d = b = c = discuss", "Result: a tie between b, c, d and discuss"),
    ("d = b = c = discuss = a", "Result: a tie between a, b, c, d and discuss"),
  )
  expect report_of(vote_of("a b c d discuss", [(1, ballot)])).lines()[1] == expected
}

test "the whole report is the model's, for assorted votes" {
  for vote in assorted_votes(1, 600) {
    expect report_of(vote) == model.tally_report(vote).join("\n")
  }
}

test "the whole report is the model's, for any ballots" (sheets: Sheets) {
  vote = vote_from(sheets)
  expect report_of(vote) == model.tally_report(vote).join("\n")
}

test "a long title is shown whole" {
  title = "Shall we? ".repeat(1000) + "Well?"
  expect heading(Vote { ..vote_of("discuss", []), title }) == "{title} (0 ballots)"
}

test "a title can't control the terminal" {
  vote = Vote { ..vote_of("discuss", [(1, "discuss")]), title: "a\u{1b}[2J" }
  expect heading(vote) == "a\u{fffd}[2J (1 ballot)"
}

expect listed(["a", "b", "c"]) == "a, b and c"

fn heading_with(ballots: Int, replaced: Size) -> Text {
  heading(Vote { ..vote_of("discuss", [(ballots, "discuss")]), replaced })
}

test heading_with {
  2, 0       => "Test (2 ballots)"
  1, 1       => "Test (1 ballot, and 1 replaced)"
  1000, 1234 => "Test (1,000 ballots, and 1,234 replaced)"
}
