// The rules for the names of voters and members. test/names.py tries many more.
import server/scenarios { CommandResult }
import ./helpers { refusal_for, run_decide, run_on, with_tool }

test "unusual names count, and one that's retyped with invisible characters counts once"
    with scenarios {
  vote = """
    vote: Which one?
    options: a, b
    @cy: a
    Ann (Sentry): a
    李: b
    7of9: b
    Jo Winner:
    Bo Li: a (sent 2027-01-04)
    Bo\u{2800}Li\u{e0080}: b (sent 2027-01-06)
    """
  expected = """
    Which one? (6 ballots, and 1 replaced)
    Winner: b

    Ballots that put the row above the column:
               a  b  discuss
      a        -  2        2
      b        3  -        3
      discuss  0  0        -

    b outranks a:
      strength 3: b beats a 3-2
      no chain leads from a to b

    b outranks discuss:
      strength 3: b beats discuss 3-0
      no chain leads from discuss to b

    """
  with_tool(() => {
    expect run_on("tally", vote) == CommandResult { stdout: expected }
  })
}

const one_each = "isn't a voter's name: it holds a comma, and each person needs a line"

test "several people can't share a member's line, or a ballot" with scenarios {
  rules = "member: ann\nmember: bo\nmember: cy, di, ed\n"
  with_tool(() => {
    expect run_decide(rules, "vote: Which one?\noptions: a, b, discuss\nann: a\nbo: a\n")
      == refusal_for("council.rules:3: 'cy, di, ed' {one_each}")
    expect run_on("tally", "vote: Which one?\noptions: a, b\nann, bo, cy: a\ndee: b\neli: b\n")
      == refusal_for("x.vote:3: 'ann, bo, cy' {one_each}")
  })
}

test "a date in the wrong place can't make a second voter" with scenarios {
  vote = "vote: Which one?\noptions: a, b\nann: a (sent 2027-01-04)\nann (sent 2027-01-06): b\n"
  with_tool(() => {
    expect run_on("tally", vote) == refusal_for(
      "x.vote:4: 'ann (sent 2027-01-06)' isn't a voter's name: the date goes at the end of a ballot"
    )
  })
}

test "a date before a name is told where it goes, whatever else is wrong with it" with scenarios {
  name = "(sent Jan 6, 2027) ann"
  vote = "vote: Which one?\noptions: a, b\nann: a\n{name}: b\n"
  with_tool(() => {
    expect run_on("tally", vote) == refusal_for(
      "x.vote:4: '{name}' isn't a voter's name: the date goes at the end of a ballot"
    )
  })
}

const not_a_note = "isn't a voter's name: a note begins with \"#\""

test "a note or a struck-out ballot can't break a tie" with scenarios {
  name = each("// ann", "> ann", "-ann", "Result")
  vote = "vote: Which one?\noptions: a, b\nann: a\nbo: b\n{name}: a\n"
  advice = if name == "Result" { "" } else { ", and a name with a letter, a digit or \"@\"" }
  refusal = refusal_for("x.vote:5: '{name}' {not_a_note}{advice}")
  totals = """
    Recounted 0 votes: 0 changed, 0 tied.
      depended on           changed  unchanged
      unranked options            0          0
      circular preferences        0          0
      listing order               0          0
      drawn contests              0          0
    Left out 1 file that couldn't be read.

    """
  with_tool(() => {
    expect run_on("tally", vote) == refusal
    expect run_on("recount", vote) == CommandResult { ..refusal, stdout: totals }
  })
}

test "an invisible character can't make a second voter, or a ballot of a comment" with scenarios {
  mark = each("\u{2065}", "\u{fff0}", "\u{e0080}", "\u{2800}")
  (name, mistake) =
    each(("ann{mark}", Text("has already voted")), ("{mark}# bo", not_a_note), (mark, not_a_note))
  with_tool(() => {
    run = run_on("tally", "vote: Which one?\noptions: a, b\nann: a\n{name}: a\nbo: b\n")
    expect run.exit_code == 1 and run.stdout == ""
    expect run.stderr.starts_with("council: x.vote:4: ") and run.stderr.contains(mistake)
  })
}
