// The simulate command.
import server/scenarios { CommandResult, run_command, write_file }
import ../generate { VoteSize }
import ../legacy { Legacy }
import ../model
import ../vote { Vote }
import ./helpers { with_tool }

test "a seed repeats its votes, and --summary prints just their totals" with scenarios {
  with_tool(() => {
    full = run_command("simulate --votes 30 --seed 7").stdout
    totals = run_command("simulate --votes 30 --seed 7 --summary").stdout
    changed = full.count("Changed: ")
    expect changed > 0 and totals.starts_with("Recounted 30 votes: {changed} changed")
    expect full.ends_with(totals) and full == run_command("simulate --votes 30 --seed 7").stdout
    expect totals != run_command("simulate --votes 30 --seed 8 --summary").stdout
  })
}

test "a seed gives the votes that it always has" with scenarios {
  expected = """
    vote: Generated vote 1, seed 15
    options: p1, p2, discuss
    v1: discuss = p1 > p2
    v2: discuss > p2 > p1
    v3: p1 > discuss > p2

      Changed: from p1 to a tie between p1 and discuss
      Depended on listing order: p1 and discuss shared the old tally's lead, and p1 was listed first.
      Ballots that put the row above the column, in both tallies:
                 p1  p2  discuss
        p1        -   2        1
        p2        1   -        0
        discuss   1   3        -
        contests won: p1 1, p2 0, discuss 1
      discuss is level with p1:
        no chain leads from discuss to p1
        no chain leads from p1 to discuss

    vote: Generated vote 2, seed 15
    options: p1, p2, discuss
    v1: discuss > p2 > p1
    v2: p2 > discuss
    v3: p1

      Changed: from p2 to a tie between p2 and discuss
      Depended on listing order: p2 and discuss shared the old tally's lead, and p2 was listed first.
      Ballots that put the row above the column, with unranked options ignored:
                 p1  p2  discuss
        p1        -   0        0
        p2        1   -        1
        discuss   1   1        -
        contests won: p1 0, p2 1, discuss 1
      Ballots that put the row above the column, with unranked options last:
                 p1  p2  discuss
        p1        -   1        1
        p2        2   -        1
        discuss   2   1        -
        contests won: p1 0, p2 1, discuss 1
      discuss is level with p2:
        no chain leads from discuss to p2
        no chain leads from p2 to discuss

    Recounted 2 votes: 2 changed, 2 tied.
      depended on           changed  unchanged
      unranked options            0          0
      circular preferences        0          0
      listing order               2          0
      drawn contests              0          0

    """
  with_tool(() => {
    expect run_command("simulate --votes 2 --proposals 2 --voters 3 --seed 15")
      == CommandResult { stdout: expected }
  })
}

test "a generated vote that's saved is recounted in the same way" with scenarios {
  with_tool(() => {
    paragraphs = run_command("simulate").stdout.split_text("\n\n").map(part => Text(part))
    write_file("saved", paragraphs[0])
    expect paragraphs[1].starts_with("  Changed: ")
    expect run_command("recount saved").stdout.contains(" (9 ballots)\n{paragraphs[1]}\n\n")
  })
}

test "a generated vote with no proposals or no voters still has a result" with scenarios {
  with_tool(() => {
    expect run_command("simulate --proposals 0").stdout.contains("10 votes: 0 changed, 0 tied.")
    expect run_command("simulate --voters 0").stdout.contains("10 votes: 10 changed, 10 tied.")
    expect run_command("simulate --votes 0").stdout.contains("0 votes: 0 changed, 0 tied.")
  })
}

test "simulate prints what the model does: the changed votes, and totals for them all"
    with scenarios {
  size = VoteSize { proposals: 3, voters: 5 }
  var votes = List<Vote>()
  for number in 1..=100 {
    votes.push(Legacy.parse(generate.vote_text(size, 7, number)))
  }

  with_tool(() => {
    expect run_command("simulate --votes 100 --proposals 3 --voters 5 --seed 7")
      == CommandResult { stdout: model.simulate_output(votes) }
  })
}
