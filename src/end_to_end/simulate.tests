// The simulate command.
import server/scenarios { CommandResult, run_command, write_file }
import ../generate { VoteSize }
import ../legacy { Legacy }
import ../model
import ../vote { Vote }
import ./helpers { with_tool }

test "a seed repeats its votes, and --summary prints just their totals" with scenarios {
  with_tool(() => {
    full = run_command("simulate --votes 30 --seed 7").stdout
    totals = run_command("simulate --votes 30 --seed 7 --summary").stdout
    changed = full.count("Changed: ")
    expect changed > 0 and totals.starts_with("Recounted 30 votes: {changed} changed")
    expect full.ends_with(totals) and full == run_command("simulate --votes 30 --seed 7").stdout
    expect totals != run_command("simulate --votes 30 --seed 8 --summary").stdout
  })
}

test "a generated vote that's saved is recounted in the same way" with scenarios {
  with_tool(() => {
    paragraphs = run_command("simulate").stdout.split_text("\n\n").map(part => Text(part))
    write_file("saved", paragraphs[0])
    expect paragraphs[1].starts_with("  Changed: ")
    expect run_command("recount saved").stdout.contains(" (9 ballots)\n{paragraphs[1]}\n\n")
  })
}

test "a generated vote with no proposals or no voters still has a result" with scenarios {
  with_tool(() => {
    expect run_command("simulate --proposals 0").stdout.contains("10 votes: 0 changed, 0 tied.")
    expect run_command("simulate --voters 0").stdout.contains("10 votes: 10 changed, 10 tied.")
    expect run_command("simulate --votes 0").stdout.contains("0 votes: 0 changed, 0 tied.")
  })
}

test "simulate prints what the model does: the changed votes, and totals for them all"
    with scenarios {
  size = VoteSize { proposals: 3, voters: 5 }
  var votes = List<Vote>()
  for number in 1..=100 {
    votes.push(Legacy.parse(generate.vote_text(size, 7, number)))
  }

  with_tool(() => {
    expect run_command("simulate --votes 100 --proposals 3 --voters 5 --seed 7")
      == CommandResult { stdout: model.simulate_output(votes) }
  })
}
