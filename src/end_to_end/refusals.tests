// Command lines and files that can't be used. A mistake that breaks one rule is tested with that
// rule.
import server/scenarios { run_command, write_file }
import ./helpers { lunch, refusal_for, with_tool }

test "a wrong command line exits with 2" with scenarios {
  with_tool(() => {
    expect run_command(
      each("", "tally", "recount", "elect lunch", "simulate --votes many", "simulate --voters -1")
    ).exit_code == 2
  })
}

test "an option with a wrong value is named" with scenarios {
  with_tool(() => {
    run = run_command("simulate --votes many")
    expect run.exit_code == 2 and run.stdout == "" and run.stderr.contains("--votes")
  })
}

test "decide takes just two files" with scenarios {
  with_tool(() => {
    expect run_command(each("decide", "decide lunch", "decide lunch lunch lunch")).exit_code == 2
  })
}

test "a file that can't be used is named, and nothing is tallied" with scenarios {
  with_tool(() => {
    write_file("twice", lunch + "ann: discuss\n")
    write_file("latin", concat(["vote: caf", [0xe9]]))
    expect run_command("tally twice") == refusal_for("twice:4: 'ann' has already voted")
    expect run_command("tally gone") == refusal_for("gone: no such file or folder")
    expect run_command("tally latin") == refusal_for("latin: it isn't UTF-8 text")
  })
}

test "decide names a file that it can't read" with scenarios {
  with_tool(() => {
    write_file("rules", "member: ann")
    expect run_command(each("decide gone lunch", "decide rules gone"))
      == refusal_for("gone: no such file or folder")
  })
}
