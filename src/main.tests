// These tests run the real main and the real Python module, on a simulated machine.
import server/scenarios { CommandResult, run_command, write_file }

const lunch = "vote: Lunch\noptions: soup\nann: soup\n"

fn with_tool(scene: fn()) {
  scenarios.run(main, autostart: false, files: [("lunch", lunch)], scene)
}

test "a saved vote is tallied" with scenarios {
  expected = """
    Lunch (1 ballot)
    Winner: soup

    Ballots that put the row above the column:
               soup  discuss
      soup        -        1
      discuss     0        -

    soup outranks discuss:
      strength 1: soup beats discuss 1-0
      no chain leads from discuss to soup

    """
  with_tool(() => {
    expect run_command("tally lunch") == CommandResult { stdout: expected }
  })
}

test "a file that can't be used is named, and nothing is tallied" with scenarios {
  with_tool(() => {
    write_file("twice", lunch + "ann: discuss\n")
    write_file("latin", concat(["vote: caf", [0xe9]]))
    expect run_command("tally twice")
      == CommandResult { exit_code: 1, stderr: "council: twice:4: 'ann' has already voted\n" }
    expect run_command("tally gone")
      == CommandResult { exit_code: 1, stderr: "council: gone: no such file or folder\n" }
    expect run_command("tally latin")
      == CommandResult { exit_code: 1, stderr: "council: latin: it isn't UTF-8 text\n" }
  })
}

test "a wrong command line exits with 2" with scenarios {
  with_tool(() => {
    expect run_command(each("", "tally", "elect lunch")).exit_code == 2
  })
}
