// Nothing in a file, or in its name, can take over the terminal that shows a report.
import server/scenarios { run_command, write_file }
import ./helpers { lunch, run_decide, with_tool }

test "a refused file's name can't hide its message, or add a line to it" with scenarios {
  with_tool(() => {
    (name, shown) = each(("a\u{1b}[8m", "a\u{fffd}[8m"), ("a\nb", "a\u{fffd}b"))
    write_file("./{name}", lunch + "bo: pie\n")
    expect run_command("tally '{name}'").stderr
      == "council: {shown}:4: 'pie' isn't one of the options\n"
  })
}

test "a file's name and contents can't control the terminal" with scenarios {
  with_tool(() => {
    write_file("a\u{1b}b", "vote: c\u{1b}d\noptions: soup\n")
    write_file("e\u{1b}f", lunch + "bo: g\u{1b}h\n")
    run = run_command("recount a\u{1b}b e\u{1b}f")
    expect run.stdout.starts_with("a\u{fffd}b: c\u{fffd}d (0 ballots)\n")
    expect run.stderr.contains("isn't one of the options") and not run.stderr.contains("\u{1b}")
  })
}

test "a member's name can't control the terminal" with scenarios {
  rules = "member: a\u{1b}nn\nmember: b\u{1b}o\nchair: ann\nmember: cy"
  with_tool(() => {
    report = run_decide(rules, "vote: Test\noptions: a, b, discuss\nann: a\ncy: b").stdout
    expect report.contains("Absent: b\u{fffd}o\n") and report.contains(": a\u{fffd}nn prefers a\n")
  })
}
