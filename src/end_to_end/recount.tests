// The recount command.
import server/scenarios { CommandResult, run_command, write_file }
import ../model
import ../samples { assorted_votes, saved_text }
import ./helpers { lunch, with_tool, write_sample_votes }

test "saved votes are recounted in order, and added up" with scenarios {
  with_tool(() => {
    write_sample_votes()
    run = run_command("recount build-system.vote forge.vote license.vote releases.vote")
    expect run.exit_code == 0 and run.stderr == ""

    verdicts =
      run.stdout.lines().filter(line => line.contains(".vote") or line.contains("hanged: "))
    expect verdicts.join("\n") == """
      build-system.vote: Which build system? (5 ballots)
        Changed: from cmake to meson
      forge.vote: Where should the code live? (7 ballots)
        Changed: from sourcehut to forgejo
      license.vote: Which license for the manual? (5 ballots)
        Unchanged: cc-by
      releases.vote: How often should we release? (4 ballots)
        Changed: from monthly to a tie between monthly and quarterly
      """
    expect run.stdout.lines().last_items(6).join("\n") == """
      Recounted 4 votes: 3 changed, 1 tied.
        depended on           changed  unchanged
        unranked options            1          1
        circular preferences        1          0
        listing order               1          1
        drawn contests              0          0
      """
  })
}

test "a recount goes on past a bad file, and says that it's incomplete" with scenarios {
  with_tool(() => {
    write_file("bad", lunch + "bo: pie\n")
    run = run_command("recount bad lunch")
    expect run.exit_code == 1 and run.stderr == "council: bad:4: 'pie' isn't one of the options\n"
    expect run.stdout.starts_with("lunch: Lunch (1 ballot)\n  Unchanged: soup\n")
    expect run.stdout.contains("Recounted 1 vote: 0 changed, 0 tied.")
    expect run.stdout.ends_with("Left out 1 file that couldn't be read.\n")
  })
}

test "recount prints what the model does, and refused files change no total" with scenarios {
  votes = assorted_votes(3, 120)
  files = List.filled_by(votes.size, i => "{i}").join(" ")
  expected = model.recount_output(votes)
  with_tool(() => {
    for i, vote in votes { write_file("{i}", saved_text(vote)) }
    expect run_command("recount {files}") == CommandResult { stdout: expected }

    write_file("twice", lunch + "ann: discuss\n")
    expect run_command("recount twice {files} gone") == CommandResult {
      exit_code: 1,
      stdout: expected + "Left out 2 files that couldn't be read.\n",
      stderr: "council: twice:4: 'ann' has already voted\ncouncil: gone: no such file or folder\n",
    }
  })
}
