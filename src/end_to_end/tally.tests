// The tally command.
import server/scenarios { CommandResult, run_command, write_file }
import ../model
import ../samples { assorted_votes, saved_text }
import ./helpers { with_tool }

test "a saved vote is tallied" with scenarios {
  expected = """
    Lunch (1 ballot)
    Winner: soup

    Ballots that put the row above the column:
               soup  discuss
      soup        -        1
      discuss     0        -

    soup outranks discuss:
      strength 1: soup beats discuss 1-0
      no chain leads from discuss to soup

    """
  with_tool(() => {
    expect run_command("tally lunch") == CommandResult { stdout: expected }
  })
}

test "tally prints what the model does, from the file to the last line" with scenarios {
  with_tool(() => {
    for vote in assorted_votes(2, 30) {
      write_file("saved", saved_text(vote))
      expect run_command("tally saved")
        == CommandResult { stdout: model.printed(model.tally_report(vote)) }
    }
  })
}
