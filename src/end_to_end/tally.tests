// The tally command.
import server/scenarios { CommandResult, run_command, write_file }
import ../model
import ../samples { assorted_votes, saved_text }
import ./helpers { run_on, with_tool }

test "a saved vote is tallied" with scenarios {
  expected = """
    Lunch (1 ballot)
    Winner: soup

    Ballots that put the row above the column:
               soup  discuss
      soup        -        1
      discuss     0        -

    soup outranks discuss:
      strength 1: soup beats discuss 1-0
      no chain leads from discuss to soup

    """
  with_tool(() => {
    expect run_command("tally lunch") == CommandResult { stdout: expected }
  })
}

test "a circle is settled by its chains, in a file with comments, CR LF and a byte-order mark"
    with scenarios {
  vote = """
    # From the minutes

    vote: RFC #7: how do we indent?
    options: tabs, spaces, either
    ann: tabs > spaces > either
    bo: tabs > spaces > either
    cy: spaces > either > tabs
    dee: spaces > either > tabs
    eli: spaces > either > tabs
    fay: either > tabs > spaces
    gus: either > tabs > spaces
      # hal: tabs
    """
  expected = """
    RFC #7: how do we indent? (7 ballots)
    Winner: spaces

    Ballots that put the row above the column:
               tabs  spaces  either  discuss
      tabs        -       4       2        7
      spaces      3       -       5        7
      either      5       2       -        7
      discuss     0       0       0        -

    spaces outranks tabs:
      strength 5: spaces beats either 5-2, either beats tabs 5-2
      strength 4: tabs beats spaces 4-3

    spaces outranks either:
      strength 5: spaces beats either 5-2
      strength 4: either beats tabs 5-2, tabs beats spaces 4-3

    spaces outranks discuss:
      strength 7: spaces beats discuss 7-0
      no chain leads from discuss to spaces

    """
  with_tool(() => {
    saved = "\u{feff}" + vote.replace("\n", "\r\n") + "\r\n"
    expect run_on("tally", saved) == CommandResult { stdout: expected }
  })
}

test "tally prints what the model does, from the file to the last line" with scenarios {
  with_tool(() => {
    for vote in assorted_votes(2, 30) {
      write_file("saved", saved_text(vote))
      expect run_command("tally saved")
        == CommandResult { stdout: model.printed(model.tally_report(vote)) }
    }
  })
}
