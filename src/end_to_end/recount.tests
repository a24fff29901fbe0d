// The recount command.
import server/scenarios { CommandResult, run_command, write_file }
import ../model
import ../samples { assorted_votes, saved_text }
import ./helpers { lunch, refusal_for, with_tool, write_sample_votes }

test "saved votes are recounted in order, and added up" with scenarios {
  with_tool(() => {
    write_sample_votes()
    run = run_command("recount build-system.vote forge.vote license.vote releases.vote")
    expect run.exit_code == 0 and run.stderr == ""

    verdicts =
      run.stdout.lines().filter(line => line.contains(".vote") or line.contains("hanged: "))
    expect verdicts.join("\n") == """
      build-system.vote: Which build system? (5 ballots)
        Changed: from cmake to meson
      forge.vote: Where should the code live? (7 ballots)
        Changed: from sourcehut to forgejo
      license.vote: Which license for the manual? (5 ballots)
        Unchanged: cc-by
      releases.vote: How often should we release? (4 ballots)
        Changed: from monthly to a tie between monthly and quarterly
      """
    expect run.stdout.lines().last_items(6).join("\n") == """
      Recounted 4 votes: 3 changed, 1 tied.
        depended on           changed  unchanged
        unranked options            1          1
        circular preferences        1          0
        listing order               1          1
        drawn contests              0          0
      """
  })
}

test "a change can depend on a draw, and an unchanged winner on a circle and listing order"
    with scenarios {
  day_vote = """
    vote: Which day?
    options: mon, tue, wed, discuss
    ann: mon > tue > wed > discuss
    bo: mon > tue > wed > discuss
    cy: wed > discuss > mon > tue
    dee: tue > wed > discuss > mon
    """
  chat_vote = """
    vote: Which chat?
    options: irc, matrix, discuss
    ann: irc > matrix > discuss
    bo: irc > matrix > discuss
    cy: irc > matrix > discuss
    dee: matrix > discuss > irc
    eli: matrix > discuss > irc
    fay: discuss > irc > matrix
    gus: discuss > irc > matrix
    """
  expected = """
    day.vote: Which day? (4 ballots)
      Changed: from tue to mon
      Depended on drawn contests: mon is unbeaten, but draws 2-2 with wed, and the old tally scores a draw like a defeat.
      Ballots that put the row above the column, in both tallies:
                 mon  tue  wed  discuss
        mon        -    3    2        2
        tue        1    -    3        3
        wed        2    1    -        4
        discuss    2    1    0        -
        contests won: mon 1, tue 2, wed 1, discuss 0
      mon outranks tue:
        strength 3: mon beats tue 3-1
        no chain leads from tue to mon

    chat.vote: Which chat? (7 ballots)
      Unchanged: irc
      Depended on circular preferences: irc beats matrix 5-2, matrix beats discuss 5-2, discuss beats irc 4-3.
      Depended on listing order: irc, matrix and discuss shared the old tally's lead, and irc was listed first.

    Recounted 2 votes: 1 changed, 0 tied.
      depended on           changed  unchanged
      unranked options            0          0
      circular preferences        0          1
      listing order               0          1
      drawn contests              1          0

    """
  with_tool(() => {
    write_file("day.vote", day_vote)
    write_file("chat.vote", chat_vote)
    expect run_command("recount day.vote chat.vote") == CommandResult { stdout: expected }
  })
}

test "a recount goes on past a bad file, and says that it's incomplete" with scenarios {
  with_tool(() => {
    write_file("bad", lunch + "bo: pie\n")
    run = run_command("recount bad lunch")
    expect run.exit_code == 1 and run.stderr == "council: bad:4: 'pie' isn't one of the options\n"
    expect run.stdout.starts_with("lunch: Lunch (1 ballot)\n  Unchanged: soup\n")
    expect run.stdout.contains("Recounted 1 vote: 0 changed, 0 tied.")
    expect run.stdout.ends_with("Left out 1 file that couldn't be read.\n")
  })
}

test "the votes on either side of a refused file are recounted in full" with scenarios {
  host_vote = """
    vote: Which host?
    options: lab, hub, hut, srv, discuss
    ann: lab > hub > discuss > srv > hut
    bo: lab > hub > discuss > srv > hut
    cy: lab > hub > discuss > srv > hut
    dee: srv > hut > hub > lab > discuss
    eli: srv > hut > hub > lab > discuss
    fay: discuss > hut > srv > lab > hub
    gus: discuss > hut > srv > lab > hub
    """
  move_vote = """
    vote: Move the list?
    options: move, discuss
    ann: move (sent 2027-01-04)
    bo: move
    ann: move > discuss (sent 2027-01-04)
    """
  wiki_vote = """
    vote: Keep the wiki?
    options: yes, discuss
    ann: yes > discuss
    bo: yes
    cy: discuss > yes
    dee: yes > discuss
    """
  expected = """
    host.vote: Which host? (7 ballots)
      Changed: from srv to lab
      Depended on circular preferences: lab beats discuss 5-2, discuss beats hut 5-2, hut beats lab 4-3.
      Ballots that put the row above the column, in both tallies:
                 lab  hub  hut  srv  discuss
        lab        -    5    3    3        5
        hub        2    -    3    3        5
        hut        4    4    -    2        2
        srv        4    4    5    -        2
        discuss    2    2    5    5        -
        contests won: lab 2, hub 1, hut 2, srv 3, discuss 2
      lab outranks srv:
        strength 5: lab beats discuss 5-2, discuss beats srv 5-2
        strength 4: srv beats lab 4-3

    wiki.vote: Keep the wiki? (4 ballots)
      Unchanged: yes

    Recounted 2 votes: 1 changed, 0 tied.
      depended on           changed  unchanged
      unranked options            0          0
      circular preferences        1          0
      listing order               0          0
      drawn contests              0          0
    Left out 1 file that couldn't be read.

    """
  clash = "'ann' sent different ballots on 2027-01-04, and either could be the last"
  with_tool(() => {
    write_file("host.vote", host_vote)
    write_file("move.vote", move_vote)
    write_file("wiki.vote", wiki_vote)
    expect run_command("recount host.vote move.vote wiki.vote")
      == CommandResult { ..refusal_for("move.vote:5: {clash}"), stdout: expected }
  })
}

test "recount prints what the model does, and refused files change no total" with scenarios {
  votes = assorted_votes(3, 120)
  files = List.filled_by(votes.size, i => "{i}").join(" ")
  expected = model.recount_output(votes)
  with_tool(() => {
    for i, vote in votes { write_file("{i}", saved_text(vote)) }
    expect run_command("recount {files}") == CommandResult { stdout: expected }

    write_file("twice", lunch + "ann: discuss\n")
    expect run_command("recount twice {files} gone") == CommandResult {
      exit_code: 1,
      stdout: expected + "Left out 2 files that couldn't be read.\n",
      stderr: "council: twice:4: 'ann' has already voted\ncouncil: gone: no such file or folder\n",
    }
  })
}
