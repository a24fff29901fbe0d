// Only the last ballot that a voter sent counts, in every command.
import server/scenarios { CommandResult, run_command, write_file }
import ../meeting { Meeting }
import ../model
import ../samples { assorted_meetings, assorted_votes, rules_text, with_earlier_ballots }
import ../vote { Vote }
import ./helpers { refusal_for, run_decide, run_on, with_tool }

test "a new ballot replaces its voter's earlier one" with scenarios {
  vote = """
    vote: Which build system?
    options: meson, cmake, discuss
    ann: meson > cmake (sent 2027-01-04)
    bo: cmake
    ann: cmake > meson (sent 2027-01-06)
    cy: (sent 2027-01-05)
    """
  expected = """
    Which build system? (3 ballots, and 1 replaced)
    Winner: cmake

    Ballots that put the row above the column:
               meson  cmake  discuss
      meson        -      0        1
      cmake        2      -        2
      discuss      0      0        -

    cmake outranks meson:
      strength 2: cmake beats meson 2-0
      no chain leads from meson to cmake

    cmake outranks discuss:
      strength 2: cmake beats discuss 2-0
      no chain leads from discuss to cmake

    """
  with_tool(() => {
    expect run_on("tally", vote) == CommandResult { stdout: expected }
  })
}

test "the last ballot that was sent counts, wherever it's filed and however it's signed"
    with scenarios {
  vote = """
    vote: Move the list?
    options: move, discuss
    ann: discuss (sent 2024-02-29)
    Ann: move (sent 2025-01-01)
    ANN: discuss > move (sent 2024-12-31)
    """
  expected = """
    Move the list? (1 ballot, and 2 replaced)
    Winner: move

    Ballots that put the row above the column:
               move  discuss
      move        -        1
      discuss     0        -

    move outranks discuss:
      strength 1: move beats discuss 1-0
      no chain leads from discuss to move

    """
  with_tool(() => {
    expect run_on("tally", vote) == CommandResult { stdout: expected }
  })
}

test "ballots may disagree on an earlier day, or be written differently on the last"
    with scenarios {
  vote = """
    vote: Which logo?
    options: owl, fox, discuss
    ann: discuss (sent 2027-01-02)
    bo: fox = discuss (sent 2027-01-03)
    ann: fox (sent 2027-01-02)
    ann: owl (sent 2027-01-05)
    bo: fox > discuss (sent 2027-01-04)
    cy: owl = fox = discuss (sent 2027-01-04)
    Cy: (sent 2027-01-04)
    """
  expected = """
    Which logo? (3 ballots, and 4 replaced)
    Result: a tie between owl and fox

    Ballots that put the row above the column:
               owl  fox  discuss
      owl        -    1        1
      fox        1    -        1
      discuss    1    0        -

    owl is level with fox:
      no chain leads from owl to fox
      no chain leads from fox to owl

    fox outranks discuss:
      strength 1: fox beats discuss 1-0
      no chain leads from discuss to fox

    """
  with_tool(() => {
    expect run_on("tally", vote) == CommandResult { stdout: expected }
  })
}

test "a replaced ballot is in neither of a recount's tallies" with scenarios {
  vote = """
    vote: Which logo?
    options: owl, fox, discuss
    ann: owl (sent 2026-11-03)
    bo: owl
    cy: fox > owl > discuss (sent 2026-11-02)
    ann: fox > owl > discuss (sent 2026-10-30)
    """
  expected = """
    x.vote: Which logo? (3 ballots, and 1 replaced)
      Changed: from fox to owl
      Depended on unranked options: counting them last turns the old tally from fox to owl.
      Ballots that put the row above the column, with unranked options ignored:
                 owl  fox  discuss
        owl        -    0        1
        fox        1    -        1
        discuss    0    0        -
        contests won: owl 1, fox 2, discuss 0
      Ballots that put the row above the column, with unranked options last:
                 owl  fox  discuss
        owl        -    2        3
        fox        1    -        1
        discuss    0    0        -
        contests won: owl 2, fox 1, discuss 0
      owl outranks fox:
        strength 2: owl beats fox 2-1
        no chain leads from fox to owl

    Recounted 1 vote: 1 changed, 0 tied.
      depended on           changed  unchanged
      unranked options            1          0
      circular preferences        0          0
      listing order               0          0
      drawn contests              0          0

    """
  with_tool(() => {
    expect run_on("recount", vote) == CommandResult { stdout: expected }
  })
}

test "the chair's casting vote comes from their last ballot" with scenarios {
  rules = "member: ann\nmember: bo\nmember: cy\nmember: dee\nchair: ann\n"
  vote = """
    vote: Which license?
    options: mit, bsd, discuss
    ann: bsd > mit (sent 2027-01-08)
    bo: mit > bsd
    cy: mit (sent 2027-01-02)
    ann: mit > bsd (sent 2027-01-03)
    cy: (sent 2027-01-07)
    """
  expected = """
    Which license? (3 ballots, and 2 replaced)
    Result: a tie between mit and bsd
    Voted: 3 of 4, quorum 3
    Absent: dee
    mit against discuss: 2-0, passes
    bsd against discuss: 2-0, passes
    Tied: mit and bsd
    Casting vote: ann prefers bsd
    Decision: adopt bsd

    mit is level with bsd:
      no chain leads from mit to bsd
      no chain leads from bsd to mit

    """
  with_tool(() => {
    expect run_decide(rules, vote) == CommandResult { stdout: expected }
  })
}

test "a voter's two ballots count once toward the quorum" with scenarios {
  rules = "member: ann\nmember: bo\nmember: cy\nmember: dee\n"
  vote = """
    vote: Drop the old port?
    options: drop, discuss
    ann: discuss (sent 2027-01-02)
    ann: drop (sent 2027-01-03)
    bo: drop (sent 2027-01-03)
    """
  expected = """
    Drop the old port? (2 ballots, and 1 replaced)
    Winner: drop
    Voted: 2 of 4, quorum 3
    Absent: cy and dee
    Decision: none, for lack of a quorum

    """
  with_tool(() => {
    expect run_decide(rules, vote) == CommandResult { stdout: expected }
  })
}

test "tally and decide print what the model does without the replaced ballots" with scenarios {
  with_tool(() => {
    for seed, meeting in assorted_meetings(5, 120) {
      (text, vote) = with_earlier_ballots(meeting.vote, seed)
      expect run_on("tally", text)
        == CommandResult { stdout: model.printed(model.tally_report(vote)) }
      expect run_decide(rules_text(meeting.rules), text) == CommandResult {
        stdout: model.printed(model.decision_report(Meeting { ..meeting, vote })),
      }
    }
  })
}

test "recount prints what the model does without the replaced ballots" with scenarios {
  with_tool(() => {
    var votes = List<Vote>()
    for i, plain in assorted_votes(6, 120) {
      (text, vote) = with_earlier_ballots(plain, i)
      write_file("{i}", text)
      votes.push(vote)
    }

    expect votes.count(vote => vote.replaced > 0) >= 60
    expect run_command("recount {List.filled_by(votes.size, i => "{i}").join(" ")}")
      == CommandResult { stdout: model.recount_output(votes) }
  })
}

test "a mistake with dated ballots refuses the file" with scenarios {
  (ballots, mistake) = each(
    ("ann: move (sent 2027-01-04)\nbo: move\nann: discuss\n", "5: 'ann' has already voted"),
    (
      "ann: move (sent 2027-02-28)\nbo: move (sent 2027-02-29)\n",
      "4: '2027-02-29' isn't a real day",
    ),
    (
      "ann: move (sent 2027-01-06)\nann: mvoe (sent 2027-01-04)\n",
      "4: 'mvoe' isn't one of the options",
    ),
    (
      "ann: move (sent 2027-01-04)\nann: discuss (sent 2027-01-04)\n",
      "4: 'ann' sent different ballots on 2027-01-04, and either could be the last",
    ),
  )
  vote = "vote: Move the list?\noptions: move, discuss\n{ballots}"
  refusal = refusal_for("x.vote:{mistake}")
  with_tool(() => {
    expect run_on("tally", vote) == refusal
    expect run_decide("member: ann\nmember: bo", vote) == refusal
  })
}
