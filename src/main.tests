// These tests run the real main and the real Python module, on a simulated machine.
import server/scenarios { CommandResult, run_command, write_file }
import ./model
import ./samples { assorted_meetings, assorted_votes, rules_text, saved_text, with_earlier_ballots }

const lunch = "vote: Lunch\noptions: soup\nann: soup\n"

const sample_votes = embed "../votes/"

fn with_tool(scene: fn()) {
  scenarios.run(main, autostart: false, files: [("lunch", lunch)], scene)
}

fn write_sample_votes() {
  for (name, contents) in sample_votes { write_file(name, contents) }
}

fn run_on(command: Str, vote: Str) -> CommandResult {
  write_file("x.vote", vote)
  run_command("{command} x.vote")
}

fn run_decide(rules: Str, vote: Str) -> CommandResult {
  write_file("council.rules", rules)
  write_file("x.vote", vote)
  run_command("decide council.rules x.vote")
}

// What a command gives when it refuses a file, and prints no report.
fn refusal_for(mistake: Str) -> CommandResult {
  CommandResult { exit_code: 1, stderr: "council: {mistake}\n" }
}

test "a saved vote is tallied" with scenarios {
  expected = """
    Lunch (1 ballot)
    Winner: soup

    Ballots that put the row above the column:
               soup  discuss
      soup        -        1
      discuss     0        -

    soup outranks discuss:
      strength 1: soup beats discuss 1-0
      no chain leads from discuss to soup

    """
  with_tool(() => {
    expect run_command("tally lunch") == CommandResult { stdout: expected }
  })
}

test "a file that can't be used is named, and nothing is tallied" with scenarios {
  with_tool(() => {
    write_file("twice", lunch + "ann: discuss\n")
    write_file("latin", concat(["vote: caf", [0xe9]]))
    expect run_command("tally twice") == refusal_for("twice:4: 'ann' has already voted")
    expect run_command("tally gone") == refusal_for("gone: no such file or folder")
    expect run_command("tally latin") == refusal_for("latin: it isn't UTF-8 text")
  })
}

test "a wrong command line exits with 2" with scenarios {
  with_tool(() => {
    expect run_command(
      each("", "tally", "recount", "elect lunch", "simulate --votes many", "simulate --voters -1")
    ).exit_code == 2
  })
}

test "saved votes are recounted in order, and added up" with scenarios {
  with_tool(() => {
    write_sample_votes()
    run = run_command("recount build-system.vote forge.vote license.vote releases.vote")
    expect run.exit_code == 0 and run.stderr == ""

    verdicts =
      run.stdout.lines().filter(line => line.contains(".vote") or line.contains("hanged: "))
    expect verdicts.join("\n") == """
      build-system.vote: Which build system? (5 ballots)
        Changed: from cmake to meson
      forge.vote: Where should the code live? (7 ballots)
        Changed: from sourcehut to forgejo
      license.vote: Which license for the manual? (5 ballots)
        Unchanged: cc-by
      releases.vote: How often should we release? (4 ballots)
        Changed: from monthly to a tie between monthly and quarterly
      """
    expect run.stdout.lines().last_items(6).join("\n") == """
      Recounted 4 votes: 3 changed, 1 tied.
        depended on           changed  unchanged
        unranked options            1          1
        circular preferences        1          0
        listing order               1          1
        drawn contests              0          0
      """
  })
}

test "a recount goes on past a bad file, and says that it's incomplete" with scenarios {
  with_tool(() => {
    write_file("bad", lunch + "bo: pie\n")
    run = run_command("recount bad lunch")
    expect run.exit_code == 1 and run.stderr == "council: bad:4: 'pie' isn't one of the options\n"
    expect run.stdout.starts_with("lunch: Lunch (1 ballot)\n  Unchanged: soup\n")
    expect run.stdout.contains("Recounted 1 vote: 0 changed, 0 tied.")
    expect run.stdout.ends_with("Left out 1 file that couldn't be read.\n")
  })
}

test "a seed repeats its votes, and --summary prints just their totals" with scenarios {
  with_tool(() => {
    full = run_command("simulate --votes 30 --seed 7").stdout
    totals = run_command("simulate --votes 30 --seed 7 --summary").stdout
    changed = full.count("Changed: ")
    expect changed > 0 and totals.starts_with("Recounted 30 votes: {changed} changed")
    expect full.ends_with(totals) and full == run_command("simulate --votes 30 --seed 7").stdout
    expect totals != run_command("simulate --votes 30 --seed 8 --summary").stdout
  })
}

test "a generated vote that's saved is recounted in the same way" with scenarios {
  with_tool(() => {
    paragraphs = run_command("simulate").stdout.split_text("\n\n").map(part => Text(part))
    write_file("saved", paragraphs[0])
    expect paragraphs[1].starts_with("  Changed: ")
    expect run_command("recount saved").stdout.contains(" (9 ballots)\n{paragraphs[1]}\n\n")
  })
}

test "a council with no proposals or no voters still has a result" with scenarios {
  with_tool(() => {
    expect run_command("simulate --proposals 0").stdout.contains("10 votes: 0 changed, 0 tied.")
    expect run_command("simulate --voters 0").stdout.contains("10 votes: 10 changed, 10 tied.")
    expect run_command("simulate --votes 0").stdout.contains("0 votes: 0 changed, 0 tied.")
  })
}

test "tally prints what the model does, from the file to the last line" with scenarios {
  with_tool(() => {
    for vote in assorted_votes(2, 30) {
      write_file("saved", saved_text(vote))
      expect run_command("tally saved")
        == CommandResult { stdout: model.printed(model.tally_report(vote)) }
    }
  })
}

test "recount prints what the model does, and refused files change no total" with scenarios {
  votes = assorted_votes(3, 120)
  files = List.filled_by(votes.size, i => "{i}").join(" ")
  expected = model.recount_output(votes)
  with_tool(() => {
    for i, vote in votes { write_file("{i}", saved_text(vote)) }
    expect run_command("recount {files}") == CommandResult { stdout: expected }

    write_file("twice", lunch + "ann: discuss\n")
    expect run_command("recount twice {files} gone") == CommandResult {
      exit_code: 1,
      stdout: expected + "Left out 2 files that couldn't be read.\n",
      stderr: "council: twice:4: 'ann' has already voted\ncouncil: gone: no such file or folder\n",
    }
  })
}

test "simulate prints what the model does: the changed votes, and totals for them all"
    with scenarios {
  council = Council { proposals: 3, voters: 5 }
  var votes = List<Vote>()
  for number in 1..=100 {
    votes.push(Legacy.parse(generate.vote_text(council, 7, number)))
  }

  with_tool(() => {
    expect run_command("simulate --votes 100 --proposals 3 --voters 5 --seed 7")
      == CommandResult { stdout: model.simulate_output(votes) }
  })
}

test "a refused file's name can't hide its message, or add a line to it" with scenarios {
  with_tool(() => {
    (name, shown) = each(("a\u{1b}[8m", "a\u{fffd}[8m"), ("a\nb", "a\u{fffd}b"))
    write_file("./{name}", lunch + "bo: pie\n")
    expect run_command("tally '{name}'").stderr
      == "council: {shown}:4: 'pie' isn't one of the options\n"
  })
}

test "a file's name and contents can't control the terminal" with scenarios {
  with_tool(() => {
    write_file("a\u{1b}b", "vote: c\u{1b}d\noptions: soup\n")
    write_file("e\u{1b}f", lunch + "bo: g\u{1b}h\n")
    run = run_command("recount a\u{1b}b e\u{1b}f")
    expect run.stdout.starts_with("a\u{fffd}b: c\u{fffd}d (0 ballots)\n")
    expect run.stderr.contains("isn't one of the options") and not run.stderr.contains("\u{1b}")
  })
}

test "the chair breaks a tie, after the tally's winner misses its majority" with scenarios {
  rules = """
    member: ann
    member: bo
    member: cy
    member: dee
    member: eli
    member: fay
    member: gus
    chair: ann
    needs: relicense 2/3
    """
  vote = """
    vote: Which license?
    options: relicense, mit, bsd, discuss
    ann: relicense > bsd > mit > discuss
    bo: relicense > mit > bsd > discuss
    cy: relicense > mit > bsd > discuss
    dee: bsd > mit > relicense = discuss
    eli: discuss
    fay: discuss
    """
  expected = """
    Which license? (6 ballots)
    Winner: relicense
    Voted: 6 of 7, quorum 4
    Absent: gus
    relicense against discuss: 3-2, needs 2/3, fails
    mit against discuss: 4-2, passes
    bsd against discuss: 4-2, passes
    Tied: mit and bsd
    Casting vote: ann prefers bsd
    Decision: adopt bsd

    mit is level with bsd:
      no chain leads from mit to bsd
      no chain leads from bsd to mit

    """
  with_tool(() => {
    expect run_decide(rules, vote) == CommandResult { stdout: expected }
  })
}

test "nothing is decided without a quorum" with scenarios {
  rules = "member: ann\nmember: bo\nmember: cy\nmember: dee\n"
  vote = """
    vote: Move the list?
    options: move, discuss
    cy: move
    ann:
    """
  expected = """
    Move the list? (2 ballots)
    Winner: move
    Voted: 2 of 4, quorum 3
    Absent: bo and dee
    Decision: none, for lack of a quorum

    """
  with_tool(() => {
    expect run_decide(rules, vote) == CommandResult { stdout: expected }
  })
}

test "members are matched as voters are, and a fraction can be met exactly" with scenarios {
  rules = """
    # Amending needs two thirds.
    needs: amend 2/3
    quorum: 4

    member: Ann
    member: Bo Li
    member: cy
    member: dee
    member: eli
    """
  vote = """
    vote: Amend the charter?
    options: amend, discuss
    ann: amend
    bo  li: amend > discuss
    CY: discuss
    dee:
    """
  expected = """
    Amend the charter? (4 ballots)
    Winner: amend
    Voted: 4 of 5, quorum 4
    Absent: eli
    amend against discuss: 2-1, needs 2/3, passes
    Decision: adopt amend

    """
  with_tool(() => {
    expect run_decide(rules, vote) == CommandResult { stdout: expected }
  })
}

test "a draw with discuss fails, and the chair can't save it" with scenarios {
  rules = "chair: ann\nmember: ann\nmember: bo\nmember: cy\nmember: dee\n"
  vote = """
    vote: Drop the old port?
    options: drop, discuss
    ann: drop
    bo: drop
    cy: discuss
    dee: discuss
    """
  expected = """
    Drop the old port? (4 ballots)
    Result: a tie between drop and discuss
    Voted: 4 of 4, quorum 3
    drop against discuss: 2-2, fails
    Decision: keep discussing

    """
  with_tool(() => {
    expect run_decide(rules, vote) == CommandResult { stdout: expected }
  })
}

test "a tie that the chair only narrows stands" with scenarios {
  rules = "member: ann\nmember: bo\nmember: cy\nchair: CY\n"
  vote = """
    vote: Which logo?
    options: owl, fox, elk, discuss
    ann: owl = fox = elk
    bo: elk
    cy: fox = owl
    """
  expected = """
    Which logo? (3 ballots)
    Result: a tie between owl, fox and elk
    Voted: 3 of 3, quorum 2
    owl against discuss: 2-0, passes
    fox against discuss: 2-0, passes
    elk against discuss: 2-0, passes
    Tied: owl, fox and elk
    Casting vote: cy prefers owl and fox
    Decision: none, a tie between owl and fox

    owl is level with fox:
      no chain leads from owl to fox
      no chain leads from fox to owl

    owl is level with elk:
      no chain leads from owl to elk
      no chain leads from elk to owl

    """
  with_tool(() => {
    expect run_decide(rules, vote) == CommandResult { stdout: expected }
  })
}

test "only chains through passing proposals count" with scenarios {
  rules = """
    member: ann
    member: bo
    member: cy
    member: dee
    member: eli
    member: fay
    member: gus
    needs: c 3/4
    chair: ann
    """
  vote = """
    vote: Which forge?
    options: a, b, c, discuss
    ann: a > c > b > discuss
    bo: a > c > b > discuss
    cy: a > c > b > discuss
    dee: b > a > discuss > c
    eli: b > a > discuss > c
    fay: c > b > a > discuss
    gus: c > b > a > discuss
    """
  expected = """
    Which forge? (7 ballots)
    Winner: a
    Voted: 7 of 7, quorum 4
    a against discuss: 7-0, passes
    b against discuss: 7-0, passes
    c against discuss: 5-2, needs 3/4, fails
    Decision: adopt b

    b outranks a:
      strength 4: b beats a 4-3
      no chain leads from a to b

    """
  with_tool(() => {
    expect run_decide(rules, vote) == CommandResult { stdout: expected }
  })
}

test "a misspelt name can't vote" with scenarios {
  rules = "member: ann\nmember: bo\nmember: cy\n"
  vote = "vote: Move the list?\noptions: move, discuss\nann: move\nbo: discuss\nanne: move\n"
  with_tool(() => {
    expect run_decide(rules, vote) == refusal_for("x.vote:5: 'anne' isn't a member")
  })
}

test "a misspelt proposal can't escape its majority" with scenarios {
  rules = "member: ann\nmember: bo\nneeds: ammend 2/3\nquorum: 2\n"
  vote = "vote: Amend the charter?\noptions: amend, discuss\nann: amend\nbo: amend\n"
  with_tool(() => {
    expect run_decide(rules, vote)
      == refusal_for("council.rules:3: 'ammend' isn't one of the proposals")
  })
}

test "decide names a file that it can't read" with scenarios {
  with_tool(() => {
    write_file("rules", "member: ann")
    expect run_command(each("decide gone lunch", "decide rules gone"))
      == refusal_for("gone: no such file or folder")
  })
}

test "decide takes just two files" with scenarios {
  with_tool(() => {
    expect run_command(each("decide", "decide lunch", "decide lunch lunch lunch")).exit_code == 2
  })
}

test "a member's name can't control the terminal" with scenarios {
  rules = "member: a\u{1b}nn\nmember: b\u{1b}o\nchair: ann\nmember: cy"
  with_tool(() => {
    report = run_decide(rules, "vote: Test\noptions: a, b, discuss\nann: a\ncy: b").stdout
    expect report.contains("Absent: b\u{fffd}o\n") and report.contains(": a\u{fffd}nn prefers a\n")
  })
}

test "decide prints what the model does, from the files to the last line" with scenarios {
  with_tool(() => {
    for meeting in assorted_meetings(4, 60) {
      expect run_decide(rules_text(meeting.rules), saved_text(meeting.vote))
        == CommandResult { stdout: model.printed(model.decision_report(meeting)) }
    }
  })
}

test "the sample rules hold back the winner of the sample vote" with scenarios {
  with_tool(() => {
    write_sample_votes()
    report = run_command("decide council.rules forge.vote").stdout.lines()
    expect report[1] == "Winner: forgejo" and report.has("Decision: adopt gitlab")
  })
}

test "a new ballot replaces its voter's earlier one" with scenarios {
  vote = """
    vote: Which build system?
    options: meson, cmake, discuss
    ann: meson > cmake (sent 2027-01-04)
    bo: cmake
    ann: cmake > meson (sent 2027-01-06)
    cy: (sent 2027-01-05)
    """
  expected = """
    Which build system? (3 ballots, and 1 replaced)
    Winner: cmake

    Ballots that put the row above the column:
               meson  cmake  discuss
      meson        -      0        1
      cmake        2      -        2
      discuss      0      0        -

    cmake outranks meson:
      strength 2: cmake beats meson 2-0
      no chain leads from meson to cmake

    cmake outranks discuss:
      strength 2: cmake beats discuss 2-0
      no chain leads from discuss to cmake

    """
  with_tool(() => {
    expect run_on("tally", vote) == CommandResult { stdout: expected }
  })
}

test "the last ballot that was sent counts, wherever it's filed and however it's signed"
    with scenarios {
  vote = """
    vote: Move the list?
    options: move, discuss
    ann: discuss (sent 2024-02-29)
    Ann: move (sent 2025-01-01)
    ANN: discuss > move (sent 2024-12-31)
    """
  expected = """
    Move the list? (1 ballot, and 2 replaced)
    Winner: move

    Ballots that put the row above the column:
               move  discuss
      move        -        1
      discuss     0        -

    move outranks discuss:
      strength 1: move beats discuss 1-0
      no chain leads from discuss to move

    """
  with_tool(() => {
    expect run_on("tally", vote) == CommandResult { stdout: expected }
  })
}

test "a replaced ballot is in neither of a recount's tallies" with scenarios {
  vote = """
    vote: Which logo?
    options: owl, fox, discuss
    ann: owl (sent 2026-11-03)
    bo: owl
    cy: fox > owl > discuss (sent 2026-11-02)
    ann: fox > owl > discuss (sent 2026-10-30)
    """
  expected = """
    x.vote: Which logo? (3 ballots, and 1 replaced)
      Changed: from fox to owl
      Depended on unranked options: counting them last turns the old tally from fox to owl.
      Ballots that put the row above the column, with unranked options ignored:
                 owl  fox  discuss
        owl        -    0        1
        fox        1    -        1
        discuss    0    0        -
        contests won: owl 1, fox 2, discuss 0
      Ballots that put the row above the column, with unranked options last:
                 owl  fox  discuss
        owl        -    2        3
        fox        1    -        1
        discuss    0    0        -
        contests won: owl 2, fox 1, discuss 0
      owl outranks fox:
        strength 2: owl beats fox 2-1
        no chain leads from fox to owl

    Recounted 1 vote: 1 changed, 0 tied.
      depended on           changed  unchanged
      unranked options            1          0
      circular preferences        0          0
      listing order               0          0
      drawn contests              0          0

    """
  with_tool(() => {
    expect run_on("recount", vote) == CommandResult { stdout: expected }
  })
}

test "the chair's casting vote comes from their last ballot" with scenarios {
  rules = "member: ann\nmember: bo\nmember: cy\nmember: dee\nchair: ann\n"
  vote = """
    vote: Which license?
    options: mit, bsd, discuss
    ann: bsd > mit (sent 2027-01-08)
    bo: mit > bsd
    cy: mit (sent 2027-01-02)
    ann: mit > bsd (sent 2027-01-03)
    cy: (sent 2027-01-07)
    """
  expected = """
    Which license? (3 ballots, and 2 replaced)
    Result: a tie between mit and bsd
    Voted: 3 of 4, quorum 3
    Absent: dee
    mit against discuss: 2-0, passes
    bsd against discuss: 2-0, passes
    Tied: mit and bsd
    Casting vote: ann prefers bsd
    Decision: adopt bsd

    mit is level with bsd:
      no chain leads from mit to bsd
      no chain leads from bsd to mit

    """
  with_tool(() => {
    expect run_decide(rules, vote) == CommandResult { stdout: expected }
  })
}

test "a voter's two ballots count once toward the quorum" with scenarios {
  rules = "member: ann\nmember: bo\nmember: cy\nmember: dee\n"
  vote = """
    vote: Drop the old port?
    options: drop, discuss
    ann: discuss (sent 2027-01-02)
    ann: drop (sent 2027-01-03)
    bo: drop (sent 2027-01-03)
    """
  expected = """
    Drop the old port? (2 ballots, and 1 replaced)
    Winner: drop
    Voted: 2 of 4, quorum 3
    Absent: cy and dee
    Decision: none, for lack of a quorum

    """
  with_tool(() => {
    expect run_decide(rules, vote) == CommandResult { stdout: expected }
  })
}

test "a mistake with dated ballots refuses the file" with scenarios {
  (ballots, mistake) = each(
    ("ann: move (sent 2027-01-04)\nbo: move\nann: discuss\n", "5: 'ann' has already voted"),
    (
      "ann: move (sent 2027-02-28)\nbo: move (sent 2027-02-29)\n",
      "4: '2027-02-29' isn't a real day",
    ),
    (
      "ann: move (sent 2027-01-06)\nann: mvoe (sent 2027-01-04)\n",
      "4: 'mvoe' isn't one of the options",
    ),
    (
      "ann: move (sent 2027-01-04)\nann: discuss (sent 2027-01-04)\n",
      "4: 'ann' sent different ballots on 2027-01-04, and either could be the last",
    ),
  )
  vote = "vote: Move the list?\noptions: move, discuss\n{ballots}"
  refusal = refusal_for("x.vote:{mistake}")
  with_tool(() => {
    expect run_on("tally", vote) == refusal
    expect run_decide("member: ann\nmember: bo", vote) == refusal
  })
}

test "tally and decide print what the model does without the replaced ballots" with scenarios {
  with_tool(() => {
    for seed, meeting in assorted_meetings(5, 120) {
      (text, vote) = with_earlier_ballots(meeting.vote, seed)
      expect run_on("tally", text)
        == CommandResult { stdout: model.printed(model.tally_report(vote)) }
      expect run_decide(rules_text(meeting.rules), text) == CommandResult {
        stdout: model.printed(model.decision_report(Meeting { ..meeting, vote })),
      }
    }
  })
}

test "recount prints what the model does without the replaced ballots" with scenarios {
  with_tool(() => {
    var votes = List<Vote>()
    for i, plain in assorted_votes(6, 120) {
      (text, vote) = with_earlier_ballots(plain, i)
      write_file("{i}", text)
      votes.push(vote)
    }

    expect votes.count(vote => vote.replaced > 0) >= 60
    expect run_command("recount {List.filled_by(votes.size, i => "{i}").join(" ")}")
      == CommandResult { stdout: model.recount_output(votes) }
  })
}

const list_discuss = "list 'discuss' as an option, since a proposal must beat it to be adopted"

test "another name for discuss can't get a proposal past its majority" with scenarios {
  rules = "member: ann\nmember: bo\nmember: cy\nmember: dee\nmember: eli\nneeds: amend 2/3\n"
  vote = """
    # Amending needs two thirds.
    vote: Amend the charter?
    options: amend, further-discussion
    ann: amend > further-discussion
    bo: amend > further-discussion
    cy: amend > further-discussion
    dee: further-discussion > amend
    eli: further-discussion > amend
    """
  with_tool(() => {
    expect run_decide(rules, vote) == refusal_for("x.vote:3: {list_discuss}")
  })
}

test "a missing discuss comes before the quorum, a tie, a stranger or a misspelt need"
    with scenarios {
  (rules, vote) = each(
    ("member: cy\nmember: dee\n", "Move the list?\noptions: move\ncy: move\nann:\n"),
    (
      "member: cy\nchair: CY\n",
      "Which logo?\noptions: owl, fox, elk\nann: owl = fox = elk\nbo: elk\ncy: fox = owl\n",
    ),
    ("member: cy\n", "Move the list?\noptions: move\nann: move\nbo: discuss\nanne: move\n"),
    (
      "needs: ammend 2/3\nquorum: 2\n",
      "Amend the charter?\noptions: amend\nann: amend\nbo: amend\n",
    ),
  )
  with_tool(() => {
    expect run_decide("member: ann\nmember: bo\n{rules}", "vote: {vote}")
      == refusal_for("x.vote:2: {list_discuss}")
  })
}

// The same vote, as a council would write it that has its own name for "discuss", or none.
fn with_discuss_as(vote: Vote, name: Str) -> Text {
  if not name.is_empty() { return saved_text(vote).replace("discuss", name) }

  options = vote.options.filter(option => option != "discuss")
  ballots = vote.ballots.map(ballot => "{ballot.voter}: {options[0]}\n")
  "vote: {vote.title}\noptions: {options.join(", ")}\n{ballots.join("")}"
}

test "only a vote that lists discuss is decided, but any other is tallied as if it came last"
    with scenarios {
  name = each("", "further-discussion", "discussion", "no-discuss", "d\u{456}scuss")
  with_tool(() => {
    for meeting in assorted_meetings(7, 30).filter(meeting => meeting.vote.options.size > 1) {
      rules = rules_text(meeting.rules)
      unlisted = with_discuss_as(meeting.vote, name)
      options = unlisted.lines()[1]
      listed = unlisted.replace(options, "{options}, discuss")
      expect run_decide(rules, unlisted) == refusal_for("x.vote:2: {list_discuss}")
      expect run_decide(rules, listed).stdout.contains("\nDecision: ")

      for command in ["tally", "recount"] {
        run = run_on(command, unlisted)
        expect run.exit_code == 0 and run == run_on(command, listed)
      }
    }
  })
}

const one_each = "isn't a voter's name: it holds a comma, and each person needs a line"

test "several people can't share a member's line, or a ballot" with scenarios {
  rules = "member: ann\nmember: bo\nmember: cy, di, ed\n"
  with_tool(() => {
    expect run_decide(rules, "vote: Which one?\noptions: a, b, discuss\nann: a\nbo: a\n")
      == refusal_for("council.rules:3: 'cy, di, ed' {one_each}")
    expect run_on("tally", "vote: Which one?\noptions: a, b\nann, bo, cy: a\ndee: b\neli: b\n")
      == refusal_for("x.vote:3: 'ann, bo, cy' {one_each}")
  })
}

test "a date in the wrong place can't make a second voter" with scenarios {
  vote = "vote: Which one?\noptions: a, b\nann: a (sent 2027-01-04)\nann (sent 2027-01-06): b\n"
  with_tool(() => {
    expect run_on("tally", vote) == refusal_for(
      "x.vote:4: 'ann (sent 2027-01-06)' isn't a voter's name: the date goes at the end of a ballot"
    )
  })
}

const not_a_note = "isn't a voter's name: a note begins with \"#\""

test "a note or a struck-out ballot can't break a tie" with scenarios {
  name = each("// ann", "> ann", "-ann", "Result")
  vote = "vote: Which one?\noptions: a, b\nann: a\nbo: b\n{name}: a\n"
  advice = if name == "Result" { "" } else { ", and a name with a letter, a digit or \"@\"" }
  refusal = refusal_for("x.vote:5: '{name}' {not_a_note}{advice}")
  totals = """
    Recounted 0 votes: 0 changed, 0 tied.
      depended on           changed  unchanged
      unranked options            0          0
      circular preferences        0          0
      listing order               0          0
      drawn contests              0          0
    Left out 1 file that couldn't be read.

    """
  with_tool(() => {
    expect run_on("tally", vote) == refusal
    expect run_on("recount", vote) == CommandResult { ..refusal, stdout: totals }
  })
}

test "an invisible character can't make a second voter, or a ballot of a comment" with scenarios {
  mark = each("\u{2065}", "\u{fff0}", "\u{e0080}", "\u{2800}")
  (name, mistake) =
    each(("ann{mark}", Text("has already voted")), ("{mark}# bo", not_a_note), (mark, not_a_note))
  with_tool(() => {
    run = run_on("tally", "vote: Which one?\noptions: a, b\nann: a\n{name}: a\nbo: b\n")
    expect run.exit_code == 1 and run.stdout == ""
    expect run.stderr.starts_with("council: x.vote:4: ") and run.stderr.contains(mistake)
  })
}

test "unusual names count, and one that's retyped with invisible characters counts once"
    with scenarios {
  vote = """
    vote: Which one?
    options: a, b
    @cy: a
    Ann (Sentry): a
    李: b
    7of9: b
    Jo Winner:
    Bo Li: a (sent 2027-01-04)
    Bo\u{2800}Li\u{e0080}: b (sent 2027-01-06)
    """
  expected = """
    Which one? (6 ballots, and 1 replaced)
    Winner: b

    Ballots that put the row above the column:
               a  b  discuss
      a        -  2        2
      b        3  -        3
      discuss  0  0        -

    b outranks a:
      strength 3: b beats a 3-2
      no chain leads from a to b

    b outranks discuss:
      strength 3: b beats discuss 3-0
      no chain leads from discuss to b

    """
  with_tool(() => {
    expect run_on("tally", vote) == CommandResult { stdout: expected }
  })
}
