// The decide command: first its decisions, and then what it alone refuses.
import server/scenarios { CommandResult, run_command }
import ../model
import ../samples { assorted_meetings, rules_text, saved_text }
import ../vote { Vote }
import ./helpers { refusal_for, run_decide, run_on, with_tool, write_sample_votes }

test "nothing is decided without a quorum" with scenarios {
  rules = "member: ann\nmember: bo\nmember: cy\nmember: dee\n"
  vote = """
    vote: Move the list?
    options: move, discuss
    cy: move
    ann:
    """
  expected = """
    Move the list? (2 ballots)
    Winner: move
    Voted: 2 of 4, quorum 3
    Absent: bo and dee
    Decision: none, for lack of a quorum

    """
  with_tool(() => {
    expect run_decide(rules, vote) == CommandResult { stdout: expected }
  })
}

test "members are matched as voters are, and a fraction can be met exactly" with scenarios {
  rules = """
    # Amending needs two thirds.
    needs: amend 2/3
    quorum: 4

    member: Ann
    member: Bo Li
    member: cy
    member: dee
    member: eli
    """
  vote = """
    vote: Amend the charter?
    options: amend, discuss
    ann: amend
    bo  li: amend > discuss
    CY: discuss
    dee:
    """
  expected = """
    Amend the charter? (4 ballots)
    Winner: amend
    Voted: 4 of 5, quorum 4
    Absent: eli
    amend against discuss: 2-1, needs 2/3, passes
    Decision: adopt amend

    """
  with_tool(() => {
    expect run_decide(rules, vote) == CommandResult { stdout: expected }
  })
}

test "a draw with discuss fails, and the chair can't save it" with scenarios {
  rules = "chair: ann\nmember: ann\nmember: bo\nmember: cy\nmember: dee\n"
  vote = """
    vote: Drop the old port?
    options: drop, discuss
    ann: drop
    bo: drop
    cy: discuss
    dee: discuss
    """
  expected = """
    Drop the old port? (4 ballots)
    Result: a tie between drop and discuss
    Voted: 4 of 4, quorum 3
    drop against discuss: 2-2, fails
    Decision: keep discussing

    """
  with_tool(() => {
    expect run_decide(rules, vote) == CommandResult { stdout: expected }
  })
}

test "only chains through passing proposals count" with scenarios {
  rules = """
    member: ann
    member: bo
    member: cy
    member: dee
    member: eli
    member: fay
    member: gus
    needs: c 3/4
    chair: ann
    """
  vote = """
    vote: Which forge?
    options: a, b, c, discuss
    ann: a > c > b > discuss
    bo: a > c > b > discuss
    cy: a > c > b > discuss
    dee: b > a > discuss > c
    eli: b > a > discuss > c
    fay: c > b > a > discuss
    gus: c > b > a > discuss
    """
  expected = """
    Which forge? (7 ballots)
    Winner: a
    Voted: 7 of 7, quorum 4
    a against discuss: 7-0, passes
    b against discuss: 7-0, passes
    c against discuss: 5-2, needs 3/4, fails
    Decision: adopt b

    b outranks a:
      strength 4: b beats a 4-3
      no chain leads from a to b

    """
  with_tool(() => {
    expect run_decide(rules, vote) == CommandResult { stdout: expected }
  })
}

test "the chair breaks a tie, after the tally's winner misses its majority" with scenarios {
  rules = """
    member: ann
    member: bo
    member: cy
    member: dee
    member: eli
    member: fay
    member: gus
    chair: ann
    needs: relicense 2/3
    """
  vote = """
    vote: Which license?
    options: relicense, mit, bsd, discuss
    ann: relicense > bsd > mit > discuss
    bo: relicense > mit > bsd > discuss
    cy: relicense > mit > bsd > discuss
    dee: bsd > mit > relicense = discuss
    eli: discuss
    fay: discuss
    """
  expected = """
    Which license? (6 ballots)
    Winner: relicense
    Voted: 6 of 7, quorum 4
    Absent: gus
    relicense against discuss: 3-2, needs 2/3, fails
    mit against discuss: 4-2, passes
    bsd against discuss: 4-2, passes
    Tied: mit and bsd
    Casting vote: ann prefers bsd
    Decision: adopt bsd

    mit is level with bsd:
      no chain leads from mit to bsd
      no chain leads from bsd to mit

    """
  with_tool(() => {
    expect run_decide(rules, vote) == CommandResult { stdout: expected }
  })
}

test "a tie that the chair only narrows stands" with scenarios {
  rules = "member: ann\nmember: bo\nmember: cy\nchair: CY\n"
  vote = """
    vote: Which logo?
    options: owl, fox, elk, discuss
    ann: owl = fox = elk
    bo: elk
    cy: fox = owl
    """
  expected = """
    Which logo? (3 ballots)
    Result: a tie between owl, fox and elk
    Voted: 3 of 3, quorum 2
    owl against discuss: 2-0, passes
    fox against discuss: 2-0, passes
    elk against discuss: 2-0, passes
    Tied: owl, fox and elk
    Casting vote: cy prefers owl and fox
    Decision: none, a tie between owl and fox

    owl is level with fox:
      no chain leads from owl to fox
      no chain leads from fox to owl

    owl is level with elk:
      no chain leads from owl to elk
      no chain leads from elk to owl

    """
  with_tool(() => {
    expect run_decide(rules, vote) == CommandResult { stdout: expected }
  })
}

test "the sample rules hold back the winner of the sample vote" with scenarios {
  with_tool(() => {
    write_sample_votes()
    report = run_command("decide council.rules forge.vote").stdout.lines()
    expect report[1] == "Winner: forgejo" and report.has("Decision: adopt gitlab")
  })
}

test "decide prints what the model does, from the files to the last line" with scenarios {
  with_tool(() => {
    for meeting in assorted_meetings(4, 60) {
      expect run_decide(rules_text(meeting.rules), saved_text(meeting.vote))
        == CommandResult { stdout: model.printed(model.decision_report(meeting)) }
    }
  })
}

test "a misspelt name can't vote" with scenarios {
  rules = "member: ann\nmember: bo\nmember: cy\n"
  vote = "vote: Move the list?\noptions: move, discuss\nann: move\nbo: discuss\nanne: move\n"
  with_tool(() => {
    expect run_decide(rules, vote) == refusal_for("x.vote:5: 'anne' isn't a member")
  })
}

test "a misspelt proposal can't escape its majority" with scenarios {
  rules = "member: ann\nmember: bo\nneeds: ammend 2/3\nquorum: 2\n"
  vote = "vote: Amend the charter?\noptions: amend, discuss\nann: amend\nbo: amend\n"
  with_tool(() => {
    expect run_decide(rules, vote)
      == refusal_for("council.rules:3: 'ammend' isn't one of the proposals")
  })
}

test "a stranger comes before their misspelt option, a clash of dates or a misspelt need"
    with scenarios {
  rules = "needs: ammend 2/3\nmember: ann\nmember: bo\n"
  vote = """
    vote: Amend the charter?
    options: amend, discuss
    ann: amend (sent 2027-01-04)
    ann: discuss (sent 2027-01-04)
    zed: amned (sent 2027-01-05)
    bo: amned
    """
  with_tool(() => {
    expect run_decide(rules, vote) == refusal_for("x.vote:5: 'zed' isn't a member")
  })
}

const list_discuss = "list 'discuss' as an option, since a proposal must beat it to be adopted"

test "another name for discuss can't get a proposal past its majority" with scenarios {
  rules = "member: ann\nmember: bo\nmember: cy\nmember: dee\nmember: eli\nneeds: amend 2/3\n"
  vote = """
    # Amending needs two thirds.
    vote: Amend the charter?
    options: amend, further-discussion
    ann: amend > further-discussion
    bo: amend > further-discussion
    cy: amend > further-discussion
    dee: further-discussion > amend
    eli: further-discussion > amend
    """
  with_tool(() => {
    expect run_decide(rules, vote) == refusal_for("x.vote:3: {list_discuss}")
  })
}

test "a missing discuss comes before the quorum, a tie, a stranger or a misspelt need"
    with scenarios {
  (rules, vote) = each(
    ("member: cy\nmember: dee\n", "Move the list?\noptions: move\ncy: move\nann:\n"),
    (
      "member: cy\nchair: CY\n",
      "Which logo?\noptions: owl, fox, elk\nann: owl = fox = elk\nbo: elk\ncy: fox = owl\n",
    ),
    ("member: cy\n", "Move the list?\noptions: move\nann: move\nbo: discuss\nanne: move\n"),
    (
      "needs: ammend 2/3\nquorum: 2\n",
      "Amend the charter?\noptions: amend\nann: amend\nbo: amend\n",
    ),
  )
  with_tool(() => {
    expect run_decide("member: ann\nmember: bo\n{rules}", "vote: {vote}")
      == refusal_for("x.vote:2: {list_discuss}")
  })
}

// The same vote, as a council would write it that has its own name for "discuss", or none.
fn with_discuss_as(vote: Vote, name: Str) -> Text {
  if not name.is_empty() { return saved_text(vote).replace("discuss", name) }

  options = vote.options.filter(option => option != "discuss")
  ballots = vote.ballots.map(ballot => "{ballot.voter}: {options[0]}\n")
  "vote: {vote.title}\noptions: {options.join(", ")}\n{ballots.join("")}"
}

test "only a vote that lists discuss is decided, but any other is tallied as if it came last"
    with scenarios {
  name = each("", "further-discussion", "discussion", "no-discuss", "d\u{456}scuss")
  with_tool(() => {
    for meeting in assorted_meetings(7, 30).filter(meeting => meeting.vote.options.size > 1) {
      rules = rules_text(meeting.rules)
      unlisted = with_discuss_as(meeting.vote, name)
      options = unlisted.lines()[1]
      listed = unlisted.replace(options, "{options}, discuss")
      expect run_decide(rules, unlisted) == refusal_for("x.vote:2: {list_discuss}")
      expect run_decide(rules, listed).stdout.contains("\nDecision: ")

      for command in ["tally", "recount"] {
        run = run_on(command, unlisted)
        expect run.exit_code == 0 and run == run_on(command, listed)
      }
    }
  })
}
