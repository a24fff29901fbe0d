import random
import ./meeting { Rules }
import ./samples { Sheets, meeting_for, vote_from, vote_of }
import ./vote { Vote }

// The members are v1, v2 and so on, and the ballots are from the first of them.
fn outcome(members: Size, rules: Str, groups: [(Int, Str)]) -> Text {
  meeting = meeting_for(vote_of("a b c discuss", groups), members, rules)
  (chosen(meeting) else return "no quorum").join(" ")
}

fn chosen(meeting: Meeting) -> List<Text>? {
  decide(meeting, head_to_head.count(meeting.vote))?.chosen
}

test "every ballot counts toward the quorum, even a blank one" {
  expect outcome(4, "", [(2, "a")]) == "no quorum"
  expect outcome(4, "", [(1, "a"), (2, "")]) == "a"
  expect outcome(4, "quorum: 1", [(1, "a")]) == "a"
  expect outcome(4, "quorum: 4", [(3, "a")]) == "no quorum"
  expect outcome(1, "", []) == "no quorum"
}

test "the council keeps discussing unless a proposal beats discuss" {
  expect outcome(2, "chair: v1", [(1, "a"), (1, "discuss")]) == ""
  expect outcome(2, "", [(2, "")]) == ""
}

test "a fraction is of the two sides together, and meeting it exactly is enough" {
  expect outcome(9, "needs: a 2/3", [(4, "a"), (2, "discuss"), (3, "a = discuss")]) == "a"
  expect outcome(9, "needs: a 667/1000", [(4, "a"), (2, "discuss")]) == ""
  expect outcome(3, "needs: a 1/1", [(1, "a"), (2, "")]) == "a"
  expect outcome(3, "needs: a 1/1", [(2, "a"), (1, "discuss")]) == ""
  expect outcome(3, "needs: a 1/1", [(3, "")]) == ""
}

test "a chain can't pass through a proposal that failed" {
  groups = [(3, "a > c > b > discuss"), (2, "b > a > discuss > c"), (2, "c > b > a > discuss")]
  expect outcome(7, "", groups) == "a"
  expect outcome(7, "needs: c 3/4", groups) == "b"
}

test "a proposal that passes is adopted even if discuss wins the tally" {
  groups = [(3, "discuss > b > a"), (2, "b > a > discuss"), (2, "a > discuss > b")]
  expect schulze.tally(vote_of("a b discuss", groups)).winners == [2]
  expect outcome(7, "", groups) == "a"
}

test "the chair narrows a tie by the highest that their ballot ranks among the tied" {
  even_circle = [(1, "b > c > a"), (1, "c > a > b"), (1, "a > b > c")]
  expect outcome(4, "chair: v1", even_circle) == "b"
  expect outcome(4, "chair: v2", even_circle) == "c"
  expect outcome(4, "chair: v4", even_circle) == "a b c"
  expect outcome(4, "", even_circle) == "a b c"

  // Both of the chair's ballots put a loser first, and the second ranks neither tied proposal.
  expect outcome(4, "chair: v1", [(1, "c > discuss > b"), (1, "a > b"), (2, "a = b")]) == "b"
  expect outcome(3, "chair: v1", [(1, "c"), (2, "a = b")]) == "a b"
}

expect outcome(3, "chair: v1", [(1, "b"), (2, "a > b")]) == "a"

test "shuffling the ballots, options and members keeps the choice" (sheets: Sheets, seed: Int) {
  vote = vote_from(sheets)
  meeting = meeting_for(vote, sheets.size + 1, "chair: v1\nneeds: b 2/3")
  var rng = random.new(seed)
  var options = vote.options, ballots = vote.ballots, members = meeting.rules.members
  rng.shuffle(edit options)
  rng.shuffle(edit ballots)
  rng.shuffle(edit members)
  shuffled = Meeting {
    rules: Rules { ..meeting.rules, members },
    vote: Vote { ..vote, options, ballots },
  }

  expect chosen(shuffled).map(names => names.sorted())
    == chosen(meeting).map(names => names.sorted())
}
