import sim
import tasks
import ./vote { Ballot }

fn meeting_of(members: Str, quorum: Size?, voters: Str) -> Meeting {
  ballots = voters.words().map(voter => Ballot { voter, ranking: [] })
  Meeting {
    rules: Rules {
      members: members.words().map(name => Text(name)),
      quorum,
      chair: none,
      needs: Map(),
    },
    vote: Vote { title: "Test", options: ["discuss"], ballots },
  }
}

fn ballots_needed(members: Str, quorum: Size?) -> Size {
  meeting_of(members, quorum, "").rules.ballots_needed()
}

test ballots_needed {
  "a", none       => 1
  "a b", none     => 2
  "a b c", none   => 2
  "a b c d", none => 3
  "a b c d", 1    => 1
  "a b c d", 4    => 4
}

expect meeting_of("d c b a", none, "a c").absent() == ["d", "b"]

test "a meeting can't be made with a stranger's ballot, a name twice or an impossible quorum" {
  (members, quorum, voters) = each(
    ("a b", Size.of(1), "c"),
    ("a b", none, "a b a"),
    ("a b a", none, ""),
    ("", none, ""),
    ("a b", 0, ""),
    ("a b", 3, ""),
  )
  sim.allow_panics(1)
  expect tasks.isolated(() => meeting_of(members, quorum, voters)) fails tasks.StopReport { .. }
}

test "a fraction can't be a half or less, above one, or in numbers above 1000" {
  (numerator, denominator) = each((1, 2), (0, 0), (4, 3), (1000, 1001))
  sim.allow_panics(1)
  expect tasks.isolated(() => Fraction { numerator, denominator }) fails tasks.StopReport { .. }
}
