import sim
import tasks

fn vote_on(options: Str) -> Vote {
  Vote { title: "Test", options: options.words().map(name => Text(name)), ballots: [] }
}

expect vote_on("a discuss b").names([2, 0]) == ["b", "a"]

test "a vote can't be made without discuss, or with an option twice" {
  options = each("", "a b", "a a discuss", "a discuss a", "discuss a b b", "discuss discuss")
  sim.allow_panics(1)
  expect tasks.isolated(() => vote_on(options)) fails tasks.StopReport { .. }
}

expect vote_on("discuss").options == ["discuss"]
