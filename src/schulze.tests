import random
import ./samples { Sheets, textbook_vote, vote_from, vote_of }

fn winners_of(vote: Vote) -> List<Text> { vote.names(tally(vote).winners) }

expect winners_of(textbook_vote()) == ["discuss"]

test "an option that beats every other wins, even as nobody's favorite" {
  groups = [(2, "a > c > b"), (2, "b > c > a"), (1, "discuss > c")]
  expect winners_of(vote_of("a b c discuss", groups)) == ["c"]
}

test "a circle is broken at its weakest victory" {
  groups = [(2, "a > b > c"), (3, "b > c > a"), (2, "c > a > b")]
  expect winners_of(vote_of("a b c discuss", groups)) == ["b"]
}

test "a victory's strength is its ballots, and not its margin" {
  // a beats b 3-0, b beats discuss 5-4, and discuss beats a 4-3.
  counts = Grid { rows: [[0, 3, 3], [0, 0, 5], [4, 4, 0]] }
  expect tally_counts(counts).winners == [1]
}

test "real ties are ties" {
  even_circle = [(1, "a > b > c"), (1, "b > c > a"), (1, "c > a > b")]
  expect winners_of(vote_of("a b c discuss", even_circle)) == ["a", "b", "c"]
  expect winners_of(vote_of("a b discuss", [(1, "a"), (1, "discuss")])) == ["a", "discuss"]
  expect winners_of(vote_of("a b discuss", [])) == ["a", "b", "discuss"]
}

expect winners_of(vote_of("discuss", [])) == ["discuss"]

test "shuffling the ballots and the options keeps the winners" (sheets: Sheets, seed: Int) {
  vote = vote_from(sheets)
  var rng = random.new(seed), options = vote.options, ballots = vote.ballots
  rng.shuffle(edit options)
  rng.shuffle(edit ballots)
  expect not winners_of(vote).is_empty()
  expect Set.of(winners_of(Vote { ..vote, options, ballots })) == Set.of(winners_of(vote))
}
