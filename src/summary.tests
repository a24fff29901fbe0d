import ./legacy { Legacy }
import ./samples { vote_of }
import ./vote { Vote }

fn lines_for(votes: [Vote]) -> List<Text> {
  var summary = Summary.new()
  for vote in votes { summary.add(Recount.new(vote, Legacy.tally(vote))) }
  summary.lines()
}

test "a tie of any size counts as one tie" {
  size = each(1..=5)
  ballot = samples.five_options[..size].join(" = ")
  expected = if size == 1 { "0 changed, 0 tied" } else { "1 changed, 1 tied" }
  expect lines_for([vote_of("a b discuss c d", [(1, ballot)])])[0].ends_with(": {expected}.")
}

test "every large total has its thousands marked" {
  split = Split { changed: 2000, unchanged: 3000 }
  summary = Summary { votes: split, ties: 1000, by_cause: Map.of_pairs([(Cause.draws, split)]) }
  expect summary.lines().join("\n") == """
    Recounted 5,000 votes: 2,000 changed, 1,000 tied.
      depended on     changed  unchanged
      drawn contests    2,000      3,000
    """
}

test "each cause has its own row, and a vote is in every row that applies" {
  unchanged_circle =
    vote_of("a b discuss", [(3, "a > b > discuss"), (2, "b > discuss > a"), (2, "discuss > a > b")])
  votes = List.filled(1, samples.unranked_vote())
    + List.filled(2, samples.circular_vote())
    + List.filled(3, samples.evenly_split_vote())
    + List.filled(4, samples.drawn_vote())
    + List.filled(5, unchanged_circle)
    + List.filled(6, vote_of("a discuss", [(1, "a > discuss")]))
  expect lines_for(votes).join("\n") == """
    Recounted 21 votes: 10 changed, 3 tied.
      depended on           changed  unchanged
      unranked options            1          0
      circular preferences        2          5
      listing order               3          5
      drawn contests              4          0
    """
}
