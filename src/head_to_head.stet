// Counts how many ballots prefer each option to each other one.
import ./grid { Grid }
import ./vote { Ballot, Vote }

// A ranked option is above those in later tiers and those that are unranked. An unranked option is
// above nothing, so two of them are equal.
pub spec fn prefers(ballot: Ballot, a: Text, b: Text) -> Bool {
  tier_of_a = ballot.ranking.find_where(tier => tier.has(a)) else return false
  tier_of_b = ballot.ranking.find_where(tier => tier.has(b)) else return true
  tier_of_a < tier_of_b
}

pub spec fn support(vote: Vote, a: Text, b: Text) -> Int {
  vote.ballots.count(ballot => prefers(ballot, a, b))
}

pub spec fn are_counts_of(vote: Vote, counts: Grid) -> Bool {
  are_counts_among(vote, vote.options, counts)
}

pub spec fn are_counts_among(vote: Vote, options: [Text], counts: Grid) -> Bool {
  counts.size() == options.size and every a in 0..counts.size() {
    every b in 0..counts.size() { counts.at(a, b) == support(vote, options[a], options[b]) }
  }
}

// Each cell is the number of ballots that put its row's option above its column's.
pub fn count(vote: Vote) -> Grid {
  claim are_counts_of(vote, result)

  places = vote.options.map(option => vote.ballots.map(ballot => place(ballot, option)))
  prove every a in 0..places.size {
    every b in 0..places.size {
      range_list(0, vote.ballots.size).count(i => places[a][i] < places[b][i])
        == support(vote, vote.options[a], vote.options[b])
    }
  } by {
    places_give_support(
      vote,
      places[a],
      places[b],
      vote.options[a],
      vote.options[b],
      vote.ballots.size,
    )
  }

  Grid.filled_by(vote.options.size, (a, b) => times_ahead(places[a], places[b]))
}

// All the unranked options share one more tier, below the last.
pub fn place(ballot: Ballot, option: Text) -> Size {
  ballot.ranking.find_where(tier => tier.has(option)) else ballot.ranking.size
}

fn times_ahead(places: [Size], rival_places: [Size]) -> Size {
  require places.size == rival_places.size
  claim result == range_list(0, places.size).count(i => places[i] < rival_places[i])

  var times: Size = 0
  for i, place in places {
    if place < rival_places[i] { times += 1 }
  }

  times
}

pub fn beats(counts: Grid, a: Int, b: Int) -> Bool { counts.at(a, b) > counts.at(b, a) }

// Comparing two options' places counts the ballots that prefer the first, among those seen so far.
proof fn places_give_support(
  vote: Vote,
  places: [Size],
  rival_places: [Size],
  a: Text,
  b: Text,
  seen: Int,
) {
  require 0 <= seen <= vote.ballots.size, seen <= places.size, seen <= rival_places.size
  require every i in 0..seen {
    (places[i] < rival_places[i]) == prefers(vote.ballots[i], a, b)
  }

  decreases seen
  claim range_list(0, seen).count(i => places[i] < rival_places[i])
    == vote.ballots[..seen].count(ballot => prefers(ballot, a, b))

  if seen > 0 {
    places_give_support(vote, places, rival_places, a, b, seen - 1)
  }
}
