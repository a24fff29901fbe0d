import sim
import tasks
import ./legacy { Legacy }
import ./samples { Sheets, vote_from, vote_of }
import ./vote { Ballot }

fn recount_of(vote: Vote) -> Recount { Recount.new(vote, Legacy.tally(vote)) }

fn findings(vote: Vote) -> Text {
  recount = recount_of(vote)
  winners = vote.names(recount.tally.winners).join(" ")
  "{vote.options[recount.past.winner]} -> {winners}: {recount.causes().map(cause => cause.name).join(" ")}"
}

test "each cause can change a winner by itself" {
  expect findings(samples.unranked_vote()) == "b -> a: unranked"
  expect findings(samples.circular_vote()) == "d -> a: circle"
  expect findings(samples.evenly_split_vote()) == "a -> a b: listing_order"
  expect findings(samples.drawn_vote()) == "b -> a: draws"
}

test "a winner that stays can still have depended on something" {
  groups = [(3, "a > b > discuss"), (2, "b > discuss > a"), (2, "discuss > a > b")]
  expect findings(vote_of("a b discuss", groups)) == "a -> a: circle listing_order"
}

test "a circle doesn't take the blame for a new winner that drew every contest" {
  // a wins the circle in both tallies. discuss isn't on it, and is the only change.
  groups = [
    (3, "a > b > c > discuss"),
    (2, "b > c > a > discuss"),
    (2, "c > a > b > discuss"),
    (7, "discuss > a = b = c"),
  ]
  expect findings(vote_of("a b c discuss", groups)) == "a -> a discuss: circle listing_order draws"
}

test "unranked options and circles aren't blamed when they made no difference" {
  expect findings(vote_of("a b discuss", [(2, "a > b > discuss"), (1, "b")])) == "a -> a: "
  circle_of_losers = [
    (1, "discuss > a > b > c"),
    (1, "discuss > b > c > a"),
    (1, "discuss > c > a > b"),
  ]
  expect findings(vote_of("a b c discuss", circle_of_losers)) == "discuss -> discuss: "
}

test "draws aren't blamed for a tie that both methods find" {
  tie = each("a = b", "a = b = c", "a = b = c = d")
  recount = recount_of(vote_of("a b c d discuss", [(1, tie)]))
  expect recount.tally.winners.size > 1 and recount.drawn_contest() is none
  expect not recount.depended_on(:draws)
}

test "a drawn contest is between a winner and an option that it drew with" {
  expect recount_of(samples.drawn_vote()).drawn_contest() == Contest { winner: 0, rival: 2 }
  expect recount_of(vote_of("a b discuss", [(1, "b > a"), (1, "discuss")])).drawn_contest()
    == Contest { winner: 2, rival: 0 }
  expect recount_of(vote_of("a b c discuss", [(1, "b = c = discuss > a")])).drawn_contest() is none
  expect recount_of(vote_of("a b discuss", [(1, "b > a = discuss")])).drawn_contest() is none
}

test "unranked options can matter only through the strengths of a circle" {
  recount = recount_of(samples.reweighted_circle_vote())
  expect recount.old_leaders == recount.leaders_with_unranked
  expect recount.depended_on(:unranked)
}

expect findings(vote_of("a discuss", [])) == "a -> a discuss: listing_order"

test "a recount stops unless the old winner is the first leader by the old counts" {
  // a and b share the lead.
  vote = samples.evenly_split_vote()
  past = OldResult { ..Legacy.tally(vote), winner: each(1, 2) }
  sim.allow_panics(1)
  expect tasks.isolated(() => Recount.new(vote, past).has_changed()) fails tasks.StopReport { .. }
}

// The options that the old module itself picks, as each in turn is moved to the top of the list.
fn old_winners_by_listing(vote: Vote) -> Set<Text> {
  Set.of(vote.options.map(first => {
    options = [first] + vote.options.filter(option => option != first)
    options[Legacy.tally(Vote { ..vote, options }).winner]
  }))
}

fn with_unranked_written_last(vote: Vote) -> Vote {
  ballots = vote.ballots.map(ballot => {
    unranked = vote.options.filter(option => not ballot.ranking.any(tier => tier.has(option)))
    Ballot { ..ballot, ranking: ballot.ranking + [unranked] }
  })

  Vote { ..vote, ballots }
}

test "listing order is blamed just when relisting changes the old module's winner" (
  sheets: Sheets,
) {
  vote = vote_from(sheets)
  expect recount_of(vote).depended_on(:listing_order) == (old_winners_by_listing(vote).size > 1)
}

test "unranked options are blamed if writing them last changes the old module's winners" (
  sheets: Sheets,
) {
  vote = vote_from(sheets)
  completed = with_unranked_written_last(vote)
  if old_winners_by_listing(vote) != old_winners_by_listing(completed) {
    expect recount_of(vote).depended_on(:unranked)
  }

  expect not recount_of(completed).depended_on(:unranked)
  expect recount_of(completed).tally == recount_of(vote).tally
}

test "every changed winner has a cause" (sheets: Sheets) {
  recount = recount_of(vote_from(sheets))
  expect not recount.has_changed() or not recount.causes().is_empty()
}
