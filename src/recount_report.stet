// Puts a recount into words.
import ./chains
import ./explain { indented, listed, outcome }
import ./grid { Grid }
import ./recount { Cause, Recount }
import ./vote { Vote }

// Says what the result depended on, and for a changed winner, shows the counts and the chains too.
pub fn describe(vote: Vote, recount: Recount) -> List<Text> {
  old_winner = vote.options[recount.past.winner]
  causes =
    recount.causes().map(cause => "Depended on {cause.label}: {reason(vote, recount, cause)}.")
  if not recount.has_changed() { return [Text("Unchanged: {old_winner}")] + causes }

  var lines: List<Text> = ["Changed: from {old_winner} to {outcome(vote, recount.tally.winners)}"]
  lines += causes + head_to_heads(vote, recount)
  for winner in recount.tally.winners {
    if winner == recount.past.winner { continue }
    lines += explain.comparison(vote.options, recount.tally, winner, recount.past.winner)
  }

  lines
}

fn reason(vote: Vote, recount: Recount, cause: Cause) -> Text {
  match cause {
    :unranked => unranked_reason(vote, recount)
    :circle => circle_reason(vote, recount)
    :listing_order => listing_reason(vote, recount)
    :draws => draws_reason(vote, recount)
  }
}

fn unranked_reason(vote: Vote, recount: Recount) -> Text {
  if recount.old_leaders != recount.leaders_with_unranked {
    "counting them last turns the old tally from {outcome(vote, recount.old_leaders)} "
      + "to {outcome(vote, recount.leaders_with_unranked)}"
  } else {
    "counting them last turns the Schulze result from "
      + "{outcome(vote, recount.winners_without_unranked)} to {outcome(vote, recount.tally.winners)}"
  }
}

fn circle_reason(vote: Vote, recount: Recount) -> Text {
  contest = recount.lost_contest() else panic("a circle is only blamed if a winner lost a contest")
  tally = recount.tally
  chain = chains.strongest(tally.counts, tally.strengths, contest.winner, contest.rival) else {
    panic("a winner has a chain to each option that beats it")
  }

  explain.victories(vote.options, tally.counts, chain + [contest.winner])
}

fn listing_reason(vote: Vote, recount: Recount) -> Text {
  leaders = listed(vote.names(recount.old_leaders))
  "{leaders} shared the old tally's lead, and {vote.options[recount.past.winner]} was listed first"
}

fn draws_reason(vote: Vote, recount: Recount) -> Text {
  contest = recount.drawn_contest() else panic("draws are only blamed if a winner drew a contest")
  each_side = recount.tally.counts.at(contest.winner, contest.rival)
  "{vote.options[contest.winner]} is unbeaten, but draws {each_side}-{each_side} with "
    + "{vote.options[contest.rival]}, and the old tally scores a draw like a defeat"
}

fn head_to_heads(vote: Vote, recount: Recount) -> List<Text> {
  if recount.past.counts == recount.tally.counts {
    return counts_block(vote, recount.tally.counts, "in both tallies")
  }

  counts_block(vote, recount.past.counts, "with unranked options ignored")
    + counts_block(vote, recount.tally.counts, "with unranked options last")
}

fn counts_block(vote: Vote, counts: Grid, qualifier: Str) -> List<Text> {
  won = List.filled_by(counts.size(), a => "{vote.options[a]} {recount.contests_won(counts, a)}")
  [Text("Ballots that put the row above the column, {qualifier}:")]
    + indented(explain.table(vote, counts) + ["contests won: {won.join(", ")}"])
}
