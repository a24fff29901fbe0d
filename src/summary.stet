// Adds up what a run of recounts found.
import unicode
import ./explain { indented }
import ./recount { Cause, Recount, applies }
import ./schulze { is_tie }

data Split { changed: Int = 0, unchanged: Int = 0 }

pub type Summary { votes: Split, ties: Int, by_cause: Map<Cause, Split> }

spec fn Summary.row(self, cause: Cause) -> Split { @by_cause.get(cause) else Split {} }

// Whether `after` has that many more votes than `before`, all in the recount's column.
spec fn grew_by(before: Split, after: Split, votes: Int, recount: Recount) -> Bool {
  if recount.tally.winners == [recount.past.winner] {
    after.changed == before.changed and after.unchanged == before.unchanged + votes
  } else {
    after.changed == before.changed + votes and after.unchanged == before.unchanged
  }
}

pub fn Summary.new() -> Summary {
  claim result.votes == Split {} and result.ties == 0
  claim every cause: Cause { result.row(cause) == Split {} }

  Summary { votes: Split {}, ties: 0, by_cause: Map.of(Cause.all, cause => (cause, Split {})) }
}

pub fn Summary.add(edit self, recount: Recount) {
  claim grew_by(old @votes, @votes, 1, recount)
  claim @ties == old @ties + if is_tie(recount.tally.counts) { 1 } else { 0 }
  claim every cause: Cause {
    votes = if applies(cause, recount.past, recount.tally.counts) { 1 } else { 0 }
    grew_by((old self).row(cause), @row(cause), votes, recount)
  }

  @votes.add(recount)
  proof schulze.ties_have_several_winners(recount.tally)
  if recount.tally.winners.size > 1 { @ties += 1 }

  causes = recount.causes()
  for done, cause in causes {
    invariant every other: Cause {
      grew_by((old self).row(other), @row(other), causes[..done].count_of(other), recount)
    }

    @by_cause.get_or_insert(cause, Split {}).add(recount)
  }
}

fn Split.add(edit self, recount: Recount) {
  if recount.has_changed() { @changed += 1 } else { @unchanged += 1 }
}

pub fn Summary.lines(self) -> List<Text> {
  var rows: List<List<Text>> = [["depended on", "changed", "unchanged"]]
  for cause, votes in @by_cause {
    rows.push([cause.label, votes.changed.with_commas(), votes.unchanged.with_commas()])
  }

  total = (@votes.changed + @votes.unchanged).with_noun("vote", "votes")
  table = unicode.format_table(rows, [:left, :right, :right]).lines().map(line => Text(line))
  ["Recounted {total}: {@votes.changed.with_commas()} changed, {@ties.with_commas()} tied."]
    + indented(table)
}
