// Adds up what a run of recounts found.
import unicode
import ./explain { indented }
import ./recount { Cause, Recount }

data Split { changed: Int = 0, unchanged: Int = 0 }

pub type Summary { votes: Split, ties: Int, by_cause: Map<Cause, Split> }

pub fn Summary.new() -> Summary {
  Summary { votes: Split {}, ties: 0, by_cause: Map.of(Cause.all, cause => (cause, Split {})) }
}

pub fn Summary.add(edit self, recount: Recount) {
  @votes.add(recount)
  if recount.tally.winners.size > 1 { @ties += 1 }
  for cause in recount.causes() { @by_cause.get_or_insert(cause, Split {}).add(recount) }
}

fn Split.add(edit self, recount: Recount) {
  if recount.has_changed() { @changed += 1 } else { @unchanged += 1 }
}

pub fn Summary.lines(self) -> List<Text> {
  var rows: List<List<Text>> = [["depended on", "changed", "unchanged"]]
  for cause, votes in @by_cause {
    rows.push([cause.label, votes.changed.with_commas(), votes.unchanged.with_commas()])
  }

  total = (@votes.changed + @votes.unchanged).with_noun("vote", "votes")
  table = unicode.format_table(rows, [:left, :right, :right]).lines().map(line => Text(line))
  ["Recounted {total}: {@votes.changed.with_commas()} changed, {@ties.with_commas()} tied."]
    + indented(table)
}
