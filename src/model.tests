// A slow, plain version of the reports, worked out from the ballots alone. It shares no code with
// the program or the old module, so that a slip in either shows up as a difference.
import unicode
import ./vote { Ballot, Vote }

// A vote, with the head-to-head counts from one way of treating unranked options.
data Poll { options: List<Text>, counts: Map<(Text, Text), Int> }

fn tier_of(ballot: Ballot, option: Text) -> Int? {
  ballot.ranking.find_where(tier => tier.has(option))
}

fn poll_of(vote: Vote, counts_unranked: Bool) -> Poll {
  var counts = Map<(Text, Text), Int>()
  for a in vote.options {
    for b in vote.options {
      counts[(a, b)] = vote.ballots.count(ballot => match (tier_of(ballot, a), tier_of(ballot, b)) {
        (some(tier_of_a), some(tier_of_b)) => tier_of_a < tier_of_b
        (some(_), none) => counts_unranked
        (none, _) => false
      })
    }
  }

  Poll { options: vote.options, counts }
}

fn Poll.support(self, a: Text, b: Text) -> Int { @counts.get((a, b)) else panic("they're options") }

fn Poll.beats(self, a: Text, b: Text) -> Bool { @support(a, b) > @support(b, a) }

// Every way to continue a chain of victories to `to`, without passing an option twice.
fn Poll.chains(self, start: List<Text>, to: Text) -> List<List<Text>> {
  last = start[start.size - 1]
  if last == to { return [start] }
  @options
    .filter(next => @beats(last, next) and not start.has(next))
    .flat_map(next => @chains(start + [next], to))
}

fn links(chain: [Text]) -> List<(Text, Text)> {
  List.filled_by(chain.size - 1, i => (chain[i], chain[i + 1]))
}

fn Poll.strength_of(self, chain: [Text]) -> Int {
  links(chain).map(((a, b)) => @support(a, b)).min() else 0
}

// Of the strongest chains, a report shows the shortest, and then the first in listing order.
fn Poll.best_chain(self, from: Text, to: Text) -> List<Text>? {
  @chains([from], to).sorted_by(chain => (-@strength_of(chain), chain.size)).first()
}

fn Poll.strength(self, from: Text, to: Text) -> Int {
  @strength_of(@best_chain(from, to) else return 0)
}

fn Poll.outranks(self, a: Text, b: Text) -> Bool { @strength(a, b) > @strength(b, a) }

fn Poll.winners(self) -> List<Text> {
  @options.filter(option => not @options.any(rival => @outranks(rival, option)))
}

fn in_words(names: [Text]) -> Text {
  var text = names[0]
  for i in 1..names.size {
    text += (if i == names.size - 1 { " and " } else { ", " }) + names[i]
  }

  text
}

fn indent(lines: [Text]) -> List<Text> { lines.map(line => "  {line}") }

fn columns(rows: [List<Text>]) -> List<Text> {
  alignments = List.filled_by(rows[0].size, i => if i == 0 { unicode.Align.left } else { :right })
  indent(unicode.format_table(rows, alignments).lines().map(line => Text(line)))
}

fn Poll.table(self) -> List<Text> {
  rows =
    @options.map(a => [a] + @options.map(b => if a == b { Text("-") } else { "{@support(a, b)}" }))
  columns([[Text("")] + @options] + rows)
}

fn Poll.victories(self, chain: [Text]) -> Text {
  links(chain).map(((a, b)) => "{a} beats {b} {@support(a, b)}-{@support(b, a)}").join(", ")
}

fn Poll.chain_line(self, from: Text, to: Text) -> Text {
  chain = @best_chain(from, to) else return "  no chain leads from {from} to {to}"
  "  strength {@strength_of(chain)}: {@victories(chain)}"
}

fn Poll.comparison(self, a: Text, b: Text) -> List<Text> {
  verdict = if @outranks(a, b) { "{a} outranks {b}:" } else { "{a} is level with {b}:" }
  [verdict, @chain_line(a, b), @chain_line(b, a)]
}

fn heading(vote: Vote) -> Text {
  "{vote.title} ({vote.ballots.size} ballot{if vote.ballots.size == 1 { "" } else { "s" }})"
}

pub fn tally_report(vote: Vote) -> List<Text> {
  poll = poll_of(vote, counts_unranked: true)
  winners = poll.winners()
  verdict = match winners {
    [winner] => "Winner: {winner}"
    else => "Result: a tie between {in_words(winners)}"
  }

  var lines: List<Text> = [heading(vote), verdict, "", "Ballots that put the row above the column:"]
  lines += poll.table()
  for option in vote.options.filter(option => option != winners[0]) {
    winner = winners.first_where(winner => poll.outranks(winner, option)) else winners[0]
    lines += [""] + poll.comparison(winner, option)
  }

  lines
}
