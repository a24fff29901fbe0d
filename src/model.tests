// A slow, plain version of the reports, worked out from the ballots alone. It shares no code with
// the program or the old module, so that a slip in either shows up as a difference.
import unicode
import ./meeting { Meeting }
import ./samples { saved_text }
import ./vote { Ballot, Vote }

// A vote, with the head-to-head counts from one way of treating unranked options.
data Poll { options: List<Text>, counts: Map<(Text, Text), Int> }

fn tier_of(ballot: Ballot, option: Text) -> Int? {
  ballot.ranking.find_where(tier => tier.has(option))
}

fn poll_of(vote: Vote, counts_unranked: Bool) -> Poll {
  var counts = Map<(Text, Text), Int>()
  for a in vote.options {
    for b in vote.options {
      counts[(a, b)] = vote.ballots.count(ballot => match (tier_of(ballot, a), tier_of(ballot, b)) {
        (some(tier_of_a), some(tier_of_b)) => tier_of_a < tier_of_b
        (some(_), none) => counts_unranked
        (none, _) => false
      })
    }
  }

  Poll { options: vote.options, counts }
}

fn Poll.support(self, a: Text, b: Text) -> Int { @counts.get((a, b)) else panic("they're options") }

fn Poll.beats(self, a: Text, b: Text) -> Bool { @support(a, b) > @support(b, a) }

// Every way to continue a chain of victories to `to`, without passing an option twice.
fn Poll.chains(self, start: List<Text>, to: Text) -> List<List<Text>> {
  last = start[start.size - 1]
  if last == to { return [start] }
  @options
    .filter(next => @beats(last, next) and not start.has(next))
    .flat_map(next => @chains(start + [next], to))
}

fn links(chain: [Text]) -> List<(Text, Text)> {
  List.filled_by(chain.size - 1, i => (chain[i], chain[i + 1]))
}

fn Poll.strength_of(self, chain: [Text]) -> Int {
  links(chain).map(((a, b)) => @support(a, b)).min() else 0
}

// Of the strongest chains, a report shows the shortest, and then the first in listing order.
fn Poll.best_chain(self, from: Text, to: Text) -> List<Text>? {
  @chains([from], to).sorted_by(chain => (-@strength_of(chain), chain.size)).first()
}

fn Poll.strength(self, from: Text, to: Text) -> Int {
  @strength_of(@best_chain(from, to) else return 0)
}

fn Poll.outranks(self, a: Text, b: Text) -> Bool { @strength(a, b) > @strength(b, a) }

fn Poll.winners(self) -> List<Text> {
  @options.filter(option => not @options.any(rival => @outranks(rival, option)))
}

fn in_words(names: [Text]) -> Text {
  var text = names[0]
  for i in 1..names.size {
    text += (if i == names.size - 1 { " and " } else { ", " }) + names[i]
  }

  text
}

fn indent(lines: [Text]) -> List<Text> { lines.map(line => "  {line}") }

fn columns(rows: [List<Text>]) -> List<Text> {
  alignments = List.filled_by(rows[0].size, i => if i == 0 { unicode.Align.left } else { :right })
  indent(unicode.format_table(rows, alignments).lines().map(line => Text(line)))
}

fn Poll.table(self) -> List<Text> {
  rows =
    @options.map(a => [a] + @options.map(b => if a == b { Text("-") } else { "{@support(a, b)}" }))
  columns([[Text("")] + @options] + rows)
}

fn Poll.victories(self, chain: [Text]) -> Text {
  links(chain).map(((a, b)) => "{a} beats {b} {@support(a, b)}-{@support(b, a)}").join(", ")
}

fn Poll.chain_line(self, from: Text, to: Text) -> Text {
  chain = @best_chain(from, to) else return "  no chain leads from {from} to {to}"
  "  strength {@strength_of(chain)}: {@victories(chain)}"
}

fn Poll.comparison(self, a: Text, b: Text) -> List<Text> {
  verdict = if @outranks(a, b) { "{a} outranks {b}:" } else { "{a} is level with {b}:" }
  [verdict, @chain_line(a, b), @chain_line(b, a)]
}

fn heading(vote: Vote) -> Text {
  ballots = "{vote.ballots.size} ballot{if vote.ballots.size == 1 { "" } else { "s" }}"
  if vote.replaced == 0 { return "{vote.title} ({ballots})" }
  "{vote.title} ({ballots}, and {vote.replaced} replaced)"
}

pub fn tally_report(vote: Vote) -> List<Text> {
  poll = poll_of(vote, counts_unranked: true)
  winners = poll.winners()
  verdict = match winners {
    [winner] => "Winner: {winner}"
    else => "Result: a tie between {in_words(winners)}"
  }

  var lines: List<Text> = [heading(vote), verdict, "", "Ballots that put the row above the column:"]
  lines + poll.table() + poll.paragraphs()
}

fn Poll.paragraphs(self) -> List<Text> {
  winners = @winners()
  var lines = List<Text>()
  for option in @options.filter(option => option != winners[0]) {
    winner = winners.first_where(winner => @outranks(winner, option)) else winners[0]
    lines += [""] + @comparison(winner, option)
  }

  lines
}

pub fn decision_report(meeting: Meeting) -> List<Text> {
  (rules, vote) = (meeting.rules, meeting.vote)
  var above_half = 0
  while 2 * above_half <= rules.members.size { above_half += 1 }
  quorum = rules.quorum else above_half
  absent = rules.members.filter(member => vote.ballots.all(ballot => ballot.voter != member))
  present = rules.members.size - absent.size

  var lines = copy tally_report(vote)[..2]
  lines.push("Voted: {present} of {rules.members.size}, quorum {quorum}")
  if not absent.is_empty() { lines.push("Absent: {in_words(absent)}") }
  if present < quorum { return lines + ["Decision: none, for lack of a quorum"] }

  poll = poll_of(vote, counts_unranked: true)
  var passing = List<Text>()
  for name in vote.options.filter(name => name != "discuss") {
    (yes, no) = (poll.support(name, "discuss"), poll.support("discuss", name))
    var line = "{name} against discuss: {yes}-{no}", passes = yes > no
    if rules.needs.get(name) is some(needs) {
      line += ", needs {needs.numerator}/{needs.denominator}"
      if yes < ((yes + no) * needs.numerator).ceil_div(needs.denominator) { passes = false }
    }

    lines.push(line + if passes { ", passes" } else { ", fails" })
    if passes { passing.push(name) }
  }

  if passing.is_empty() { return lines + ["Decision: keep discussing"] }
  runoff = Poll { ..poll, options: passing }
  var left = runoff.winners()
  if left.size > 1 { lines.push("Tied: {in_words(left)}") }
  for ballot in vote.ballots.filter(ballot => rules.chair == ballot.voter) {
    tiers = ballot.ranking.map(tier => left.filter(name => tier.has(name)))
    if tiers.first_where(tier => not tier.is_empty()) is some(best) and best != left {
      lines.push("Casting vote: {ballot.voter} prefers {in_words(best)}")
      left = best
    }
  }

  verdict = if left.size == 1 { "adopt {left[0]}" } else { "none, a tie between {in_words(left)}" }
  lines + ["Decision: {verdict}"] + runoff.paragraphs()
}

fn Poll.contests_won(self, option: Text) -> Int { @options.count(rival => @beats(option, rival)) }

fn Poll.leaders(self) -> List<Text> {
  most = @options.map(option => @contests_won(option)).max()
  @options.filter(option => @contests_won(option) == most)
}

fn result_in_words(names: [Text]) -> Text {
  if names.size == 1 { names[0] } else { "a tie between {in_words(names)}" }
}

// Each cause that the table in README.md gives for the vote, with its sentence.
fn causes(ignored: Poll, counted: Poll) -> List<(Text, Text)> {
  var found = List<(Text, Text)>()
  (old_leaders, winners) = (ignored.leaders(), counted.winners())
  comparisons = [
    ("the old tally", old_leaders, counted.leaders()),
    ("the Schulze result", ignored.winners(), winners),
  ]
  if comparisons.first_where(((_, before, after)) => before != after)
      is some((method, before, after)) {
    change = "from {result_in_words(before)} to {result_in_words(after)}"
    found.push(("unranked options", "counting them last turns {method} {change}"))
  }

  // Winners that the old method passes over are explained first.
  leaders = counted.leaders()
  to_explain = winners.sorted_by(winner => leaders.has(winner))
  contests = to_explain.flat_map(winner => counted.options.map(rival => (winner, rival)))
  lost = contests.first_where(((winner, rival)) => counted.beats(rival, winner))
  if lost is some((winner, rival)) {
    chain = counted.best_chain(winner, rival) else panic("a winner makes up for each defeat")
    found.push(("circular preferences", counted.victories(chain + [winner])))
  }

  if old_leaders.size > 1 {
    shared = "{in_words(old_leaders)} shared the old tally's lead"
    found.push(("listing order", "{shared}, and {old_leaders[0]} was listed first"))
  }

  held_back = to_explain
    .filter(winner => not counted.options.any(rival => counted.beats(rival, winner)))
    .filter(winner => not leaders.has(winner) or not leaders.all(leader => winners.has(leader)))
  if held_back.first() is some(winner) {
    rival = counted.options.first_where(
      rival => rival != winner and not counted.beats(winner, rival)
    ) else panic("the methods agree on an option that beats every other")
    draw = "draws {counted.support(winner, rival)}-{counted.support(rival, winner)} with {rival}"
    found.push(
      (
        "drawn contests",
        "{winner} is unbeaten, but {draw}, and the old tally scores a draw like a defeat",
      )
    )
  }

  found
}

fn Poll.counts_block(self, qualifier: Str) -> List<Text> {
  won = @options.map(option => "{option} {@contests_won(option)}").join(", ")
  ["Ballots that put the row above the column, {qualifier}:"] + @table() + ["  contests won: {won}"]
}

pub fn recount_report(vote: Vote) -> List<Text> {
  (ignored, counted) = (poll_of(vote, counts_unranked: false), poll_of(vote, counts_unranked: true))
  (old_winner, winners) = (ignored.leaders()[0], counted.winners())
  reasons = causes(ignored, counted).map(((cause, reason)) => "Depended on {cause}: {reason}.")
  if winners == [old_winner] { return ["Unchanged: {old_winner}"] + reasons }

  tables = if ignored == counted {
    counted.counts_block("in both tallies")
  } else {
    ignored.counts_block("with unranked options ignored")
      + counted.counts_block("with unranked options last")
  }

  chains = winners
    .filter(winner => winner != old_winner)
    .flat_map(winner => counted.comparison(winner, old_winner))
  ["Changed: from {old_winner} to {result_in_words(winners)}"] + reasons + tables + chains
}

fn summary(votes: [Vote]) -> List<Text> {
  reports = votes.map(vote => recount_report(vote))
  changed = reports.filter(report => report[0].starts_with("Changed"))
  unchanged = reports.filter(report => report[0].starts_with("Unchanged"))
  ties = votes.count(vote => poll_of(vote, counts_unranked: true).winners().size > 1)

  var rows: List<List<Text>> = [["depended on", "changed", "unchanged"]]
  for cause in ["unranked options", "circular preferences", "listing order", "drawn contests"] {
    totals = [changed, unchanged].map(
      group => group.count(report => report.any(line => line.starts_with("Depended on {cause}:")))
    )
    rows.push([cause, "{totals[0]}", "{totals[1]}"])
  }

  ["Recounted {votes.size} votes: {changed.size} changed, {ties} tied."] + columns(rows)
}

pub fn printed(lines: [Text]) -> Text { lines.map(line => "{line}\n").join("") }

// What `recount` prints for 2 to 999 votes, each in a file that has its position as its name.
pub fn recount_output(votes: [Vote]) -> Text {
  var lines = List<Text>()
  for i, vote in votes {
    lines += ["{i}: {heading(vote)}"] + indent(recount_report(vote)) + [""]
  }

  printed(lines + summary(votes))
}

// What `simulate` prints for 2 to 999 votes.
pub fn simulate_output(votes: [Vote]) -> Text {
  var lines = List<Text>()
  for vote in votes {
    report = recount_report(vote)
    if report[0].starts_with("Changed") { lines += [saved_text(vote)] + indent(report) + [""] }
  }

  printed(lines + summary(votes))
}
