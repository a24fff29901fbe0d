// Puts a tally into words: its winners, its head-to-head counts and its chains.
import printf
import unicode
import ./chains
import ./grid { Grid }
import ./schulze { Tally, is_tie, outranks }
import ./vote { Vote }

// The winners, the counts, and how each other option compares with a winner.
pub fn tally_report(vote: Vote, tally: Tally) -> List<Text> {
  proved require schulze.is_tally_of(vote, tally)

  // A tie is announced as a tie, and nobody is called the winner unless they won alone.
  claim result.size > 1
    and if is_tie(tally.counts) {
      result[1] == "Result: a tie between {listed(vote.names(tally.winners))}"
    } else {
      result[1] == "Winner: {vote.options[tally.winners[0]]}"
    }

  announcement(vote, tally)
    + ["", "Ballots that put the row above the column:"]
    + indented(table(vote, tally.counts))
    + comparisons(vote.options, tally)
}

// The heading, and the line that names the winner or the tie.
pub fn announcement(vote: Vote, tally: Tally) -> List<Text> {
  proved require schulze.is_tally_of(vote, tally)

  proof schulze.ties_have_several_winners(tally)
  label = if tally.winners.size == 1 { "Winner" } else { "Result" }
  [heading(vote), "{label}: {outcome(vote, tally.winners)}"]
}

// A paragraph for each option but the first winner, with a blank line before it.
pub fn comparisons(options: [Text], tally: Tally) -> List<Text> {
  proved require schulze.is_right(tally)

  var lines = List<Text>()
  first_winner = tally.winners[0]
  for option in 0..options.size {
    if option == first_winner { continue }
    stronger = tally.winners.first_where(winner => outranks(tally.strengths, winner, option))
    lines += [""] + comparison(options, tally, stronger else first_winner, option)
  }

  lines
}

pub fn heading(vote: Vote) -> Text {
  var ballots = vote.ballots.size.with_noun("ballot", "ballots")
  if vote.replaced > 0 { ballots.add(", and {vote.replaced.with_commas()} replaced") }
  "{printf.replace_control_chars(vote.title)} ({ballots})"
}

// Names one winner, or else a tie.
pub fn outcome(vote: Vote, winners: [Size]) -> Text {
  if winners.size == 1 {
    listed(vote.names(winners))
  } else {
    "a tie between {listed(vote.names(winners))}"
  }
}

// Joins words as in "a, b and c".
pub fn listed(words: [Text]) -> Text {
  require not words.is_empty()

  last = words.size - 1
  if last == 0 { words[0] } else { "{words[..last].join(", ")} and {words[last]}" }
}

pub fn table(vote: Vote, counts: Grid) -> List<Text> {
  var rows: List<List<Text>> = [[""] + vote.options]
  for a, name in vote.options {
    cells = List.filled_by(counts.size(), b => if a == b { Text("-") } else { "{counts.at(a, b)}" })
    rows.push([name] + cells)
  }

  alignments = [unicode.Align.left] + List.filled(counts.size(), unicode.Align.right)
  unicode.format_table(rows, alignments).lines().map(line => Text(line))
}

// Shows the strongest chain from a winner to another option, and the strongest one back.
pub fn comparison(options: [Text], tally: Tally, winner: Size, other: Size) -> List<Text> {
  proved require schulze.is_right(tally)
  require not outranks(tally.strengths, other, winner)

  verb = if outranks(tally.strengths, winner, other) { "outranks" } else { "is level with" }
  ["{options[winner]} {verb} {options[other]}:"] + indented([
    chain_line(options, tally, winner, other),
    chain_line(options, tally, other, winner),
  ])
}

fn chain_line(options: [Text], tally: Tally, from: Size, to: Size) -> Text {
  proved require schulze.is_right(tally)

  chain = chains.strongest(tally.counts, tally.strengths, from, to)
    else return "no chain leads from {options[from]} to {options[to]}"

  "strength {tally.strengths.at(from, to)}: {victories(options, tally.counts, chain)}"
}

// Spells out a chain, as in "a beats b 5-2, b beats c 4-3".
pub fn victories(options: [Text], counts: Grid, chain: [Int]) -> Text {
  var links = List<Text>()
  for i in 1..chain.size {
    (a, b) = (chain[i - 1], chain[i])
    links.push("{options[a]} beats {options[b]} {counts.at(a, b)}-{counts.at(b, a)}")
  }

  links.join(", ")
}

pub fn indented(lines: [Text]) -> List<Text> { lines.map(line => "  {line}") }
