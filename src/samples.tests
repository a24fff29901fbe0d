// Votes for the other tests to share.
import random
import time
import ./grid { Grid }
import ./legacy { Legacy }
import ./meeting { Fraction, Meeting, Rules }
import ./vote { Ballot, Vote }

// Makes a vote from groups of equal ballots, such as `(3, "a > b = c")`.
pub fn vote_of(options: Str, groups: [(Int, Str)]) -> Vote {
  var ballots = List<Ballot>()
  for (copies, text) in groups {
    ranking = text.split('>').map(tier => tier.split('=').map(name => Text(name.trim())))
    for _ in 0..copies {
      ballots.push(Ballot { voter: "v{ballots.size + 1}", ranking })
    }
  }

  Vote { title: "Test", options: options.words().map(name => Text(name)), ballots }
}

// Writes a vote as it would be in a file.
pub fn saved_text(vote: Vote) -> Text {
  var text = "vote: {vote.title}\noptions: {vote.options.join(", ")}\n"
  for ballot in vote.ballots { text.add("{ballot_text(ballot)}\n") }
  text
}

fn ballot_text(ballot: Ballot) -> Text {
  "{ballot.voter}: {ballot.ranking.map(tier => tier.join(" = ")).join(" > ")}"
}

// Writes a vote as if most of its voters had sent up to three other ballots first, in capitals.
// Those often share a day, and the lines are shuffled. Also returns the vote that should be read.
pub fn with_earlier_ballots(vote: Vote, seed: Int) -> (Text, Vote) {
  var rng = random.new(seed), lines = List<Text>()
  for ballot in vote.ballots {
    if rng.chance(0.2) {
      lines.push("{ballot_text(ballot)}\n")
      continue
    }

    last_day = 20_817 + rng.below(5)  // Around New Year 2027
    lines.push(dated_line(ballot, last_day))
    for _ in 0..rng.below(4) {
      ranked = rng.sample(vote.options, rng.below(vote.options.size + 1))
      earlier = Ballot { voter: ballot.voter.upper_ascii(), ranking: ranked.map(name => [name]) }
      lines.push(dated_line(earlier, last_day - 1 - rng.below(3)))
    }
  }

  rng.shuffle(edit lines)
  text = saved_text(Vote { ..vote, ballots: [] }) + lines.join("")
  (text, Vote { ..vote, replaced: lines.size - vote.ballots.size })
}

fn dated_line(ballot: Ballot, day: Int) -> Text {
  "{ballot_text(ballot)} (sent {time.Date.from_day_number(day)})\n"
}

// Puts a vote before the members v1, v2 and so on, with these other lines of a rules file.
pub fn meeting_for(vote: Vote, members: Size, rules: Str) -> Meeting {
  roll = List.filled_by(members, i => "member: v{i + 1}\n").join("")
  Legacy.parse_meeting(roll + rules, saved_text(vote)) catch _ { panic("a sample has no mistakes") }
}

// A generated ballot gives each of five options a mark, where lower is better, or leaves it out.
pub type Mark = u8 where it <= 4
pub type Marks = [Mark?; 5]
pub type Sheets = List<Marks> where it.size <= 12

pub const five_options: List<Text> = ["a", "b", "discuss", "c", "d"]

pub fn vote_from(sheets: [Marks]) -> Vote {
  var ballots = List<Ballot>()
  for i, marks in sheets {
    var ranking = List.filled(5, List<Text>())
    for option, mark in marks {
      if mark is some(tier) { ranking[tier].push(five_options[option]) }
    }

    ballots.push(Ballot { voter: "v{i + 1}", ranking: ranking.filter(tier => not tier.is_empty()) })
  }

  Vote { title: "Test", options: five_options, ballots }
}

// Small votes of every shape, with 1 to 6 options and up to 9 ballots. Unlike generated sheets,
// many of these have circles, and several causes at once.
pub fn assorted_votes(seed: Int, count: Size) -> List<Vote> {
  List.filled_by(count, number => {
    var rng = random.stream(seed, number)
    var options = List.filled_by(Size(number % 6), i => "p{i + 1}") + [Text("discuss")]
    rng.shuffle(edit options)

    var ballots = List<Ballot>()
    for voter in 0..rng.below(10) {
      ranked = if rng.chance(0.5) { options.size } else { Size(rng.below(options.size + 1)) }
      var ranking = List<List<Text>>()
      for name in rng.sample(options, ranked) {
        if ranking.is_empty() or rng.chance(0.85) { ranking.push([]) }
        ranking[ranking.size - 1].push(name)
      }

      ballots.push(Ballot { voter: "v{voter + 1}", ranking })
    }

    Vote { title: "Vote {number + 1}", options, ballots }
  })
}

// The assorted votes, each under rules of its own. Up to three members are absent.
pub fn assorted_meetings(seed: Int, count: Size) -> List<Meeting> {
  var rng = random.new(seed), meetings = List<Meeting>()
  for vote in assorted_votes(seed, count) {
    var members = List.filled_by(max(vote.ballots.size + rng.below(4), 1), i => "v{i + 1}")
    rng.shuffle(edit members)
    quorum = if rng.chance(0.5) { Size.of(1 + rng.below(members.size)) } else { none }
    chair: Text? = if rng.chance(0.8) { members[rng.below(members.size)] } else { none }

    var needs = Map<Text, Fraction>()
    for name in vote.options {
      if name == "discuss" or rng.chance(0.7) { continue }
      numerator = 1 + rng.below(6)
      needs[name] = Fraction { numerator, denominator: numerator + rng.below(numerator) }
    }

    meetings.push(Meeting { rules: Rules { members, quorum, chair, needs }, vote })
  }

  meetings
}

// Writes rules as they could be in a file.
pub fn rules_text(rules: Rules) -> Text {
  var text = ""
  if rules.chair is some(chair) { text.add("chair: {chair.upper_ascii()}\n") }
  for name, needs in rules.needs {
    text.add("needs: {name} {needs.numerator}/{needs.denominator}\n")
  }

  for member in rules.members { text.add("member: {member}\n") }
  if rules.quorum is some(quorum) { text.add("quorum: {quorum}\n") }
  text
}

// The well-known example with 45 voters, with "discuss" in place of e.
pub fn textbook_vote() -> Vote {
  vote_of("a b c d discuss", [
    (5, "a > c > b > discuss > d"),
    (5, "a > d > discuss > c > b"),
    (8, "b > discuss > d > a > c"),
    (3, "c > a > b > discuss > d"),
    (7, "c > a > discuss > b > d"),
    (2, "c > b > a > d > discuss"),
    (7, "d > c > discuss > b > a"),
    (8, "discuss > b > a > d > c"),
  ])
}

// Generated counts have circles far more often than generated ballots do.
pub type Cells = [[Mark; 5]; 5]

pub fn counts_from(cells: Cells) -> Grid {
  Grid.filled_by(5, (a, b) => if a == b { 0 } else { Size(cells[a][b]) })
}

// The same circle under both ways of counting, but with a different victory as its weakest.
pub fn reweighted_circle_vote() -> Vote {
  vote_of("a b discuss", [
    (3, "a > b > discuss"),
    (2, "b > discuss > a"),
    (4, "discuss > a > b"),
    (2, "b"),
    (2, "a = discuss"),
  ])
}

// Each of these votes has a winner that changes for one cause alone.

pub fn unranked_vote() -> Vote { vote_of("a b discuss", [(3, "a"), (2, "b > a > discuss")]) }

pub fn circular_vote() -> Vote {
  vote_of("a b c d discuss", [
    (3, "a > b > discuss > d > c"),
    (2, "d > c > b > a > discuss"),
    (2, "discuss > c > d > a > b"),
  ])
}

pub fn evenly_split_vote() -> Vote {
  vote_of("a b discuss", [(1, "a > b > discuss"), (1, "b > a > discuss")])
}

pub fn drawn_vote() -> Vote {
  vote_of("a b c discuss", [
    (2, "a > b > c > discuss"),
    (1, "c > discuss > a > b"),
    (1, "b > c > discuss > a"),
  ])
}
