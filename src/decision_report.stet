// Puts a decision into words: who voted, which proposals passed, and how one was picked.
import printf
import ./decision { Decision, is_decision_of }
import ./explain { listed }
import ./grid { Grid }
import ./meeting { Meeting, is_quorate }
import ./schulze
import ./vote { keep_discussing }

pub fn describe(meeting: Meeting) -> List<Text> {
  claim if is_quorate(meeting) {
    any decided: Decision {
      is_decision_of(meeting, decided) and result.has(verdict(decided.chosen))
    }
  } else {
    result.last() == "Decision: none, for lack of a quorum"
  }

  tally = schulze.tally(meeting.vote)
  opening = explain.announcement(meeting.vote, tally) + attendance(meeting)
  decided = decision.decide(meeting, tally.counts)
    else return opening + ["Decision: none, for lack of a quorum"]

  var lines = opening + contests(meeting, tally.counts, decided) + tie_break(meeting, decided)
  lines.push(verdict(decided.chosen))
  if decided.passing.size > 1 {
    lines += explain.comparisons(decided.passing, decided.runoff)
  }

  lines
}

fn attendance(meeting: Meeting) -> List<Text> {
  voted = "{meeting.vote.ballots.size} of {meeting.rules.members.size}"
  var lines: List<Text> = ["Voted: {voted}, quorum {meeting.rules.ballots_needed()}"]
  absent = meeting.absent()
  if not absent.is_empty() {
    lines.push("Absent: {printf.replace_control_chars(listed(absent))}")
  }

  lines
}

// How each proposal fared against keeping on discussing.
fn contests(meeting: Meeting, counts: Grid, decided: Decision) -> List<Text> {
  discuss = meeting.vote.position(keep_discussing)
  var lines = List<Text>()
  for option, name in meeting.vote.options {
    if option == discuss { continue }
    var facts: List<Text> = ["{counts.at(option, discuss)}-{counts.at(discuss, option)}"]
    if meeting.rules.needs.get(name) is some(needs) {
      facts.push("needs {needs.numerator}/{needs.denominator}")
    }

    facts.push(if decided.passing.has(name) { "passes" } else { "fails" })
    lines.push("{name} against {keep_discussing}: {facts.join(", ")}")
  }

  lines
}

fn tie_break(meeting: Meeting, decided: Decision) -> List<Text> {
  var lines = List<Text>()
  if decided.runoff_winners.size > 1 { lines.push("Tied: {listed(decided.runoff_winners)}") }
  if decided.chosen.size < decided.runoff_winners.size {
    chair = meeting.rules.chair else panic("only a chair narrows a tie")
    lines.push(
      "Casting vote: {printf.replace_control_chars(chair)} prefers {listed(decided.chosen)}"
    )
  }

  lines
}

fn verdict(chosen: [Text]) -> Text {
  claim if chosen.size == 0 { result == "Decision: keep discussing" }
  claim if chosen.size == 1 { result == "Decision: adopt {chosen[0]}" }
  claim if chosen.size > 1 { result.starts_with("Decision: none, a tie between ") }

  match chosen {
    [] => "Decision: keep discussing"
    [proposal] => "Decision: adopt {proposal}"
    else => "Decision: none, a tie between {listed(chosen)}"
  }
}
