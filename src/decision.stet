// Works out what the council decided, under its rules.
import ./grid { Grid }
import ./head_to_head { beats, place }
import ./meeting { Meeting }
import ./schulze { Tally }

// Each list is part of the one before it, in listing order.
pub data Decision {
  passing: List<Text>,
  runoff: Tally,        // Among the passing proposals, as if they were the only options
  leaders: List<Text>,  // The runoff's winners
  chosen: List<Text>,   // None to keep discussing, one to adopt, or several in a tie that stands
}

// Returns none if there's no quorum.
pub fn decide(meeting: Meeting, counts: Grid) -> Decision? {
  if meeting.vote.ballots.size < meeting.rules.ballots_needed() { return none }

  positions = passing_positions(meeting, counts)
  passing = meeting.vote.names(positions)
  runoff = schulze.tally_counts(
    Grid.filled_by(positions.size, (a, b) => counts.at(positions[a], positions[b]))
  )
  leaders = runoff.winners.map(winner => passing[winner])
  Decision { passing, runoff, leaders, chosen: casting_vote(meeting, leaders) }
}

fn passing_positions(meeting: Meeting, counts: Grid) -> List<Size> {
  discuss = meeting.vote.discuss_position()
  var positions = List<Size>()
  for option, name in meeting.vote.options {
    if not beats(counts, option, discuss) { continue }
    (in_favor, against) = (counts.at(option, discuss), counts.at(discuss, option))
    if meeting.rules.needs.get(name) is some(needs) and not needs.is_met_by(in_favor, against) {
      continue
    }

    positions.push(option)
  }

  positions
}

// Keeps those that the chair's ballot ranks highest, or all if there's no such ballot.
fn casting_vote(meeting: Meeting, tied: [Text]) -> List<Text> {
  ballot =
    meeting.vote.ballots.first_where(ballot => ballot.voter == meeting.rules.chair) else return tied

  highest = tied.map(name => place(ballot, name)).min()
  tied.filter(name => place(ballot, name) == highest)
}
