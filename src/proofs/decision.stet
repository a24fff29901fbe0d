part of decision

// The chair has just one ballot.
proof fn chair_goes_by_places(meeting: Meeting, ballot: Ballot, tied: List<Text>) {
  require meeting.vote.ballots.has(ballot), meeting.rules.chair == ballot.voter
  claim every a in tied {
    every b in tied {
      chair_prefers(meeting, a, b) == (place(ballot, a) < place(ballot, b))
    }
  }

  prove every other in meeting.vote.ballots {
    if meeting.rules.chair == other.voter { identical(other, ballot) }
  }
}

proof fn chair_has_a_favorite(meeting: Meeting, tied: List<Text>) {
  claim chairs_favorites(meeting, tied).is_empty() == tied.is_empty()

  ballot =
    meeting.vote.ballots.first_where(ballot => ballot.voter == meeting.rules.chair) else return
  chair_goes_by_places(meeting, ballot, tied)
  if tied.min_by(name => place(ballot, name)) is some(best) {
    prove chairs_favorites(meeting, tied).has(best)
  }
}
