// A vote, together with the rules that the council decides it under.
import ./vote { Vote }

pub data Fraction { numerator: Size, denominator: Size }
  where numerator <= denominator, denominator < 2 * numerator, denominator <= 1000

pub data Rules {
  members: List<Text>,
  quorum: Size?,
  chair: Text?,
  needs: Map<Text, Fraction>,  // For the proposals that need more than to beat "discuss"
} where not members.is_empty(), are_distinct(members), is_quorum_possible(quorum, members.size)

// Voters and the chair are spelt as in the list of members, so names can be compared exactly.
pub data Meeting { rules: Rules, vote: Vote } where is_by_members(vote, rules.members)

// This takes linear time, since a council can be of any size.
fn are_distinct(names: [Text]) -> Bool {
  claim result == names.all_distinct(name => name)

  Set.of(names).size == names.size
}

fn is_quorum_possible(quorum: Size?, members: Size) -> Bool {
  if quorum is some(least) { 1 <= least <= members } else { true }
}

// Each ballot is from a different member.
fn is_by_members(vote: Vote, members: [Text]) -> Bool {
  claim if result { vote.ballots.all_distinct(ballot => ballot.voter) }
  claim if result {
    every ballot in vote.ballots { members.has(ballot.voter) }
  }

  voters = vote.ballots.map(ballot => ballot.voter)
  are_distinct(voters) and Set.of(members).has_all(Set.of(voters))
}

pub fn Fraction.is_met_by(self, in_favor: Size, against: Size) -> Bool {
  in_favor * @denominator >= (in_favor + against) * @numerator
}

pub spec fn has_voted(vote: Vote, member: Text) -> Bool {
  vote.ballots.any(ballot => ballot.voter == member)
}

pub spec fn turnout(meeting: Meeting) -> Int {
  meeting.rules.members.count(member => has_voted(meeting.vote, member))
}

pub spec fn is_quorate(meeting: Meeting) -> Bool {
  if meeting.rules.quorum is some(least) {
    turnout(meeting) >= least
  } else {
    2 * turnout(meeting) > meeting.rules.members.size
  }
}

pub fn Meeting.has_quorum(self) -> Bool {
  claim result == is_quorate(self)

  proof each_ballot_is_one_member(self)
  @vote.ballots.size >= @rules.ballots_needed()
}

proof fn each_ballot_is_one_member(meeting: Meeting) {
  claim turnout(meeting) == meeting.vote.ballots.size

  present = meeting.rules.members.filter(member => has_voted(meeting.vote, member))
  pigeonhole(meeting.vote.ballots, ballot => ballot.voter, present)
  pigeonhole(present, member => member, meeting.vote.ballots.map(ballot => ballot.voter))
}

pub fn Rules.ballots_needed(self) -> Size { @quorum else (@members.size / 2 + 1) }

pub fn Meeting.absent(self) -> List<Text> {
  voters = Set.of(@vote.ballots.map(ballot => ballot.voter))
  @rules.members.filter(member => not voters.has(member))
}
