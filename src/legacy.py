"""The Python side of legacy.stet, which calls reading/ and legacy/ and converts their types."""

from contextlib import contextmanager

import council_vote
from reading import rules_file, vote_file
from reading.lines import LineError
from stet import Ballot, Fraction, Grid, Meeting, MeetingMistake, Mistake, OldResult, Rules, Vote


def parse(text: str) -> Vote:
    try:
        vote = vote_file.parse(text)
    except LineError as error:
        raise Mistake(error.line, error.message) from error
    return _converted(vote)


def parse_meeting(rules_text: str, vote_text: str) -> Meeting:
    with _failing_as(MeetingMistake.in_rules):
        rules = rules_file.parse(rules_text)
    with _failing_as(MeetingMistake.in_vote):
        vote = vote_file.parse_to_decide(vote_text, rules.members)
    with _failing_as(MeetingMistake.in_rules):
        rules_file.check_needs(rules, vote.options)

    needs = {name: Fraction(need.numerator, need.denominator) for name, need in rules.needs.items()}
    return Meeting(Rules(rules.members, rules.quorum, rules.chair, needs), _converted(vote))


def tally(vote: Vote) -> OldResult:
    result = council_vote.tally(vote.options, [ballot.ranking for ballot in vote.ballots])
    return OldResult(vote.options.index(result.winner), Grid(result.counts))


def _converted(vote):
    ballots = [Ballot(ballot.voter, ballot.ranking) for ballot in vote.ballots]
    return Vote(vote.title, vote.options, ballots, vote.replaced)


@contextmanager
def _failing_as(case):
    try:
        yield
    except LineError as error:
        raise case(Mistake(error.line, error.message)) from error
