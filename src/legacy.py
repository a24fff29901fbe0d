"""The Python side of legacy.stet, which only converts to and from the old module's types."""

import council_vote
from stet import Ballot, Grid, Mistake, OldResult, Vote


def parse(text: str) -> Vote:
    try:
        vote = council_vote.parse(text)
    except council_vote.BallotError as error:
        raise Mistake(error.line, error.message) from error
    return Vote(vote.title, vote.options, [Ballot(*ballot) for ballot in vote.ballots])


def tally(vote: Vote) -> OldResult:
    result = council_vote.tally(vote.options, [ballot.ranking for ballot in vote.ballots])
    return OldResult(vote.options.index(result.winner), Grid(result.counts))
