"""Picks the ballot that counts for each voter."""

from collections import namedtuple

from .lines import LineError

# A ranking is a list of tiers, best first. Each tier lists options that are ranked equal.
# The day is the one on which the ballot was sent, or None if it isn't dated.
Ballot = namedtuple("Ballot", "voter ranking day", defaults=[None])

# A voter's ballots from one day disagree. This is the first that differs from an earlier one.
_Clash = namedtuple("_Clash", "line voter day")


class BallotBox:
    """Keeps the last ballot that each voter sent, by their name's key, in any order of filing."""

    def __init__(self, options):
        self.replaced = 0
        self._all_equal = [set(options)]
        self._last_sent = {}  # A Ballot or a _Clash for each voter, from their last day so far

    def may_send(self, key, day):
        """A ballot without a date must be its voter's only one."""
        last = self._last_sent.get(key)
        return last is None or (day is not None and last.day is not None)

    def add(self, line, key, ballot):
        """Files a ballot, which `may_send` must allow.

        The caller asks that first, so as to refuse a second ballot before it reads the ranking.
        """
        last = self._last_sent.get(key)
        if last is None:
            self._last_sent[key] = ballot
            return

        assert self.may_send(key, ballot.day), "only dated ballots can replace one another"
        self.replaced += 1
        self._last_sent[key] = self._to_keep(last, line, ballot)

    def counted(self):
        """Returns each voter's last ballot, or raises LineError for the first that's in doubt."""
        kept = list(self._last_sent.values())
        clashes = [last for last in kept if isinstance(last, _Clash)]
        if clashes:
            line, voter, day = min(clashes)
            raise LineError(
                line, f"{voter!r} sent different ballots on {day}, and either could be the last"
            )
        return kept

    def _to_keep(self, last, line, ballot):
        """Returns what stands for a voter once another of their dated ballots is filed."""
        if ballot.day < last.day:
            return last
        if ballot.day > last.day:
            return ballot
        if isinstance(last, _Clash) or self._agree(ballot, last):
            return last
        return _Clash(line, ballot.voter, ballot.day)

    def _agree(self, ballot, other):
        """Whether they give the same counts in both tallies. A blank one has all options equal."""
        tiers, others = ([set(tier) for tier in each.ranking] for each in (ballot, other))
        return (tiers or self._all_equal) == (others or self._all_equal)
