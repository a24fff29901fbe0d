"""Picks the ballot that counts for each voter."""

from .lines import LineError


class BallotBox:
    """Keeps the last ballot that each voter sent, by their name's key, in any order of filing."""

    def __init__(self, options):
        self.replaced = 0
        self._all_equal = [set(options)]
        self._ballots = {}
        self._last_days = {}  # For those whose ballots are dated
        self._clashes = {}  # For those whose last day has ballots that disagree: the line and voter

    def may_send(self, key, day):
        """A ballot without a date must be its voter's only one."""
        return key not in self._ballots or (day is not None and key in self._last_days)

    def add(self, line, key, day, ballot):
        if key in self._ballots:
            self.replaced += 1
            if day == self._last_days[key] and not self._agree(ballot, self._ballots[key]):
                self._clashes.setdefault(key, (line, ballot.voter))
            if day <= self._last_days[key]:
                return
            self._clashes.pop(key, None)

        self._ballots[key] = ballot
        if day is not None:
            self._last_days[key] = day

    def counted(self):
        """Returns each voter's last ballot, or raises LineError if one is in doubt."""
        if self._clashes:
            key = min(self._clashes, key=self._clashes.get)
            (line, voter), day = self._clashes[key], self._last_days[key]
            raise LineError(
                line, f"{voter!r} sent different ballots on {day}, and either could be the last"
            )
        return list(self._ballots.values())

    def _agree(self, ballot, other):
        """Whether they give the same counts in both tallies. A blank one has all options equal."""
        tiers, others = ([set(tier) for tier in each.ranking] for each in (ballot, other))
        return (tiers or self._all_equal) == (others or self._all_equal)
