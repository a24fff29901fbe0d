"""The council's old tally, which past results came from. It's history, so don't change it.

Its faults are kept on purpose. It ignores the options that a ballot leaves unranked, counts
victories whatever their size, and gives a shared lead to whichever option is listed first.
"""

from collections import namedtuple

# counts[a][b] is how many ballots put the option at position a above the one at position b.
Result = namedtuple("Result", "winner counts")


def tally(options, rankings):
    """Picks the option that wins the most head-to-head contests.

    Each ranking is a list of tiers, best first, and each tier lists options that are ranked equal.
    """
    position = {name: index for index, name in enumerate(options)}
    counts = [[0] * len(options) for _ in options]
    for ranking in rankings:
        above = []
        for tier in ranking:
            below = [position[name] for name in tier]
            for a in above:
                for b in below:
                    counts[a][b] += 1
            above += below

    def contests_won(name):
        a = position[name]
        return sum(counts[a][b] > counts[b][a] for b in range(len(options)))

    return Result(max(options, key=contests_won), counts)
