#!/usr/bin/env python3
"""Runs the built program, $PROGRAM, on votes far larger than any council's."""

import os
import random
import subprocess
from datetime import date
from pathlib import Path

rng = random.Random(1)


def council(*arguments):
    command = [os.environ["PROGRAM"], *arguments]
    return subprocess.run(command, check=True, capture_output=True, text=True).stdout.splitlines()


def save(options, rankings):
    ballots = "".join(f"v{i}: {' > '.join(ranking)}\n" for i, ranking in enumerate(rankings))
    Path("large.vote").write_text(f"vote: Large\noptions: {', '.join(options)}\n{ballots}")


def one_long_circle():
    """Every rotation of 300 options is a tie, until one more ballot favors o0 over all of them."""
    options = [f"o{i}" for i in range(300)]
    rankings = [options[i:] + options[:i] for i in range(300)]
    save(options, rankings)
    tie = f"a tie between {', '.join(options[:-1])} and o299"
    assert council("recount", "large.vote")[1] == f"  Changed: from o0 to {tie}"

    rankings.append(options)
    rng.shuffle(rankings)
    save(rng.sample(options, 300), rankings)
    assert council("tally", "large.vote")[1] == "Winner: o0"


def many_ballots():
    """One ballot in 100,001 decides the vote, and the old tally ignores it."""
    save(["a", "b"], [["a", "b"], ["b", "a"]] * 50_000 + [["b"]])
    report = council("recount", "large.vote")
    assert report[1] == "  Changed: from a to b"
    assert "    strength 50001: b beats a 50001-50000" in report


def decide(members, rules):
    Path("large.rules").write_text("".join(f"member: v{i}\n" for i in range(members)) + rules)
    return council("decide", "large.rules", "large.vote")


def many_members():
    """One ballot in 100,000 makes the quorum, and one decides whether a fraction is met."""
    for against, verdict in [(100, "adopt a"), (101, "keep discussing")]:
        save(["a", "discuss"], [["a"]] * (100_000 - against) + [["discuss"]] * against)
        report = decide(199_999, "needs: a 999/1000")
        assert report[2] == "Voted: 100000 of 199999, quorum 100000"
        assert report[-1] == f"Decision: {verdict}"
    assert decide(200_000, "")[-1] == "Decision: none, for lack of a quorum"


def many_tied_proposals():
    """Every rotation of 300 proposals is a tie, which the chair breaks."""
    options = [f"o{i}" for i in range(300)]
    save([*options, "discuss"], [options[i:] + options[:i] for i in range(300)])
    report = decide(300, "chair: v123\n" + "".join(f"needs: {name} 1/1\n" for name in options))
    assert report[303:306] == [
        f"Tied: {', '.join(options[:-1])} and o299",
        "Casting vote: v123 prefers o123",
        "Decision: adopt o123",
    ]


def many_replaced_ballots():
    """One voter's last ballot of 100,000 decides the vote, since 2,000 others end up level."""
    sent = [("v0", "a" if day < 100_000 else "b", day) for day in range(1, 100_001)]
    for i in range(1, 2001):
        sent += [(f"v{i}", "a", 1), (f"v{i}", "a > b" if i % 2 else "b > a", 2)]
    rng.shuffle(sent)
    ballots = "".join(f"{who}: {text} (sent {date.fromordinal(day)})\n" for who, text, day in sent)
    Path("large.vote").write_text(f"vote: Large\noptions: a, b, discuss\n{ballots}")

    heading = "Large (2,001 ballots, and 101,999 replaced)"
    assert council("tally", "large.vote")[:2] == [heading, "Winner: b"]
    assert council("recount", "large.vote")[0] == f"large.vote: {heading}"
    assert "Decision: adopt b" in decide(4001, "")
    assert decide(4002, "")[-1] == "Decision: none, for lack of a quorum"


def many_votes():
    """Some of the changes have each cause, and every one of them is explained."""
    report = council("simulate", "--votes", "10000")
    changes = [i for i, line in enumerate(report) if line.startswith("  Changed: ")]
    assert report[-6].startswith(f"Recounted 10,000 votes: {len(changes):,} changed")
    assert all(report[i + 1].startswith("  Depended on ") for i in changes)
    assert all(row.split()[-2] != "0" for row in report[-4:])


one_long_circle()
many_ballots()
many_members()
many_tied_proposals()
many_replaced_ballots()
many_votes()
