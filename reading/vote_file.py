"""Reads a saved vote, which looks like this:

    vote: Which build system?
    options: meson, cmake, bazel, discuss
    ann: meson > cmake = bazel > discuss
    bo: discuss (sent 2027-01-04)
    bo: cmake (sent 2027-01-06)
"""

import re
from collections import namedtuple
from datetime import date

from .ballot_box import BallotBox
from .lines import LineError, last_line_of, read_entries
from .names import BRAILLE_BLANK, HEADINGS, check_voters_name, name_key

KEEP_DISCUSSING = "discuss"

# `ballots` has the one that counts for each voter, and `replaced` is how many others there were.
Vote = namedtuple("Vote", "title options ballots replaced", defaults=[0])

# A ranking is a list of tiers, best first. Each tier lists options that are ranked equal.
Ballot = namedtuple("Ballot", "voter ranking")


def parse(text, members=None):
    """Returns the Vote in the text, or raises LineError for its first mistake.

    A vote that's to be decided comes with a list of members. Then it has to list "discuss", only
    they may vote, and each voter is spelt as in that list.
    Ballots that disagree on a voter's last day are reported last, since a later one may follow.
    """
    spellings = {name_key(member): member for member in members or []}
    entries, last_line = read_entries(text), last_line_of(text)
    _, title = _heading(entries, "vote", "TITLE", last_line)
    line, listed = _heading(entries, "options", "NAME, NAME", last_line)
    options = _parse_options(line, listed)
    if KEEP_DISCUSSING not in options:
        if members is not None:
            # Voters may have ranked another name for it, and left an added one below everything.
            raise LineError(
                line, "list 'discuss' as an option, since a proposal must beat it to be adopted"
            )
        options.append(KEEP_DISCUSSING)

    box, known = BallotBox(options), set(options)
    for line, voter, value in entries:
        key = name_key(voter)
        if key in HEADINGS:
            raise LineError(line, f'a file has only one "{key}:" line')
        check_voters_name(line, voter, key)
        ranking, day = _split_day(line, value)
        if not box.may_send(key, day):
            raise LineError(line, f"{voter!r} has already voted")
        if members is not None and key not in spellings:
            raise LineError(line, f"{voter!r} isn't a member")
        ballot = Ballot(spellings.get(key, voter), _parse_ranking(line, ranking, known))
        box.add(line, key, day, ballot)
    return Vote(title, options, box.counted(), box.replaced)


def _heading(entries, expected, placeholder, last_line):
    line, label, value = next(entries, (last_line, None, None))
    if label != expected or not value:
        raise LineError(line, f'expected "{expected}: {placeholder}"')
    return line, value


def _parse_options(line, text):
    options, keys = [], set()
    for name in (part.strip() for part in text.split(",")):
        key = name_key(name)
        is_word = name.isprintable() and " " not in name and BRAILLE_BLANK not in name
        if not key or not is_word or ">" in name or "=" in name:
            raise LineError(line, f'{name!r} must be one word, without ">" or "="')
        if key in keys:
            raise LineError(line, f"{name!r} is listed twice")
        if key == KEEP_DISCUSSING and name != KEEP_DISCUSSING:
            raise LineError(line, f"write {name!r} as {KEEP_DISCUSSING!r}")
        keys.add(key)
        options.append(name)
    return options


def _split_day(line, text):
    """Returns a ballot's ranking, as text, and the day on which it was sent, or None."""
    ranking, opening, rest = text.rpartition("(sent ")
    # An option's name may end in "(sent", but then a space can only lead to ">" or "=".
    if not opening or ">" in rest or "=" in rest:
        return text, None

    if ranking and not ranking[-1].isspace():
        raise LineError(line, 'expected white space before "(sent"')
    if not re.fullmatch(r"[0-9]{4}-[0-9]{2}-[0-9]{2}\)", rest):
        raise LineError(line, 'expected the line to end with "(sent YYYY-MM-DD)"')
    day = rest.removesuffix(")")
    try:
        return ranking.rstrip(), date.fromisoformat(day)
    except ValueError:
        raise LineError(line, f"{day!r} isn't a real day") from None


def _parse_ranking(line, text, options):
    if not text:
        return []
    ranking = [[name.strip() for name in tier.split("=")] for tier in text.split(">")]

    seen = set()
    for name in (name for tier in ranking for name in tier):
        if not name:
            raise LineError(line, 'expected an option on each side of ">" or "="')
        if name not in options:
            raise LineError(line, f"{name!r} isn't one of the options")
        if name in seen:
            raise LineError(line, f"{name!r} is ranked twice")
        seen.add(name)
    return ranking
