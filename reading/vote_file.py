"""Reads a saved vote, which looks like this:

    vote: Which build system?
    options: meson, cmake, bazel, discuss
    ann: meson > cmake = bazel > discuss
    bo: discuss (sent 2027-01-04)
    bo: cmake (sent 2027-01-06)
"""

import re
from collections import namedtuple
from datetime import date

from .ballot_box import Ballot, BallotBox
from .lines import LineError, last_line_of, read_entries
from .names import BRAILLE_BLANK, name_key, persons_key

KEEP_DISCUSSING = "discuss"

# The labels of a vote's first two lines. Any other label is a voter's name.
HEADINGS = ("vote", "options")

# `ballots` has the one that counts for each voter, and `replaced` is how many others there were.
Vote = namedtuple("Vote", "title options ballots replaced", defaults=[0])


def parse(text):
    """Returns the Vote in the text, or raises LineError for its first mistake.

    Anyone may vote, and "discuss" is added as the last option if it isn't listed.
    """
    title, _, options, entries = _read_headings(text)
    if KEEP_DISCUSSING not in options:
        options.append(KEEP_DISCUSSING)
    return _read_ballots(title, options, entries, spelling_of=lambda line, name, key: name)


def parse_to_decide(text, members):
    """Like `parse`, but the vote has to list "discuss", and only the members may vote.

    Each voter is spelt as in the list of members.
    """
    title, options_line, options, entries = _read_headings(text)
    if KEEP_DISCUSSING not in options:
        # Voters may have ranked another name for it, and left an added one below everything.
        raise LineError(
            options_line, "list 'discuss' as an option, since a proposal must beat it to be adopted"
        )

    spellings = {name_key(member): member for member in members}

    def members_spelling(line, name, key):
        if key not in spellings:
            raise LineError(line, f"{name!r} isn't a member")
        return spellings[key]

    return _read_ballots(title, options, entries, spelling_of=members_spelling)


def _read_headings(text):
    """Returns the title, the options' line number, the options, and the entries that follow."""
    entries, last_line = read_entries(text), last_line_of(text)
    _, title = _heading(entries, "vote", "TITLE", last_line)
    line, listed = _heading(entries, "options", "NAME, NAME", last_line)
    return title, line, _parse_options(line, listed), entries


def _heading(entries, expected, placeholder, last_line):
    line, label, value = next(entries, (last_line, None, None))
    if label != expected or not value:
        raise LineError(line, f'expected "{expected}: {placeholder}"')
    return line, value


def _parse_options(line, text):
    options, keys = [], set()
    for name in (part.strip() for part in text.split(",")):
        key = name_key(name)
        is_word = name.isprintable() and " " not in name and BRAILLE_BLANK not in name
        if not key or not is_word or ">" in name or "=" in name:
            raise LineError(line, f'{name!r} must be one word, without ">" or "="')
        if key in keys:
            raise LineError(line, f"{name!r} is listed twice")
        if key == KEEP_DISCUSSING and name != KEEP_DISCUSSING:
            raise LineError(line, f"write {name!r} as {KEEP_DISCUSSING!r}")
        keys.add(key)
        options.append(name)
    return options


def _read_ballots(title, options, entries, spelling_of):
    """Returns the Vote. `spelling_of` gives the name to put on a ballot, or refuses its voter.

    The order of the steps decides which of a line's mistakes is reported. Ballots that disagree on
    a voter's last day are reported last of all, since a later one may follow.
    """
    box, known = BallotBox(options), set(options)
    for line, name, value in entries:
        key = persons_key(line, name)
        if key in HEADINGS:
            raise LineError(line, f'a file has only one "{key}:" line')
        ranking, day = _split_day(line, value)
        if not box.may_send(key, day):
            raise LineError(line, f"{name!r} has already voted")
        voter = spelling_of(line, name, key)
        box.add(line, key, Ballot(voter, _parse_ranking(line, ranking, known), day))
    return Vote(title, options, box.counted(), box.replaced)


def _split_day(line, text):
    """Returns a ballot's ranking, as text, and the day on which it was sent, or None."""
    ranking, opening, rest = text.rpartition("(sent ")
    # An option's name may end in "(sent", but then a space can only lead to ">" or "=".
    if not opening or ">" in rest or "=" in rest:
        return text, None

    if ranking and not ranking[-1].isspace():
        raise LineError(line, 'expected white space before "(sent"')
    if not re.fullmatch(r"[0-9]{4}-[0-9]{2}-[0-9]{2}\)", rest):
        raise LineError(line, 'expected the line to end with "(sent YYYY-MM-DD)"')
    day = rest.removesuffix(")")
    try:
        return ranking.rstrip(), date.fromisoformat(day)
    except ValueError:
        raise LineError(line, f"{day!r} isn't a real day") from None


def _parse_ranking(line, text, options):
    if not text:
        return []
    ranking = [[name.strip() for name in tier.split("=")] for tier in text.split(">")]

    seen = set()
    for name in (name for tier in ranking for name in tier):
        if not name:
            raise LineError(line, 'expected an option on each side of ">" or "="')
        if name not in options:
            raise LineError(line, f"{name!r} isn't one of the options")
        if name in seen:
            raise LineError(line, f"{name!r} is ranked twice")
        seen.add(name)
    return ranking
