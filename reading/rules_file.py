"""Reads the council's rules, which have these lines, in any order:

    member: ann
    member: Bo Li
    quorum: 2
    chair: ann
    needs: relicense 2/3
"""

import re
from collections import namedtuple

from .lines import LineError, last_line_of, read_entries
from .names import persons_key
from .vote_file import HEADINGS, KEEP_DISCUSSING

MAX_DENOMINATOR = 1000

# The quorum and the chair are None if they aren't given, and the chair is spelt as a member.
# `needs` has a Need for each proposal that has one.
Rules = namedtuple("Rules", "members quorum chair needs")

Need = namedtuple("Need", "line numerator denominator")


def parse(text):
    """Returns the Rules in the text, or raises LineError for a mistake."""
    members, needs, settings = {}, {}, {}
    for line, label, value in read_entries(text):
        if label == "member":
            key = _member_key(line, value)
            if key in members:
                raise LineError(line, f"{value!r} is listed twice")
            members[key] = value
        elif label == "needs":
            proposal, need = _parse_need(line, value)
            if proposal in needs:
                raise LineError(line, f'{proposal!r} has only one "needs:" line')
            needs[proposal] = need
        elif label in ("quorum", "chair"):
            if label in settings:
                raise LineError(line, f'a file has only one "{label}:" line')
            settings[label] = line, value
        else:
            raise LineError(line, 'expected "member:", "quorum:", "chair:" or "needs:"')

    if not members:
        raise LineError(last_line_of(text), 'expected "member: NAME"')

    # These depend on the members, who may be listed after them.
    quorum = chair = None
    for label, (line, value) in settings.items():
        if label == "quorum":
            quorum = _number_up_to(len(members), value)
            if quorum is None:
                raise LineError(line, f"the quorum must be from 1 to {len(members)}")
        else:
            chair = members.get(_member_key(line, value))
            if chair is None:
                raise LineError(line, f"{value!r} isn't a member")
    return Rules(list(members.values()), quorum, chair, needs)


def check_needs(rules, options):
    """Raises LineError, with a line of the rules, if they name a proposal that isn't listed."""
    for proposal, need in rules.needs.items():
        if proposal not in options:
            raise LineError(need.line, f"{proposal!r} isn't one of the proposals")


def _member_key(line, name):
    key = persons_key(line, name)
    # Such a member could never vote, since their line would be a heading, or be cut at the colon.
    if key in HEADINGS or ":" in name:
        raise LineError(line, f"{name!r} isn't a voter's name")
    return key


def _parse_need(line, text):
    match = re.fullmatch(r"(\S+)\s+([0-9]+)/([0-9]+)", text)
    if not match:
        raise LineError(line, 'expected a proposal and a fraction, as in "needs: amend 2/3"')
    proposal, *terms = match.groups()
    if proposal == KEEP_DISCUSSING:
        raise LineError(line, f"{proposal!r} isn't one of the proposals")

    numerator, denominator = (_number_up_to(MAX_DENOMINATOR, term) for term in terms)
    if numerator is None or denominator is None:
        raise LineError(line, f"a fraction's numbers must be from 1 to {MAX_DENOMINATOR}")
    if not numerator <= denominator < 2 * numerator:
        raise LineError(line, "the fraction must be above 1/2, and at most 1")
    return proposal, Need(line, numerator, denominator)


def _number_up_to(most, text):
    """Returns None unless the text is a whole number from 1 to `most`."""
    digits = text.lstrip("0")
    # The length comes first, since int() raises an error for thousands of digits.
    if re.fullmatch("[0-9]+", digits) and len(digits) <= len(str(most)) and int(digits) <= most:
        return int(digits)
    return None
