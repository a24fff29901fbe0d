"""The council's older vote module: it parses a saved vote, and picks a winner.

Past results came from `tally`, so its faults are kept on purpose. It ignores the options that a
ballot leaves unranked, counts victories whatever their size, and gives a shared lead to whichever
option is listed first.

A saved vote looks like this:

    vote: Which build system?
    options: meson, cmake, bazel, discuss
    ann: meson > cmake = bazel > discuss
    bo: discuss (sent 2027-01-04)
    bo: cmake (sent 2027-01-06)
"""

import re
import unicodedata
from collections import namedtuple
from datetime import date

KEEP_DISCUSSING = "discuss"

_HEADINGS = ("vote", "options")
_FOOTERS = ("result", "winner", "absent")

# Unicode's Default_Ignorable_Code_Point property, which unicodedata lacks. Most aren't assigned.
_IGNORABLE = re.compile(
    "[\u00ad\u034f\u061c\u115f\u1160\u17b4\u17b5\u180b-\u180f\u200b-\u200f\u202a-\u202e"
    "\u2060-\u206f\u3164\ufe00-\ufe0f\ufeff\uffa0\ufff0-\ufff8\U0001bca0-\U0001bca3"
    "\U0001d173-\U0001d17a\U000e0000-\U000e0fff]"
)

# It looks like a space, but Unicode counts it as a symbol.
_BRAILLE_BLANK = "\u2800"

# `ballots` has the one that counts for each voter, and `replaced` is how many others there were.
Vote = namedtuple("Vote", "title options ballots replaced", defaults=[0])

# A ranking is a list of tiers, best first. Each tier lists options that are ranked equal.
Ballot = namedtuple("Ballot", "voter ranking")

# counts[a][b] is how many ballots put the option at position a above the one at position b.
Result = namedtuple("Result", "winner counts")


class BallotError(Exception):
    def __init__(self, line, message):
        super().__init__(f"line {line}: {message}")
        self.line = line
        self.message = message


def parse(text, members=None):
    """Returns the Vote in the text, or raises BallotError for its first mistake.

    A vote that's to be decided comes with a list of members. Then it has to list "discuss", only
    they may vote, and each voter is spelt as in that list.
    Ballots that disagree on a voter's last day are reported last, since a later one may follow.
    """
    spellings = {name_key(member): member for member in members or []}
    entries, last_line = read_entries(text), last_line_of(text)
    _, title = _heading(entries, "vote", "TITLE", last_line)
    line, listed = _heading(entries, "options", "NAME, NAME", last_line)
    options = _parse_options(line, listed)
    if KEEP_DISCUSSING not in options:
        if members is not None:
            # Voters may have ranked another name for it, and left an added one below everything.
            raise BallotError(
                line, "list 'discuss' as an option, since a proposal must beat it to be adopted"
            )
        options.append(KEEP_DISCUSSING)

    box, known = _BallotBox(options), set(options)
    for line, voter, value in entries:
        key = name_key(voter)
        if key in _HEADINGS:
            raise BallotError(line, f'a file has only one "{key}:" line')
        check_voters_name(line, voter, key)
        ranking, day = _split_day(line, value)
        if not box.may_send(key, day):
            raise BallotError(line, f"{voter!r} has already voted")
        if members is not None and key not in spellings:
            raise BallotError(line, f"{voter!r} isn't a member")
        ballot = Ballot(spellings.get(key, voter), _parse_ranking(line, ranking, known))
        box.add(line, key, day, ballot)
    return Vote(title, options, box.counted(), box.replaced)


class _BallotBox:
    """Keeps the last ballot that each voter sent, by their name's key, in any order of filing."""

    def __init__(self, options):
        self.replaced = 0
        self._all_equal = [set(options)]
        self._ballots = {}
        self._last_days = {}  # For those whose ballots are dated
        self._clashes = {}  # For those whose last day has ballots that disagree: the line and voter

    def may_send(self, key, day):
        """A ballot without a date must be its voter's only one."""
        return key not in self._ballots or (day is not None and key in self._last_days)

    def add(self, line, key, day, ballot):
        if key in self._ballots:
            self.replaced += 1
            if day == self._last_days[key] and not self._agree(ballot, self._ballots[key]):
                self._clashes.setdefault(key, (line, ballot.voter))
            if day <= self._last_days[key]:
                return
            self._clashes.pop(key, None)

        self._ballots[key] = ballot
        if day is not None:
            self._last_days[key] = day

    def counted(self):
        """Returns each voter's last ballot, or raises BallotError if one is in doubt."""
        if self._clashes:
            key = min(self._clashes, key=self._clashes.get)
            (line, voter), day = self._clashes[key], self._last_days[key]
            raise BallotError(
                line, f"{voter!r} sent different ballots on {day}, and either could be the last"
            )
        return list(self._ballots.values())

    def _agree(self, ballot, other):
        """Whether they give the same counts in both tallies. A blank one has all options equal."""
        tiers, others = ([set(tier) for tier in each.ranking] for each in (ballot, other))
        return (tiers or self._all_equal) == (others or self._all_equal)


def check_voters_name(line, name, key):
    """Raises BallotError unless a ballot can carry the name.

    The rules go by the name's key, so that case, spacing and invisible characters hide nothing.
    """
    if "(sent " in key:
        advice = ": the date goes at the end of a ballot"
    elif not (key[:1].isalnum() or key.startswith("@")):
        advice = ': a note begins with "#", and a name with a letter, a digit or "@"'
    elif key in _FOOTERS:
        advice = ': a note begins with "#"'
    elif "," in key:
        advice = ": it holds a comma, and each person needs a line"
    elif key in _HEADINGS or ":" in name:
        advice = ""
    else:
        return
    raise BallotError(line, f"{name!r} isn't a voter's name{advice}")


def last_line_of(text):
    return text.removesuffix("\n").count("\n") + 1


def read_entries(text):
    """Yields the number, label and value of each line that isn't blank or a comment."""
    for line, content in enumerate(text.removeprefix("\ufeff").split("\n"), start=1):
        content = content.strip()
        if len(content.splitlines()) > 1:
            # What follows another kind of line break may be a ballot, which would be dropped.
            raise BallotError(line, "a line must end with LF or CR LF")
        if not content or content.startswith("#"):
            continue
        label, colon, value = content.partition(":")
        if not label or not colon:
            raise BallotError(line, "expected a name and a colon")
        yield line, label.strip(), value.strip()


def _heading(entries, expected, placeholder, last_line):
    line, label, value = next(entries, (last_line, None, None))
    if label != expected or not value:
        raise BallotError(line, f'expected "{expected}: {placeholder}"')
    return line, value


def name_key(name):
    """Names that differ only in case, spacing or how an accent was typed have the same key."""
    if not (name.isascii() and name.isprintable()):
        name = "".join(char for char in name if not _is_invisible(char))
        name = name.replace(_BRAILLE_BLANK, " ")
    # Accents are taken apart first, since some letters have a one-piece form in only one case.
    folded = unicodedata.normalize("NFKD", name).casefold()
    return " ".join(folded.split())


def _is_invisible(char):
    if unicodedata.category(char) in ("Cc", "Cf"):  # Such as NUL, or a zero-width space
        return not char.isspace()
    return _IGNORABLE.match(char) is not None


def _parse_options(line, text):
    options, keys = [], set()
    for name in (part.strip() for part in text.split(",")):
        key = name_key(name)
        is_word = name.isprintable() and " " not in name and _BRAILLE_BLANK not in name
        if not key or not is_word or ">" in name or "=" in name:
            raise BallotError(line, f'{name!r} must be one word, without ">" or "="')
        if key in keys:
            raise BallotError(line, f"{name!r} is listed twice")
        if key == KEEP_DISCUSSING and name != KEEP_DISCUSSING:
            raise BallotError(line, f"write {name!r} as {KEEP_DISCUSSING!r}")
        keys.add(key)
        options.append(name)
    return options


def _split_day(line, text):
    """Returns a ballot's ranking, as text, and the day on which it was sent, or None."""
    ranking, opening, rest = text.rpartition("(sent ")
    # An option's name may end in "(sent", but then a space can only lead to ">" or "=".
    if not opening or ">" in rest or "=" in rest:
        return text, None

    if ranking and not ranking[-1].isspace():
        raise BallotError(line, 'expected white space before "(sent"')
    if not re.fullmatch(r"[0-9]{4}-[0-9]{2}-[0-9]{2}\)", rest):
        raise BallotError(line, 'expected the line to end with "(sent YYYY-MM-DD)"')
    day = rest.removesuffix(")")
    try:
        return ranking.rstrip(), date.fromisoformat(day)
    except ValueError:
        raise BallotError(line, f"{day!r} isn't a real day") from None


def _parse_ranking(line, text, options):
    if not text:
        return []
    ranking = [[name.strip() for name in tier.split("=")] for tier in text.split(">")]

    seen = set()
    for name in (name for tier in ranking for name in tier):
        if not name:
            raise BallotError(line, 'expected an option on each side of ">" or "="')
        if name not in options:
            raise BallotError(line, f"{name!r} isn't one of the options")
        if name in seen:
            raise BallotError(line, f"{name!r} is ranked twice")
        seen.add(name)
    return ranking


def tally(options, rankings):
    """Picks the option that wins the most head-to-head contests."""
    position = {name: index for index, name in enumerate(options)}
    counts = [[0] * len(options) for _ in options]
    for ranking in rankings:
        above = []
        for tier in ranking:
            below = [position[name] for name in tier]
            for a in above:
                for b in below:
                    counts[a][b] += 1
            above += below

    def contests_won(name):
        a = position[name]
        return sum(counts[a][b] > counts[b][a] for b in range(len(options)))

    return Result(max(options, key=contests_won), counts)
