"""Says when two names are the same, and which names a voter, a member or the chair can have."""

import re
import unicodedata

from .lines import LineError

_FOOTERS = ("result", "winner", "absent")

# Unicode's Default_Ignorable_Code_Point property, which unicodedata lacks. Most aren't assigned.
_IGNORABLE = re.compile(
    "[\u00ad\u034f\u061c\u115f\u1160\u17b4\u17b5\u180b-\u180f\u200b-\u200f\u202a-\u202e"
    "\u2060-\u206f\u3164\ufe00-\ufe0f\ufeff\uffa0\ufff0-\ufff8\U0001bca0-\U0001bca3"
    "\U0001d173-\U0001d17a\U000e0000-\U000e0fff]"
)

# It looks like a space, but Unicode counts it as a symbol.
BRAILLE_BLANK = "\u2800"


def name_key(name):
    """Names that differ only in case, spacing or how an accent was typed have the same key."""
    if not (name.isascii() and name.isprintable()):
        name = "".join(char for char in name if not _is_invisible(char))
        name = name.replace(BRAILLE_BLANK, " ")
    # Accents are taken apart first, since some letters have a one-piece form in only one case.
    folded = unicodedata.normalize("NFKD", name).casefold()
    return " ".join(folded.split())


def _is_invisible(char):
    if unicodedata.category(char) in ("Cc", "Cf"):  # Such as NUL, or a zero-width space
        return not char.isspace()
    return _IGNORABLE.match(char) is not None


def persons_key(line, name):
    """Returns the name's key, or raises LineError unless it could be one person's name.

    The rules go by the key, so that case, spacing and invisible characters hide nothing. A name can
    break several, and the first one below gives the advice. So "(sent Jan 6, 2027) ann" is told
    where its date goes, and not how to begin, or that it holds a comma.
    """
    key = name_key(name)
    if "(sent " in key:
        advice = "the date goes at the end of a ballot"
    elif not (key[:1].isalnum() or key.startswith("@")):
        advice = 'a note begins with "#", and a name with a letter, a digit or "@"'
    elif key in _FOOTERS:
        advice = 'a note begins with "#"'
    elif "," in key:
        advice = "it holds a comma, and each person needs a line"
    else:
        return key
    raise LineError(line, f"{name!r} isn't a voter's name: {advice}")
