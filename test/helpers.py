"""What the tests of the Python code share. Import it first, since it sets up the import path."""

import sys
from pathlib import Path

ROOT = Path(__file__).resolve().parent.parent

# The build copies reading/ whole, so the tests leave nothing in it.
sys.dont_write_bytecode = True
sys.path[:0] = [str(ROOT), str(ROOT / "legacy")]

from reading.lines import LineError

HEADING = "vote: Test\noptions: a, b, discuss\n"
HOW_TO_BEGIN = 'a note begins with "#", and a name with a letter, a digit or "@"'

# What an editor may show as the end of a line, besides LF.
LINE_BREAKS = "\r\v\f\x1c\x1d\x1e\x85\u2028\u2029"


def mistake_in(parser, *arguments):
    """Returns why the parser refuses its text, or None if it accepts it."""
    try:
        parser(*arguments)
    except LineError as error:
        return str(error)
    return None
