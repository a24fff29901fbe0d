"""Reads the lines of a vote or a rules file, each of which has a label, a colon and a value."""


class LineError(Exception):
    """A mistake in a file, and the number of the line that it's reported on."""

    def __init__(self, line, message):
        super().__init__(f"line {line}: {message}")
        self.line = line
        self.message = message


def read_entries(text):
    """Yields the number, label and value of each line that isn't blank or a comment."""
    for line, content in enumerate(text.removeprefix("\ufeff").split("\n"), start=1):
        content = content.strip()
        if len(content.splitlines()) > 1:
            # What follows another kind of line break may be a ballot, which would be dropped.
            raise LineError(line, "a line must end with LF or CR LF")
        if not content or content.startswith("#"):
            continue
        label, colon, value = content.partition(":")
        if not label or not colon:
            raise LineError(line, "expected a name and a colon")
        yield line, label.strip(), value.strip()


def last_line_of(text):
    return text.removesuffix("\n").count("\n") + 1
