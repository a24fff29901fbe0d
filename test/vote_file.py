#!/usr/bin/env python3
"""Tests how a saved vote is read. Names and dated ballots have scripts of their own."""

import unittest

from helpers import HEADING, HOW_TO_BEGIN, LINE_BREAKS, mistake_in
from reading.ballot_box import Ballot
from reading.vote_file import Vote, parse


class Parsing(unittest.TestCase):
    def test_reads_tiers_comments_and_blank_ballots(self):
        text = "\ufeff# Minutes\r\nvote: RFC #7: go?\r\n\r\noptions: a, discuss, c++\r\n"
        text += "Ann Lee : c++>a = discuss\r\nbo:"
        ballots = [Ballot("Ann Lee", [["c++"], ["a", "discuss"]]), Ballot("bo", [])]
        self.assertEqual(parse(text), Vote("RFC #7: go?", ["a", "discuss", "c++"], ballots))

    def test_a_comment_cannot_hide_a_ballot_that_an_editor_shows_on_its_own_line(self):
        for line_break in LINE_BREAKS:
            self.assertEqual(
                mistake_in(parse, f"{HEADING}# Late{line_break}ann: a\nbo: b"),
                "line 3: a line must end with LF or CR LF",
            )

    def test_a_ballot_cannot_run_into_the_next_one(self):
        # The first voter forgot a colon, so read as one line this is a single ballot.
        self.assertEqual(
            mistake_in(parse, f"{HEADING}ann\rbo: a"), "line 3: a line must end with LF or CR LF"
        )

    def test_the_title_cannot_hide_a_ballot(self):
        self.assertEqual(
            mistake_in(parse, "vote: Test\u2028options: a, b\u2028ann: b\noptions: a, b\nbo: a"),
            "line 1: a line must end with LF or CR LF",
        )

    def test_a_file_is_refused_unless_it_reads_the_same_as_the_lines_that_an_editor_shows(self):
        text = "# Minutes: x\nvote: A: b\noptions: a, b:a, c\nAnn Lee: b:a > c = a\nbo:\ncy: a\n"
        for line_break in LINE_BREAKS:
            for at in range(len(text)):
                for rest in (text[at:], text[at + 1 :]):
                    edited = text[:at] + line_break + rest
                    if mistake_in(parse, edited) is None:
                        shown = "\n".join(edited.splitlines())
                        self.assertIsNone(mistake_in(parse, shown), repr(edited))
                        self.assertEqual(parse(edited), parse(shown))

    def test_a_withdrawn_ballot_is_not_counted_when_two_files_are_joined(self):
        # Each file began with a byte-order mark.
        self.assertEqual(
            mistake_in(parse, f"\ufeff{HEADING}ann: a\n\ufeff# bo: b"),
            f"line 4: '\\ufeff# bo' isn't a voter's name: {HOW_TO_BEGIN}",
        )

    def test_discussing_is_always_an_option(self):
        vote = parse("vote: Test\noptions: a, b\nann: discuss")
        self.assertEqual(vote.options, ["a", "b", "discuss"])

    def test_each_mistake_is_refused_with_its_line(self):
        for text, expected in [
            ("", 'line 1: expected "vote: TITLE"'),
            ("options: a\n", 'line 1: expected "vote: TITLE"'),
            ("vote: Test\n", 'line 1: expected "options: NAME, NAME"'),
            ("vote: Test\noptions:", 'line 2: expected "options: NAME, NAME"'),
            ("vote: Test\noptions: a b", "line 2: 'a b' must be one word, without \">\" or \"=\""),
            ("vote: Test\noptions: a,", "line 2: '' must be one word, without \">\" or \"=\""),
            ("vote: Test\noptions: a, A", "line 2: 'A' is listed twice"),
            ("vote: Test\noptions: a, Discuss", "line 2: write 'Discuss' as 'discuss'"),
            (HEADING + "a > b", "line 3: expected a name and a colon"),
            (HEADING + ": a", "line 3: expected a name and a colon"),
            (HEADING + "ann: a >", 'line 3: expected an option on each side of ">" or "="'),
            (HEADING + "ann: c", "line 3: 'c' isn't one of the options"),
            (HEADING + "ann: a > b = a", "line 3: 'a' is ranked twice"),
            (HEADING + "ann: a\n\nAnn: b", "line 5: 'Ann' has already voted"),
            (HEADING + HEADING, 'line 3: a file has only one "vote:" line'),
            (HEADING + "options: a", 'line 3: a file has only one "options:" line'),
            (HEADING + "vote: a", 'line 3: a file has only one "vote:" line'),
            (HEADING + "Options: a", 'line 3: a file has only one "options:" line'),
            (HEADING + "VOTE: a", 'line 3: a file has only one "vote:" line'),
            (HEADING + "ann: a = a", "line 3: 'a' is ranked twice"),
            (HEADING + "ann: a > b > a", "line 3: 'a' is ranked twice"),
            (HEADING + "ann: > a", 'line 3: expected an option on each side of ">" or "="'),
            (HEADING + "ann: a >= b", 'line 3: expected an option on each side of ">" or "="'),
            (HEADING + "ann: a, b", "line 3: 'a, b' isn't one of the options"),
            (HEADING + "ann: a # or b", "line 3: 'a # or b' isn't one of the options"),
            (HEADING + "ann:\nbo: b\nann: a", "line 5: 'ann' has already voted"),
            (HEADING + "Ann: a\nann: a", "line 4: 'ann' has already voted"),
            (HEADING + "# Late\nann: c\nbo: d", "line 4: 'c' isn't one of the options"),
            ("vote:\noptions: a", 'line 1: expected "vote: TITLE"'),
            ("vote: Test\nann: a\noptions: a", 'line 2: expected "options: NAME, NAME"'),
            ("vote: Test\noptions: a, b, a", "line 2: 'a' is listed twice"),
            ("vote: Test\noptions: discuss, discuss", "line 2: 'discuss' is listed twice"),
        ]:
            with self.subTest(text):
                self.assertEqual(mistake_in(parse, text), expected)


unittest.main()
