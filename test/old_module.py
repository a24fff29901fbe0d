#!/usr/bin/env python3
"""Pins down what the older Python module does, faults included."""

import sys
import unittest
from pathlib import Path

sys.dont_write_bytecode = True
sys.path.insert(0, str(Path(__file__).resolve().parent.parent / "legacy"))

from council_vote import Ballot, BallotError, Vote, parse, tally

HEADING = "vote: Test\noptions: a, b\n"


class Parsing(unittest.TestCase):
    def test_reads_tiers_comments_and_blank_ballots(self):
        text = "\ufeff# Minutes\r\nvote: RFC #7: go?\r\n\r\noptions: a, discuss, c++\r\n"
        text += "Ann Lee : c++>a = discuss\r\nbo:"
        ballots = [Ballot("Ann Lee", [["c++"], ["a", "discuss"]]), Ballot("bo", [])]
        self.assertEqual(parse(text), Vote("RFC #7: go?", ["a", "discuss", "c++"], ballots))

    def test_discussing_is_always_an_option(self):
        self.assertEqual(parse(HEADING + "ann: discuss").options, ["a", "b", "discuss"])

    def test_each_mistake_is_refused_with_its_line(self):
        for text, expected in [
            ("", 'line 1: expected "vote: TITLE"'),
            ("options: a\n", 'line 1: expected "vote: TITLE"'),
            ("vote: Test\n", 'line 1: expected "options: NAME, NAME"'),
            ("vote: Test\noptions:", 'line 2: expected "options: NAME, NAME"'),
            ("vote: Test\noptions: a b", "line 2: 'a b' must be one word, without \">\" or \"=\""),
            ("vote: Test\noptions: a,", "line 2: '' must be one word, without \">\" or \"=\""),
            ("vote: Test\noptions: a, A", "line 2: 'A' is listed twice"),
            ("vote: Test\noptions: a, Discuss", "line 2: write 'Discuss' as 'discuss'"),
            (HEADING + "a > b", "line 3: expected a name and a colon"),
            (HEADING + ": a", "line 3: expected a name and a colon"),
            (HEADING + "ann: a >", 'line 3: expected an option on each side of ">" or "="'),
            (HEADING + "ann: c", "line 3: 'c' isn't one of the options"),
            (HEADING + "ann: a > b = a", "line 3: 'a' is ranked twice"),
            (HEADING + "ann: a\n\nAnn: b", "line 5: 'Ann' has already voted"),
            (HEADING + HEADING, 'line 3: a file has only one "vote:" line'),
        ]:
            with self.subTest(text), self.assertRaises(BallotError) as caught:
                parse(text)
            self.assertEqual(str(caught.exception), expected)


class Tallying(unittest.TestCase):
    def test_the_most_contests_won_decides(self):
        result = tally(["a", "b", "c"], [[["b"], ["a", "c"]], [["b"], ["c"], ["a"]]])
        self.assertEqual(result, ("b", [[0, 0, 0], [2, 0, 2], [1, 0, 0]]))

    def test_unranked_options_are_ignored(self):
        self.assertEqual(tally(["a", "b"], [[["a"]], [["a"]], [["b"], ["a"]]]).winner, "b")

    def test_a_shared_lead_goes_to_the_first_listed(self):
        rankings = [[["a"], ["b"]], [["b"], ["a"]]]
        self.assertEqual(tally(["a", "b"], rankings).winner, "a")
        self.assertEqual(tally(["b", "a"], rankings).winner, "b")


unittest.main()
