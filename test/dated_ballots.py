#!/usr/bin/env python3
"""Tests how a ballot's date is read."""

import sys
import unittest
from itertools import permutations, product
from pathlib import Path

sys.dont_write_bytecode = True
sys.path.insert(0, str(Path(__file__).resolve().parent.parent / "legacy"))

from council_vote import Ballot, BallotError, parse

HEADING = "vote: Test\noptions: a, b\n"


def outcome(*lines, heading=HEADING):
    """Returns the ballots that count, or why the file is refused."""
    try:
        return parse(heading + "\n".join(lines)).ballots
    except BallotError as error:
        return str(error)


class Dates(unittest.TestCase):
    def test_a_date_follows_any_white_space_and_is_no_part_of_the_ranking(self):
        for space in [" ", "   ", "\t", "\u00a0"]:
            self.assertEqual(
                outcome(f"ann: b > a{space}(sent 2027-01-04){space}\r"),
                [Ballot("ann", [["b"], ["a"]])],
            )

    def test_a_blank_ballot_needs_no_white_space_before_its_date(self):
        for space in ["", " "]:
            self.assertEqual(outcome(f"ann:{space}(sent 2027-01-04)"), [Ballot("ann", [])])

    def test_the_day_must_be_real(self):
        years = [0, 1, 4, 1900, 2000, 2024, 2027, 9999]
        for year, month, day in product(years, range(14), range(33)):
            february = 29 if year in (4, 2000, 2024) else 28
            lengths = [0, 31, february, 31, 30, 31, 30, 31, 31, 30, 31, 30, 31, 0]
            is_real = year > 0 and 1 <= day <= lengths[month]
            text = f"{year:04}-{month:02}-{day:02}"
            self.assertEqual(
                outcome(f"ann: (sent {text})"),
                [Ballot("ann", [])] if is_real else f"line 3: {text!r} isn't a real day",
            )

    def test_the_day_has_only_one_form(self):
        for ending in [
            *["2027-1-04)", "2027-01-4)", "27-01-04)", "10000-01-04)", "+027-01-04)", ")"],
            *["20270104)", "2027-W01-1)", "2027/01/04)", "2027-01-04 09:30)", "\uff12027-01-04)"],
            *[" 2027-01-04)", "2027-01-04 )", "2027-01-04", "2027-01-04))", "2027-01-04) a"],
        ]:
            self.assertEqual(
                outcome(f"ann: a (sent {ending}"),
                'line 3: expected the line to end with "(sent YYYY-MM-DD)"',
            )

    def test_any_other_way_to_add_a_date_is_a_mistake(self):
        for text in ["a(sent 2027-01-04)", "a\u200b(sent 2027-01-04)"]:
            self.assertEqual(outcome(f"ann: {text}"), 'line 3: expected white space before "(sent"')
        for date in ["(Sent 2027-01-04)", "(sent\t2027-01-04)", "(sent2027-01-04)", "(2027-01-04)"]:
            for text in [date, f"a {date}"]:
                self.assertEqual(
                    outcome(f"ann: {text}"), f"line 3: {text!r} isn't one of the options"
                )

        date = "(sent 2027-01-04)"
        for text, expected in [
            (f"a {date} > b", f"'a {date}' isn't one of the options"),
            (f"a {date} {date}", f"'a {date}' isn't one of the options"),
            (f"a > {date}", 'expected an option on each side of ">" or "="'),
        ]:
            self.assertEqual(outcome(f"ann: {text}"), f"line 3: {expected}")

    def test_options_that_look_like_parts_of_a_date_can_still_be_ranked(self):
        names = ["(sent", "a(sent", "2027-01-04)", "(sent)", "(sent2027-01-04)"]
        heading = f"vote: Test\noptions: {', '.join(names)}\n"
        for (a, b), date in product(permutations(names, 2), ["", " (sent 2027-01-04)"]):
            for text, ranking in [(a, [[a]]), (f"{a} > {b}", [[a], [b]]), (f"{a} ={b}", [[a, b]])]:
                self.assertEqual(
                    outcome(f"ann: {text}{date}", heading=heading), [Ballot("ann", ranking)]
                )


unittest.main()
