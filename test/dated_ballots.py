#!/usr/bin/env python3
"""Tests how a ballot's date is read, and which of a voter's ballots counts."""

import unittest
from collections import namedtuple
from datetime import date
from itertools import permutations, product

from helpers import HEADING, mistake_in
from council_vote import tally
from reading.ballot_box import Ballot, BallotBox
from reading.vote_file import parse

JAN_4 = date(2027, 1, 4)


def ballots_in(*lines, heading=HEADING):
    return parse(heading + "\n".join(lines)).ballots


class Dates(unittest.TestCase):
    def test_a_date_follows_any_white_space_and_is_no_part_of_the_ranking(self):
        for space in [" ", "   ", "\t", "\u00a0"]:
            self.assertEqual(
                ballots_in(f"ann: b > a{space}(sent 2027-01-04){space}\r"),
                [Ballot("ann", [["b"], ["a"]], JAN_4)],
            )

    def test_a_blank_ballot_needs_no_white_space_before_its_date(self):
        for space in ["", " "]:
            ballots = ballots_in(f"ann:{space}(sent 2027-01-04)")
            self.assertEqual(ballots, [Ballot("ann", [], JAN_4)])

    def test_the_day_must_be_real(self):
        years = [0, 1, 4, 1900, 2000, 2024, 2027, 9999]
        for year, month, day in product(years, range(14), range(33)):
            february = 29 if year in (4, 2000, 2024) else 28
            lengths = [0, 31, february, 31, 30, 31, 30, 31, 31, 30, 31, 30, 31, 0]
            is_real = year > 0 and 1 <= day <= lengths[month]
            text = f"{year:04}-{month:02}-{day:02}"
            line = f"ann: (sent {text})"
            if is_real:
                self.assertEqual(ballots_in(line), [Ballot("ann", [], date(year, month, day))])
            else:
                mistake = mistake_in(parse, HEADING + line)
                self.assertEqual(mistake, f"line 3: {text!r} isn't a real day")

    def test_the_day_has_only_one_form(self):
        for ending in [
            *["2027-1-04)", "2027-01-4)", "27-01-04)", "10000-01-04)", "+027-01-04)", ")"],
            *["20270104)", "2027-W01-1)", "2027/01/04)", "2027-01-04 09:30)", "\uff12027-01-04)"],
            *[" 2027-01-04)", "2027-01-04 )", "2027-01-04", "2027-01-04))", "2027-01-04) a"],
        ]:
            self.assertEqual(
                mistake_in(parse, f"{HEADING}ann: a (sent {ending}"),
                'line 3: expected the line to end with "(sent YYYY-MM-DD)"',
            )

    def test_any_other_way_to_add_a_date_is_a_mistake(self):
        for text in ["a(sent 2027-01-04)", "a\u200b(sent 2027-01-04)"]:
            self.assertEqual(
                mistake_in(parse, f"{HEADING}ann: {text}"),
                'line 3: expected white space before "(sent"',
            )
        for sent in ["(Sent 2027-01-04)", "(sent\t2027-01-04)", "(sent2027-01-04)", "(2027-01-04)"]:
            for text in [sent, f"a {sent}"]:
                self.assertEqual(
                    mistake_in(parse, f"{HEADING}ann: {text}"),
                    f"line 3: {text!r} isn't one of the options",
                )

        sent = "(sent 2027-01-04)"
        for text, expected in [
            (f"a {sent} > b", f"'a {sent}' isn't one of the options"),
            (f"a {sent} {sent}", f"'a {sent}' isn't one of the options"),
            (f"a > {sent}", 'expected an option on each side of ">" or "="'),
        ]:
            self.assertEqual(mistake_in(parse, f"{HEADING}ann: {text}"), f"line 3: {expected}")

    def test_options_that_look_like_parts_of_a_date_can_still_be_ranked(self):
        names = ["(sent", "a(sent", "2027-01-04)", "(sent)", "(sent2027-01-04)"]
        heading = f"vote: Test\noptions: {', '.join(names)}\n"
        endings = [("", None), (" (sent 2027-01-04)", JAN_4)]
        for (a, b), (sent, day) in product(permutations(names, 2), endings):
            for text, ranking in [(a, [[a]]), (f"{a} > {b}", [[a], [b]]), (f"{a} ={b}", [[a, b]])]:
                self.assertEqual(
                    ballots_in(f"ann: {text}{sent}", heading=heading), [Ballot("ann", ranking, day)]
                )


def clash(line, voter="ann", day="2027-01-04"):
    return f"line {line}: {voter!r} sent different ballots on {day}, and either could be the last"


class Replacing(unittest.TestCase):
    def test_the_last_one_sent_counts_however_they_are_filed(self):
        days = ["0001-01-01", "2026-12-31", "2027-01-31", "2027-02-01", "2027-02-02", "9999-12-31"]
        for order in permutations(days, 3):
            lines = [f"ann: {'b' if day == max(order) else 'a > b'} (sent {day})" for day in order]
            last = Ballot("ann", [["b"]], date.fromisoformat(max(order)))
            self.assertEqual(ballots_in(*lines), [last])

    def test_a_blank_ballot_replaces_a_ranking(self):
        for lines in permutations(["ann: a (sent 2027-01-04)", "ann: (sent 2027-01-05)"]):
            self.assertEqual(ballots_in(*lines), [Ballot("ann", [], date(2027, 1, 5))])

    def test_a_retyped_name_is_the_same_voter(self):
        lines = ["Bo  L\u00ed: a (sent 2027-01-04)", "bo li\u0301\u200b: b (sent 2027-01-03)"]
        self.assertEqual(ballots_in(*lines), [Ballot("Bo  L\u00ed", [["a"]], JAN_4)])

    def test_each_mistake_is_refused_with_its_line(self):
        a, b = "ann: a (sent 2027-01-04)", "ann: b (sent 2027-01-04)"
        later = "ann: (sent 2027-01-05)"
        bo = ["bo: a (sent 2027-01-01)", "BO: b (sent 2027-01-01)"]
        for lines, expected in [
            (["ann: a", a], "line 4: 'ann' has already voted"),
            ([a, later, "ANN: a", "ann: a"], "line 5: 'ANN' has already voted"),
            (["ann: a", "ann: c"], "line 4: 'ann' has already voted"),
            (["ann: c (sent 2027-01-04)", later], "line 3: 'c' isn't one of the options"),
            ([later, "ann: a = a (sent 2027-01-04)"], "line 4: 'a' is ranked twice"),
            ([later, "ann: a (sent 2026-02-29)"], "line 4: '2026-02-29' isn't a real day"),
            ([a, a, b, b], clash(5)),
            ([a, b, a], clash(4)),
            ([a, b, later, "ann: b (sent 2027-01-05)"], clash(6, day="2027-01-05")),
            ([a, *bo, b], clash(5, "BO", "2027-01-01")),
            ([a, b, "bo: c"], "line 5: 'c' isn't one of the options"),
        ]:
            with self.subTest(lines):
                self.assertEqual(mistake_in(parse, HEADING + "\n".join(lines)), expected)

    def test_the_box_takes_no_ballot_that_its_voter_may_not_send(self):
        for first, second in [(None, None), (None, JAN_4), (JAN_4, None)]:
            box = BallotBox(["a"])
            box.add(3, "ann", Ballot("ann", [], first))
            with self.assertRaises(AssertionError):
                box.add(4, "ann", Ballot("ann", [["a"]], second))
            self.assertEqual((box.counted(), box.replaced), ([Ballot("ann", [], first)], 0))

    def test_ballots_on_the_last_day_are_refused_just_when_a_count_depends_on_which_was_last(self):
        options, adds_discuss = ["a", "b", "discuss"], "vote: Test\noptions: a, b\n"
        rankings = {""} | {
            "".join(mark + name for mark, name in zip(["", *marks], names))
            for size in (1, 2, 3)
            for names in permutations(options, size)
            for marks in product(">=", repeat=2)
        }

        def both_counts(text):
            [(_, tiers, _)] = ballots_in(f"ann: {text}")
            unranked = [name for name in options if not any(name in tier for tier in tiers)]
            return tally(options, [tiers]).counts, tally(options, [tiers + [unranked]]).counts

        for heading, pair in product([HEADING, adds_discuss], product(rankings, repeat=2)):
            lines = [f"ann: {text} (sent 2027-01-04)" for text in pair]
            if both_counts(pair[0]) == both_counts(pair[1]):
                [first] = ballots_in(f"ann: {pair[0]}")
                self.assertEqual(ballots_in(*lines, heading=heading), [first._replace(day=JAN_4)])
            else:
                self.assertEqual(mistake_in(parse, heading + "\n".join(lines)), clash(4))

    def test_every_file_of_up_to_four_ballots_is_read_as_a_plain_model_reads_it(self):
        kinds = [Filed(*kind) for kind in product(["ann", "bo"], ["a", "b"], [None, 1, 2, 3])]
        for filed in (filed for size in range(5) for filed in product(kinds, repeat=size)):
            text = HEADING + "".join(
                f"{voter}: {choice}" + (f" (sent 2027-01-0{day})\n" if day else "\n")
                for voter, choice, day in filed
            )
            expected = model(filed)
            if isinstance(expected, int):
                self.assertRegex(str(mistake_in(parse, text)), f"^line {expected}: ", text)
            else:
                vote = parse(text)
                self.assertEqual((sorted(vote.ballots), vote.replaced), expected, text)


Filed = namedtuple("Filed", "voter choice day")


def model(filed):
    """Returns the ballots that count and how many were replaced, or the line of the mistake."""
    pairs = [
        (line, earlier, ballot)
        for line, ballot in enumerate(filed, start=3)
        for earlier in filed[: line - 3]
        if earlier.voter == ballot.voter
    ]
    for line, earlier, ballot in pairs:
        if earlier.day is None or ballot.day is None:
            return line

    def is_last(ballot):
        days = [other.day for other in filed if other.voter == ballot.voter]
        return ballot.day == max(days)

    for line, earlier, ballot in pairs:
        if is_last(earlier) and is_last(ballot) and earlier.choice != ballot.choice:
            return line

    last = set(filter(is_last, filed))
    ballots = [Ballot(voter, [[choice]], day and date(2027, 1, day)) for voter, choice, day in last]
    return sorted(ballots), len(filed) - len(last)


unittest.main()
