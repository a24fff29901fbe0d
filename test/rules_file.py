#!/usr/bin/env python3
"""Tests how the council's rules are read. Members' names are tested in names.py."""

import unittest
from fractions import Fraction
from itertools import permutations

from helpers import HEADING, HOW_TO_BEGIN, mistake_in
from reading.rules_file import Need, Rules, parse

MEMBERS = "member: ann\nmember: bo\n"


class Parsing(unittest.TestCase):
    def test_reads_comments_blank_lines_and_line_ends_as_in_a_vote(self):
        text = "\ufeff# Charter\r\nmember: ann\r\n\r\n member : Bo  Li \nquorum:02\nchair: BO LI\n"
        text += "needs: b:a/c \t 4/6"
        self.assertEqual(
            parse(text), Rules(["ann", "Bo  Li"], 2, "Bo  Li", {"b:a/c": Need(7, 4, 6)})
        )

    def test_only_a_member_is_required(self):
        self.assertEqual(parse("member: ann"), Rules(["ann"], None, None, {}))

    def test_the_lines_can_be_in_any_order(self):
        lines = ["member: ann", "member: bo", "quorum: 2", "chair: Bo", "needs: a 2/3"]
        for order in permutations(lines):
            members = [line.removeprefix("member: ") for line in order if "member" in line]
            needs = {"a": Need(order.index("needs: a 2/3") + 1, 2, 3)}
            self.assertEqual(parse("\n".join(order)), Rules(members, 2, "bo", needs))

    def test_each_mistake_is_refused_with_its_line(self):
        label = 'expected "member:", "quorum:", "chair:" or "needs:"'
        for text, expected in [
            ("", 'line 1: expected "member: NAME"'),
            ("quorum: 1\n# member: ann\n", 'line 2: expected "member: NAME"'),
            (MEMBERS + "cy", "line 3: expected a name and a colon"),
            (MEMBERS + "Member: cy", f"line 3: {label}"),
            (MEMBERS + "\ufeff# member: cy", f"line 3: {label}"),
            (HEADING, f"line 1: {label}"),
            ("chair: cy\nmembre: cy\n" + MEMBERS, f"line 2: {label}"),
            (MEMBERS + "# New\rmember: cy", "line 3: a line must end with LF or CR LF"),
            (MEMBERS + "member:", f"line 3: '' isn't a voter's name: {HOW_TO_BEGIN}"),
            (MEMBERS + "member: cy: a", "line 3: 'cy: a' isn't a voter's name"),
            (MEMBERS + "member: ANN", "line 3: 'ANN' is listed twice"),
            (MEMBERS + "quorum: 1\nquorum: 1", 'line 4: a file has only one "quorum:" line'),
            (MEMBERS + "chair: bo\nchair: bo", 'line 4: a file has only one "chair:" line'),
            (MEMBERS + "chair:", f"line 3: '' isn't a voter's name: {HOW_TO_BEGIN}"),
            ("chair: cy\nquorum: 3\n" + MEMBERS, "line 1: 'cy' isn't a member"),
            ("quorum: 3\nchair: cy\n" + MEMBERS, "line 1: the quorum must be from 1 to 2"),
            (MEMBERS + "needs: a 2/3\nneeds: a 2/3", "line 4: 'a' has only one \"needs:\" line"),
            (MEMBERS + "needs: discuss 2/3", "line 3: 'discuss' isn't one of the proposals"),
            (MEMBERS + "needs: a 2/4", "line 3: the fraction must be above 1/2, and at most 1"),
            (MEMBERS + "needs: a 1/0", "line 3: a fraction's numbers must be from 1 to 1000"),
        ]:
            with self.subTest(text):
                self.assertEqual(mistake_in(parse, text), expected)


class Numbers(unittest.TestCase):
    NOT_DIGITS = ["", "two", "+2", "-2", "2.0", "0_2", "2 2", "2 # Both", "\u0662", "\u00b2"]

    def test_the_quorum_is_from_one_to_the_number_of_members(self):
        for size in range(1, 12):
            members = "".join(f"member: m{i}\n" for i in range(size))
            for quorum in range(13):
                refusal = f"line 1: the quorum must be from 1 to {size}"
                self.assertEqual(
                    mistake_in(parse, f"quorum: {quorum}\n{members}"),
                    None if 1 <= quorum <= size else refusal,
                )

    def test_a_fraction_is_above_a_half_and_at_most_one_in_numbers_up_to_1000(self):
        terms = [*range(12), 499, 500, 501, 999, 1000, 1001, 10_000]
        for top in terms:
            for bottom in terms:
                is_allowed = 0 < bottom <= 1000 and Fraction(1, 2) < Fraction(top, bottom) <= 1
                mistake = mistake_in(parse, f"{MEMBERS}needs: a {top}/{bottom}")
                self.assertEqual(mistake is None, is_allowed, f"{top}/{bottom}")

    def test_a_number_is_plain_digits(self):
        for text in self.NOT_DIGITS:
            self.assertEqual(
                mistake_in(parse, f"{MEMBERS}quorum: {text}"),
                "line 3: the quorum must be from 1 to 2",
            )
        needs = [need for text in self.NOT_DIGITS for need in (f"a {text}/3", f"a 2/{text}")]
        for need in needs + ["", "a", "2/3", "a2/3", "a 1", "a 2 / 3", "a 2/3/4", "a b 2/3"]:
            self.assertEqual(
                mistake_in(parse, f"{MEMBERS}needs: {need}"),
                'line 3: expected a proposal and a fraction, as in "needs: amend 2/3"',
            )

    def test_a_number_can_be_of_any_length(self):
        self.assertEqual(parse(f"{MEMBERS}quorum: {'0' * 5000}2").quorum, 2)
        for rule in ["quorum: {}", "needs: a {}/3", "needs: a 2/{}"]:
            mistake = mistake_in(parse, MEMBERS + rule.format("9" * 5000))
            self.assertRegex(mistake, "^line 3: .* from 1 to")


unittest.main()
