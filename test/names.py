#!/usr/bin/env python3
"""Tests that only one person's name counts as a voter or a member, however it's typed."""

import sys
import unittest
from datetime import date
from itertools import product
from string import punctuation
from unicodedata import category, normalize

from helpers import HEADING, mistake_in
from reading import rules_file, vote_file
from reading.ballot_box import Ballot
from reading.names import name_key

PEOPLE = [
    *["ann", "Bo Li", "O'Neil", "@cy", "7of9", "\u674e"],
    *["Ann (Sentry)", "Ann (sent)", "Millicent Sent Lee", "Jo Winner", "results"],
]
CHARACTERS = list(map(chr, range(sys.maxunicode + 1)))

SPACES = ["  ", "\t", "\u00a0", "\u3000", "\u2800"]
INVISIBLE = ["\x00", "\u00ad", "\u200b", "\u3164", "\ufe0f", "\u2065", "\ufff0", "\U000e0080"]


def retypings(text):
    """Returns ways to type the text that all compare alike."""
    wide = "".join(chr(ord(char) + 0xFEE0) if "!" <= char <= "~" else char for char in text)
    return [
        *[text, text.upper(), wide],
        *[space + text.replace(" ", space) + space for space in SPACES],
        *[mark + mark.join(text) + mark for mark in INVISIBLE],
    ]


def mistakes_with(name):
    """Puts the name on line 3, in each place that takes one. Returns each mistake, or None."""
    replaced = f"{HEADING}{name}: a (sent 2027-01-04)\n{name}: b (sent 2027-01-06)"
    return [
        mistake_in(vote_file.parse, f"{HEADING}{name}: a"),
        mistake_in(vote_file.parse, f"{HEADING}{name}:"),
        mistake_in(vote_file.parse, replaced),
        mistake_in(vote_file.parse_to_decide, f"{HEADING}{name}: a", [name]),
        mistake_in(rules_file.parse, f"member: zed\n\nmember: {name}"),
        mistake_in(rules_file.parse, f"member: zed\n\nchair: {name}"),
    ]


class Names(unittest.TestCase):
    def assert_refused(self, name, advice):
        for typed in retypings(name):
            for mistake in mistakes_with(typed):
                self.assertRegex(str(mistake), f"^line 3: .*{advice}", ascii(typed))

    def test_one_person_can_vote_be_a_member_and_chair(self):
        for name in PEOPLE:
            for typed in retypings(name):
                rules = rules_file.parse(f"member: {name}\nchair: {typed}")
                vote = vote_file.parse_to_decide(f"{HEADING}{typed}: a", rules.members)
                self.assertEqual((rules.chair, vote.ballots), (name, [Ballot(name, [["a"]])]))

    def test_a_list_of_people_never_counts_as_one(self):
        commas = [char for char in CHARACTERS if normalize("NFKC", char) == ","]
        for first, second, comma in product(PEOPLE, PEOPLE, commas):
            for listed in ("{0}{2}{1}", "{0}{2} {1}", "{0} {2} {1} and di", "{0}{2}"):
                self.assert_refused(listed.format(first, second, comma), "each person needs a line")

    def test_a_new_ballot_replaces_the_old_one_or_is_refused_wherever_its_date_is(self):
        for name, sent in product(PEOPLE, retypings("(sent 2027-01-06)")):
            first, ballot = f"{HEADING}{name}: a (sent 2027-01-04)\n", f"{name}: b > a "
            for at in range(len(ballot) + 1):
                text = first + ballot[:at] + sent + ballot[at:]
                if mistake := mistake_in(vote_file.parse, text):
                    self.assertRegex(mistake, "^line 4: ")
                else:
                    last = Ballot(name, [["b"], ["a"]], date(2027, 1, 6))
                    self.assertEqual(vote_file.parse(text).ballots, [last])

    def test_a_date_is_never_part_of_a_name(self):
        dates = ["(sent 2027-01-06)", "(sent 2027-01-06", "(sent Jan 6, 2027)", "(sent late)"]
        for name, sent, place in product(PEOPLE, dates, ["{0} {1}", "{0}{1}", "{1} {0}"]):
            self.assert_refused(place.format(name, sent), "the date goes at the end")

    def test_a_name_begins_with_a_letter_or_a_digit_of_any_script_or_an_at_sign(self):
        # Those that compare as something else are left to `retypings`.
        for char in CHARACTERS:
            if char not in "#:" and name_key(char) == char:
                mistake = mistake_in(vote_file.parse, f"{HEADING}{char}ann: a")
                is_name = char == "@" or category(char)[0] in "LN"
                self.assertEqual(mistake is None, is_name, ascii(char))

    def test_a_ballot_that_is_marked_as_a_note_never_counts(self):
        marks = ["//", "--", "/*", "<!--", "~~", "\u2022", "\u2014", "\u2717", "\u0336"]
        marks += [mark for mark in punctuation if mark not in "#:@"]
        for mark, space, name in product(marks, ["", " "], PEOPLE):
            self.assert_refused(mark + space + name, 'a note begins with "#"')

    def test_a_footer_never_counts(self):
        for label in ["result", "winner", "absent"]:
            self.assert_refused(label, 'a note begins with "#"')

    def test_a_name_that_breaks_several_rules_gets_the_advice_of_the_first(self):
        self.assert_refused("(sent Jan 6, 2027) ann", "the date goes at the end of a ballot$")
        self.assert_refused("-ann, bo", "and a name with a letter")
        mistake = mistake_in(rules_file.parse, "member: ann: a, bo")
        self.assertRegex(mistake, "each person needs a line$")

    def test_the_rules_for_names_are_not_for_options(self):
        options = ["result", "Winner", "absent", "-a", "//", "(sent", "#1", "discuss"]
        vote = vote_file.parse_to_decide(
            f"vote: Test\noptions: {', '.join(options)}\nann: {' = '.join(options)}", ["ann"]
        )
        self.assertEqual(vote.ballots, [Ballot("ann", [options])])

    def test_no_kind_of_space_is_part_of_an_option(self):
        for space in SPACES:
            for options in (f"a{space}b", f"a, a{space}", f"a, {space}a", f"a, {space}"):
                mistake = mistake_in(vote_file.parse, f"vote: Test\noptions: {options}")
                self.assertRegex(str(mistake), "^line 2: ", ascii(options))


unittest.main()
