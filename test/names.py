#!/usr/bin/env python3
"""Tests when two names are the same, and which names people and options can have."""

import re
import sys
import unittest
from datetime import date
from itertools import permutations, product
from string import punctuation
from unicodedata import category, name as unicode_name, normalize

from helpers import HEADING, HOW_TO_BEGIN, LINE_BREAKS, mistake_in
from reading import rules_file, vote_file
from reading.ballot_box import Ballot
from reading.names import name_key
from reading.vote_file import Vote


def is_invisible(char):
    """Goes by Unicode's names for the marks and letters that have no shape of their own."""
    return (category(char) in ("Cc", "Cf") and not char.isspace()) or bool(
        re.search(
            "VARIATION SELECTOR|HANGUL.* FILLER|GRAPHEME JOINER|KHMER VOWEL INHERENT",
            unicode_name(char, ""),
        )
    )


CHARACTERS = list(map(chr, range(sys.maxunicode + 1)))
ASSIGNED = [char for char in CHARACTERS if category(char) not in ("Cn", "Co", "Cs")]
ASSIGNED_INVISIBLE = list(filter(is_invisible, ASSIGNED))

# A few of each kind to retype names with. The last three marks aren't assigned.
SPACES = ["  ", "\t", "\u00a0", "\u3000", "\u2800"]
HIDDEN_MARKS = ["\x00", "\u00ad", "\u200b", "\u3164", "\ufe0f", "\u2065", "\ufff0", "\U000e0080"]

PEOPLE = [
    *["ann", "Bo Li", "O'Neil", "@cy", "7of9", "\u674e"],
    *["Ann (Sentry)", "Ann (sent)", "Millicent Sent Lee", "Jo Winner", "results"],
]

# Each pair is one name, typed in two ways.
SAME_WORDS = [
    ("ann", "ANN"),
    ("stra\u00dfe", "STRASSE"),
    ("caf\u00e9", "cafe\u0301"),
    ("caf\u00e9", "CAFE\u0301"),
    ("vi\u1ec7t", "vie\u0302\u0323t"),
    ("ann", "\uff41\uff4e\uff4e"),
    ("\u03c0\u03b1\u0390", "\u03a0\u0391\u03aa\u0301"),  # No capital has both accents.
    ("ann\u2764", "ann\u2764\ufe0f"),  # Some keyboards add a selector to an emoji.
]
SAME_BUT_FOR_SPACING = [
    ("Ann Lee", "Ann   Lee"),
    ("Ann Lee", "Ann\tLee"),
    ("Ann Lee", "Ann\u00a0Lee"),
    ("Ann Lee", "  ann lee "),
    ("Ann Lee", "Ann \u200b Lee"),
    ("ann", "ann\u200b"),
    ("ann", "\ufeffann"),
    ("ann", "ann\x7f"),
]


def retypings(text):
    """Returns ways to type the text that all compare alike."""
    wide = "".join(chr(ord(char) + 0xFEE0) if "!" <= char <= "~" else char for char in text)
    return [
        *[text, text.upper(), wide],
        *[space + text.replace(" ", space) + space for space in SPACES],
        *[mark + mark.join(text) + mark for mark in HIDDEN_MARKS],
    ]


def mistakes_with(name):
    """Puts the name on line 3, in each place that takes one. Returns each mistake, or None."""
    replaced = f"{HEADING}{name}: a (sent 2027-01-04)\n{name}: b (sent 2027-01-06)"
    return [
        mistake_in(vote_file.parse, f"{HEADING}{name}: a"),
        mistake_in(vote_file.parse, f"{HEADING}{name}:"),
        mistake_in(vote_file.parse, replaced),
        mistake_in(vote_file.parse_to_decide, f"{HEADING}{name}: a", [name]),
        mistake_in(rules_file.parse, f"member: zed\n\nmember: {name}"),
        mistake_in(rules_file.parse, f"member: zed\n\nchair: {name}"),
    ]


class TellingVotersApart(unittest.TestCase):
    def test_a_voter_cannot_vote_again_by_retyping_their_name(self):
        for pair in SAME_WORDS + SAME_BUT_FOR_SPACING:
            for first, second in (pair, reversed(pair)):
                self.assertEqual(
                    mistake_in(vote_file.parse, f"{HEADING}{first}: a\n{second}: b"),
                    f"line 4: {second.strip()!r} has already voted",
                )

    def test_no_letter_lets_a_voter_vote_again_in_capitals_or_with_its_accents_apart(self):
        for letter in filter(str.isalpha, CHARACTERS):
            if letter == "\u0131":  # The Turkish dotless i shares a capital with another letter.
                continue
            folded = letter.casefold()
            other_forms = {normalize("NFD", letter), folded, normalize("NFC", folded.upper())}
            for retyped in other_forms - {letter}:
                self.assertEqual(
                    mistake_in(vote_file.parse, f"{HEADING}{letter}: a\n{retyped}: b"),
                    f"line 4: {retyped!r} has already voted",
                )

    def test_adding_a_character_makes_a_new_voter_just_when_it_can_be_seen(self):
        for char in ASSIGNED:
            if char != ":" and not char.isspace() and "," not in normalize("NFKC", char):
                retyped = f"an{char}n"
                self.assertEqual(
                    mistake_in(vote_file.parse, f"{HEADING}ann: a\n{retyped}: b"),
                    f"line 4: {retyped!r} has already voted" if is_invisible(char) else None,
                )

    def test_different_names_are_accepted_as_they_were_typed(self):
        names = ["rene", "Ren\u00e9", "rene\u0300", "c", "c++", "c#", "\u674e", "voter", "a"]
        ballots = "".join(f"{name}: {name}\n" for name in names)
        self.assertEqual(
            vote_file.parse(f"vote: Test\noptions: {', '.join(names)}\n{ballots}"),
            Vote("Test", names + ["discuss"], [Ballot(name, [[name]]) for name in names]),
        )


class WhatCountsAsAPerson(unittest.TestCase):
    def assert_refused(self, name, advice):
        for typed in retypings(name):
            for mistake in mistakes_with(typed):
                self.assertRegex(str(mistake), f"^line 3: .*{advice}", ascii(typed))

    def test_one_person_can_vote_be_a_member_and_chair(self):
        for name in PEOPLE:
            for typed in retypings(name):
                rules = rules_file.parse(f"member: {name}\nchair: {typed}")
                vote = vote_file.parse_to_decide(f"{HEADING}{typed}: a", rules.members)
                self.assertEqual((rules.chair, vote.ballots), (name, [Ballot(name, [["a"]])]))

    def test_a_list_of_people_never_counts_as_one(self):
        commas = [char for char in CHARACTERS if normalize("NFKC", char) == ","]
        for first, second, comma in product(PEOPLE, PEOPLE, commas):
            for listed in ("{0}{2}{1}", "{0}{2} {1}", "{0} {2} {1} and di", "{0}{2}"):
                self.assert_refused(listed.format(first, second, comma), "each person needs a line")

    def test_a_new_ballot_replaces_the_old_one_or_is_refused_wherever_its_date_is(self):
        for name, sent in product(PEOPLE, retypings("(sent 2027-01-06)")):
            first, ballot = f"{HEADING}{name}: a (sent 2027-01-04)\n", f"{name}: b > a "
            for at in range(len(ballot) + 1):
                text = first + ballot[:at] + sent + ballot[at:]
                if mistake := mistake_in(vote_file.parse, text):
                    self.assertRegex(mistake, "^line 4: ")
                else:
                    last = Ballot(name, [["b"], ["a"]], date(2027, 1, 6))
                    self.assertEqual(vote_file.parse(text).ballots, [last])

    def test_a_date_is_never_part_of_a_name(self):
        dates = ["(sent 2027-01-06)", "(sent 2027-01-06", "(sent Jan 6, 2027)", "(sent late)"]
        for name, sent, place in product(PEOPLE, dates, ["{0} {1}", "{0}{1}", "{1} {0}"]):
            self.assert_refused(place.format(name, sent), "the date goes at the end")

    def test_a_name_begins_with_a_letter_or_a_digit_of_any_script_or_an_at_sign(self):
        # Those that compare as something else are left to `retypings`.
        for char in CHARACTERS:
            if char not in "#:" and name_key(char) == char:
                mistake = mistake_in(vote_file.parse, f"{HEADING}{char}ann: a")
                is_name = char == "@" or category(char)[0] in "LN"
                self.assertEqual(mistake is None, is_name, ascii(char))

    def test_a_ballot_that_is_marked_as_a_note_never_counts(self):
        marks = ["//", "--", "/*", "<!--", "~~", "\u2022", "\u2014", "\u2717", "\u0336"]
        marks += [mark for mark in punctuation if mark not in "#:@"]
        for mark, space, name in product(marks, ["", " "], PEOPLE):
            self.assert_refused(mark + space + name, 'a note begins with "#"')

    def test_what_looks_like_a_comment_or_has_no_name_is_never_a_ballot(self):
        for char in ASSIGNED_INVISIBLE:
            for voter in (char, f"{char} {char}", f"{char}#bo", f"{char} # Late"):
                self.assertEqual(
                    mistake_in(vote_file.parse, f"{HEADING}{voter}: a"),
                    f"line 3: {voter!r} isn't a voter's name: {HOW_TO_BEGIN}",
                )

    def test_a_footer_never_counts(self):
        for label in ["result", "winner", "absent"]:
            self.assert_refused(label, 'a note begins with "#"')

    def test_a_name_that_breaks_several_rules_gets_the_advice_of_the_first(self):
        self.assert_refused("(sent Jan 6, 2027) ann", "the date goes at the end of a ballot$")
        self.assert_refused("-ann, bo", "and a name with a letter")
        mistake = mistake_in(rules_file.parse, "member: ann: a, bo")
        self.assertRegex(mistake, "each person needs a line$")


class MatchingMembers(unittest.TestCase):
    NAMES = [
        *["ann", "ANN", "\uff41nn", "an\u200bn", "an\x1bn", "an n", "An \t N", "anne"],
        *["caf\u00e9", "CAFE\u0301", "cafe", "stra\u00dfe", "STRASSE", "a\uff1ab", "c#", "a, b"],
        *["member", "chair", "discuss", "vote", "Options"],
        *["\u200b", "\u200b#bo", "\uff03bo", "#bo"],
    ]

    @staticmethod
    def can_all_vote(names):
        text = HEADING + "".join(f"{name}: a\n" for name in names)
        is_accepted = mistake_in(vote_file.parse, text) is None
        return is_accepted and len(vote_file.parse(text).ballots) == len(names)

    def test_members_can_be_listed_just_when_they_could_all_vote(self):
        for names in permutations(self.NAMES, 2):
            mistake = mistake_in(rules_file.parse, "".join(f"member: {name}\n" for name in names))
            self.assertEqual(mistake is None, self.can_all_vote(names), names)

    def test_a_ballot_is_a_members_just_when_the_member_could_not_vote_as_well(self):
        allowed = [name for name in self.NAMES if self.can_all_vote([name])]
        for member, voter in product(allowed, repeat=2):
            text = f"{HEADING}{voter}: a"
            if self.can_all_vote([member, voter]):
                mistake = mistake_in(vote_file.parse_to_decide, text, [member])
                self.assertEqual(mistake, f"line 3: {voter!r} isn't a member")
            else:
                vote = vote_file.parse_to_decide(text, [member])
                self.assertEqual(vote.ballots, [Ballot(member, [["a"]])])


class NamingOptions(unittest.TestCase):
    def test_an_option_cannot_hold_a_mark_a_space_or_a_control_character(self):
        controls = [chr(code) for code in [*range(0x20), *range(0x7F, 0xA0)] if chr(code) != "\n"]
        for mark in [">", "=", " ", "\u00a0", "\u200b", "\u2028", "\u202e", *controls]:
            name = f"a{mark}b"
            expected = f'line 2: {name!r} must be one word, without ">" or "="'
            if mark in LINE_BREAKS:
                expected = "line 2: a line must end with LF or CR LF"
            mistake = mistake_in(vote_file.parse, f"vote: Test\noptions: c, {name}")
            self.assertEqual(mistake, expected)

    def test_no_kind_of_space_is_part_of_an_option(self):
        for space in SPACES:
            for options in (f"a{space}b", f"a, a{space}", f"a, {space}a", f"a, {space}"):
                mistake = mistake_in(vote_file.parse, f"vote: Test\noptions: {options}")
                self.assertRegex(str(mistake), "^line 2: ", ascii(options))

    def test_no_invisible_character_makes_a_new_option(self):
        for char in ASSIGNED_INVISIBLE:
            for options in (f"a, a{char}", f"a, discuss{char}", f"a, {char}"):
                mistake = mistake_in(vote_file.parse, f"vote: Test\noptions: {options}")
                self.assertIsNotNone(mistake, ascii(options))

    def test_an_option_cannot_be_listed_again_by_retyping_it(self):
        for pair in SAME_WORDS:
            for first, second in (pair, reversed(pair)):
                self.assertEqual(
                    mistake_in(vote_file.parse, f"vote: Test\noptions: {first}, {second}"),
                    f"line 2: {second!r} is listed twice",
                )

    def test_a_ballot_must_spell_an_option_exactly(self):
        for pair in SAME_WORDS:
            for listed, ranked in (pair, reversed(pair)):
                self.assertEqual(
                    mistake_in(vote_file.parse, f"vote: Test\noptions: {listed}\nbo: {ranked}"),
                    f"line 3: {ranked!r} isn't one of the options",
                )

    def test_the_rules_for_names_are_not_for_options(self):
        options = ["result", "Winner", "absent", "-a", "//", "(sent", "#1", "discuss"]
        vote = vote_file.parse_to_decide(
            f"vote: Test\noptions: {', '.join(options)}\nann: {' = '.join(options)}", ["ann"]
        )
        self.assertEqual(vote.ballots, [Ballot("ann", [options])])


unittest.main()
