#!/usr/bin/env python3
"""Pins down what the older Python module does, faults included."""

import re
import sys
import unittest
from unicodedata import category, name as unicode_name, normalize

from helpers import HEADING, HOW_TO_BEGIN, mistake_in
from council_vote import tally
from reading.ballot_box import Ballot
from reading.vote_file import Vote, parse

# What an editor may show as the end of a line, besides LF.
LINE_BREAKS = "\r\v\f\x1c\x1d\x1e\x85\u2028\u2029"


def is_invisible(char):
    """Goes by Unicode's names for the marks and letters that have no shape of their own."""
    return (category(char) in ("Cc", "Cf") and not char.isspace()) or bool(
        re.search(
            "VARIATION SELECTOR|HANGUL.* FILLER|GRAPHEME JOINER|KHMER VOWEL INHERENT",
            unicode_name(char, ""),
        )
    )


ASSIGNED = [c for c in map(chr, range(sys.maxunicode + 1)) if category(c) not in ("Cn", "Co", "Cs")]
INVISIBLE = list(filter(is_invisible, ASSIGNED))


class Parsing(unittest.TestCase):
    def test_reads_tiers_comments_and_blank_ballots(self):
        text = "\ufeff# Minutes\r\nvote: RFC #7: go?\r\n\r\noptions: a, discuss, c++\r\n"
        text += "Ann Lee : c++>a = discuss\r\nbo:"
        ballots = [Ballot("Ann Lee", [["c++"], ["a", "discuss"]]), Ballot("bo", [])]
        self.assertEqual(parse(text), Vote("RFC #7: go?", ["a", "discuss", "c++"], ballots))

    def test_a_comment_cannot_hide_a_ballot_that_an_editor_shows_on_its_own_line(self):
        for line_break in LINE_BREAKS:
            self.assertEqual(
                mistake_in(parse, f"{HEADING}# Late{line_break}ann: a\nbo: b"),
                "line 3: a line must end with LF or CR LF",
            )

    def test_a_ballot_cannot_run_into_the_next_one(self):
        # The first voter forgot a colon, so read as one line this is a single ballot.
        self.assertEqual(
            mistake_in(parse, f"{HEADING}ann\rbo: a"), "line 3: a line must end with LF or CR LF"
        )

    def test_the_title_cannot_hide_a_ballot(self):
        self.assertEqual(
            mistake_in(parse, "vote: Test\u2028options: a, b\u2028ann: b\noptions: a, b\nbo: a"),
            "line 1: a line must end with LF or CR LF",
        )

    def test_a_file_is_refused_unless_it_reads_the_same_as_the_lines_that_an_editor_shows(self):
        text = "# Minutes: x\nvote: A: b\noptions: a, b:a, c\nAnn Lee: b:a > c = a\nbo:\ncy: a\n"
        for line_break in LINE_BREAKS:
            for at in range(len(text)):
                for rest in (text[at:], text[at + 1 :]):
                    edited = text[:at] + line_break + rest
                    if mistake_in(parse, edited) is None:
                        shown = "\n".join(edited.splitlines())
                        self.assertIsNone(mistake_in(parse, shown), repr(edited))
                        self.assertEqual(parse(edited), parse(shown))

    def test_a_withdrawn_ballot_is_not_counted_when_two_files_are_joined(self):
        # Each file began with a byte-order mark.
        self.assertEqual(
            mistake_in(parse, f"\ufeff{HEADING}ann: a\n\ufeff# bo: b"),
            f"line 4: '\\ufeff# bo' isn't a voter's name: {HOW_TO_BEGIN}",
        )

    def test_discussing_is_always_an_option(self):
        vote = parse("vote: Test\noptions: a, b\nann: discuss")
        self.assertEqual(vote.options, ["a", "b", "discuss"])

    def test_each_mistake_is_refused_with_its_line(self):
        for text, expected in [
            ("", 'line 1: expected "vote: TITLE"'),
            ("options: a\n", 'line 1: expected "vote: TITLE"'),
            ("vote: Test\n", 'line 1: expected "options: NAME, NAME"'),
            ("vote: Test\noptions:", 'line 2: expected "options: NAME, NAME"'),
            ("vote: Test\noptions: a b", "line 2: 'a b' must be one word, without \">\" or \"=\""),
            ("vote: Test\noptions: a,", "line 2: '' must be one word, without \">\" or \"=\""),
            ("vote: Test\noptions: a, A", "line 2: 'A' is listed twice"),
            ("vote: Test\noptions: a, Discuss", "line 2: write 'Discuss' as 'discuss'"),
            (HEADING + "a > b", "line 3: expected a name and a colon"),
            (HEADING + ": a", "line 3: expected a name and a colon"),
            (HEADING + "ann: a >", 'line 3: expected an option on each side of ">" or "="'),
            (HEADING + "ann: c", "line 3: 'c' isn't one of the options"),
            (HEADING + "ann: a > b = a", "line 3: 'a' is ranked twice"),
            (HEADING + "ann: a\n\nAnn: b", "line 5: 'Ann' has already voted"),
            (HEADING + HEADING, 'line 3: a file has only one "vote:" line'),
            (HEADING + "options: a", 'line 3: a file has only one "options:" line'),
            (HEADING + "vote: a", 'line 3: a file has only one "vote:" line'),
            (HEADING + "Options: a", 'line 3: a file has only one "options:" line'),
            (HEADING + "VOTE: a", 'line 3: a file has only one "vote:" line'),
            (HEADING + "ann: a = a", "line 3: 'a' is ranked twice"),
            (HEADING + "ann: a > b > a", "line 3: 'a' is ranked twice"),
            (HEADING + "ann: > a", 'line 3: expected an option on each side of ">" or "="'),
            (HEADING + "ann: a >= b", 'line 3: expected an option on each side of ">" or "="'),
            (HEADING + "ann: a, b", "line 3: 'a, b' isn't one of the options"),
            (HEADING + "ann: a # or b", "line 3: 'a # or b' isn't one of the options"),
            (HEADING + "ann:\nbo: b\nann: a", "line 5: 'ann' has already voted"),
            (HEADING + "Ann: a\nann: a", "line 4: 'ann' has already voted"),
            (HEADING + "# Late\nann: c\nbo: d", "line 4: 'c' isn't one of the options"),
            ("vote:\noptions: a", 'line 1: expected "vote: TITLE"'),
            ("vote: Test\nann: a\noptions: a", 'line 2: expected "options: NAME, NAME"'),
            ("vote: Test\noptions: a, b, a", "line 2: 'a' is listed twice"),
            ("vote: Test\noptions: discuss, discuss", "line 2: 'discuss' is listed twice"),
        ]:
            with self.subTest(text):
                self.assertEqual(mistake_in(parse, text), expected)


class Names(unittest.TestCase):
    # Each pair is one name, typed in two ways.
    SAME_WORDS = [
        ("ann", "ANN"),
        ("stra\u00dfe", "STRASSE"),
        ("caf\u00e9", "cafe\u0301"),
        ("caf\u00e9", "CAFE\u0301"),
        ("vi\u1ec7t", "vie\u0302\u0323t"),
        ("ann", "\uff41\uff4e\uff4e"),
        ("\u03c0\u03b1\u0390", "\u03a0\u0391\u03aa\u0301"),  # No capital has both accents.
        ("ann\u2764", "ann\u2764\ufe0f"),  # Some keyboards add a selector to an emoji.
    ]
    SAME_BUT_FOR_SPACING = [
        ("Ann Lee", "Ann   Lee"),
        ("Ann Lee", "Ann\tLee"),
        ("Ann Lee", "Ann\u00a0Lee"),
        ("Ann Lee", "  ann lee "),
        ("Ann Lee", "Ann \u200b Lee"),
        ("ann", "ann\u200b"),
        ("ann", "\ufeffann"),
        ("ann", "ann\x7f"),
    ]

    def test_a_voter_cannot_vote_again_by_retyping_their_name(self):
        for pair in self.SAME_WORDS + self.SAME_BUT_FOR_SPACING:
            for first, second in (pair, reversed(pair)):
                self.assertEqual(
                    mistake_in(parse, f"{HEADING}{first}: a\n{second}: b"),
                    f"line 4: {second.strip()!r} has already voted",
                )

    def test_no_letter_lets_a_voter_vote_again_in_capitals_or_with_its_accents_apart(self):
        for letter in filter(str.isalpha, map(chr, range(sys.maxunicode + 1))):
            if letter == "\u0131":  # The Turkish dotless i shares a capital with another letter.
                continue
            folded = letter.casefold()
            retypings = {normalize("NFD", letter), folded, normalize("NFC", folded.upper())}
            for retyped in retypings - {letter}:
                self.assertEqual(
                    mistake_in(parse, f"{HEADING}{letter}: a\n{retyped}: b"),
                    f"line 4: {retyped!r} has already voted",
                )

    def test_adding_a_character_makes_a_new_voter_just_when_it_can_be_seen(self):
        for char in ASSIGNED:
            if char != ":" and not char.isspace() and "," not in normalize("NFKC", char):
                retyped = f"an{char}n"
                self.assertEqual(
                    mistake_in(parse, f"{HEADING}ann: a\n{retyped}: b"),
                    f"line 4: {retyped!r} has already voted" if is_invisible(char) else None,
                )

    def test_what_looks_like_a_comment_or_has_no_name_is_never_a_ballot(self):
        for char in INVISIBLE:
            for voter in (char, f"{char} {char}", f"{char}#bo", f"{char} # Late"):
                self.assertEqual(
                    mistake_in(parse, f"{HEADING}{voter}: a"),
                    f"line 3: {voter!r} isn't a voter's name: {HOW_TO_BEGIN}",
                )

    def test_no_invisible_character_makes_a_new_option(self):
        for char in INVISIBLE:
            for options in (f"a, a{char}", f"a, discuss{char}", f"a, {char}"):
                mistake = mistake_in(parse, f"vote: Test\noptions: {options}")
                self.assertIsNotNone(mistake, ascii(options))

    def test_an_option_cannot_be_listed_again_by_retyping_it(self):
        for pair in self.SAME_WORDS:
            for first, second in (pair, reversed(pair)):
                self.assertEqual(
                    mistake_in(parse, f"vote: Test\noptions: {first}, {second}"),
                    f"line 2: {second!r} is listed twice",
                )

    def test_a_ballot_must_spell_an_option_exactly(self):
        for pair in self.SAME_WORDS:
            for listed, ranked in (pair, reversed(pair)):
                self.assertEqual(
                    mistake_in(parse, f"vote: Test\noptions: {listed}\nbo: {ranked}"),
                    f"line 3: {ranked!r} isn't one of the options",
                )

    def test_different_names_are_accepted_as_they_were_typed(self):
        names = ["rene", "Ren\u00e9", "rene\u0300", "c", "c++", "c#", "\u674e", "voter", "a"]
        ballots = "".join(f"{name}: {name}\n" for name in names)
        self.assertEqual(
            parse(f"vote: Test\noptions: {', '.join(names)}\n{ballots}"),
            Vote("Test", names + ["discuss"], [Ballot(name, [[name]]) for name in names]),
        )

    def test_an_option_cannot_hold_a_mark_a_space_or_a_control_character(self):
        controls = [chr(code) for code in [*range(0x20), *range(0x7F, 0xA0)] if chr(code) != "\n"]
        for mark in [">", "=", " ", "\u00a0", "\u200b", "\u2028", "\u202e", *controls]:
            name = f"a{mark}b"
            expected = f'line 2: {name!r} must be one word, without ">" or "="'
            if mark in LINE_BREAKS:
                expected = "line 2: a line must end with LF or CR LF"
            self.assertEqual(mistake_in(parse, f"vote: Test\noptions: c, {name}"), expected)


class Tallying(unittest.TestCase):
    def test_the_most_contests_won_decides(self):
        result = tally(["a", "b", "c"], [[["b"], ["a", "c"]], [["b"], ["c"], ["a"]]])
        self.assertEqual(result, ("b", [[0, 0, 0], [2, 0, 2], [1, 0, 0]]))

    def test_unranked_options_are_ignored(self):
        self.assertEqual(tally(["a", "b"], [[["a"]], [["a"]], [["b"], ["a"]]]).winner, "b")

    def test_a_shared_lead_goes_to_the_first_listed(self):
        rankings = [[["a"], ["b"]], [["b"], ["a"]]]
        self.assertEqual(tally(["a", "b"], rankings).winner, "a")
        self.assertEqual(tally(["b", "a"], rankings).winner, "b")


unittest.main()
