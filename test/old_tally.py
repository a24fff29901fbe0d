#!/usr/bin/env python3
"""Pins down what the council's old tally does, faults included."""

import unittest

import helpers  # It sets up the import path.
from council_vote import tally


class Tallying(unittest.TestCase):
    def test_the_most_contests_won_decides(self):
        result = tally(["a", "b", "c"], [[["b"], ["a", "c"]], [["b"], ["c"], ["a"]]])
        self.assertEqual(result, ("b", [[0, 0, 0], [2, 0, 2], [1, 0, 0]]))

    def test_unranked_options_are_ignored(self):
        self.assertEqual(tally(["a", "b"], [[["a"]], [["a"]], [["b"], ["a"]]]).winner, "b")

    def test_a_shared_lead_goes_to_the_first_listed(self):
        rankings = [[["a"], ["b"]], [["b"], ["a"]]]
        self.assertEqual(tally(["a", "b"], rankings).winner, "a")
        self.assertEqual(tally(["b", "a"], rankings).winner, "b")


unittest.main()
