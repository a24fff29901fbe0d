#!/usr/bin/env python3
"""Runs each command that README.md shows after a $, and expects just the output that it shows."""

import os
import re
import subprocess
import unittest
from textwrap import dedent

from helpers import ROOT

PROGRAM = os.environ["PROGRAM"]

# An indented command, and the indented or blank lines up to the next command or paragraph.
EXAMPLE = re.compile(r"^    \$ (.*)\n((?:    (?!\$ ).*\n|\n)*)", re.MULTILINE)


class Examples(unittest.TestCase):
    maxDiff = None

    def test_each_command_prints_what_is_shown(self):
        examples = EXAMPLE.findall((ROOT / "README.md").read_text(encoding="utf-8"))
        self.assertTrue(examples)
        for command, shown in examples:
            words = [PROGRAM if word == "tmp/main" else word for word in command.split()]
            with self.subTest(command):
                run = subprocess.run(words, cwd=ROOT, capture_output=True, encoding="utf-8")
                expected = dedent(shown).rstrip("\n") + "\n"
                self.assertEqual((run.returncode, run.stderr), (0, ""))
                self.assertEqual(run.stdout, expected)


unittest.main()
