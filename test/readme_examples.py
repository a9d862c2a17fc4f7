#!/usr/bin/env python3
"""Checks that the built program does what README.md shows."""

import re
import sys
import unittest
from textwrap import dedent

sys.dont_write_bytecode = True

from program import PROJECT, color_table, example, printed_rows, run, run_with

CARNIVAL = PROJECT / "examples/carnival.json"
BOLTS = PROJECT / "examples/bolts.json"


def widest_gold(job):
    gold = [rows for rows in printed_rows(run(job, "--buy")) if rows.color == "gold"]
    return max(float(pieces.placement.split()[0]) for rows in gold for pieces in rows.pieces)


class ReadmeExamples(unittest.TestCase):
    def assert_begins_as_shown(self, *arguments):
        readme = (PROJECT / "README.md").read_text()
        _, command, after = readme.partition(f"$ tmp/main {' '.join(arguments)}\n")
        self.assertTrue(command, "README.md doesn't show this command")
        shown = dedent(re.match(r"(?:\n?    .*\n)+", after)[0])
        page = run_with(*arguments[:-1], PROJECT / arguments[-1])
        self.assertEqual(page[: len(shown)], shown)

    def test_the_report_begins_as_shown(self):
        self.assert_begins_as_shown("examples/carnival.json")

    def test_only_all_rows_shows_the_color_that_has_enough(self):
        self.assertEqual(run_with(CARNIVAL).count("\nCutting rows in "), 2)
        self.assertEqual(run_with("--all-rows", CARNIVAL).count("\nCutting rows in "), 3)

    def test_the_shopping_list_begins_as_shown(self):
        self.assert_begins_as_shown("--buy", "examples/bolts.json")

    def test_the_bands_are_stacked_as_shown(self):
        self.assert_begins_as_shown("--buy", "examples/bands.json")

    def test_the_fields_for_buy_only_add_a_last_line_to_the_report(self):
        last_line = "\nBolts, shelf and shrinkage aren't counted here: see --buy.\n"
        self.assertEqual(run_with(BOLTS), run_with(CARNIVAL) + last_line)

    def test_a_wider_selvage_gives_narrower_strips_and_the_same_old_estimate(self):
        job = example("bolts.json")
        self.assertEqual(widest_gold(job), 148.0)
        job["fabrics"]["gold"]["selvage_cm"] = 3
        self.assertEqual(widest_gold(job), 144.0)
        self.assertEqual(color_table(run(job))["gold"][0], "153.390 m")


unittest.main()
