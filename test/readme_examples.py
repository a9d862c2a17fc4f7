#!/usr/bin/env python3
"""Checks that the built program does what README.md shows."""

import sys
import unittest
from textwrap import dedent

sys.dont_write_bytecode = True

from program import PROJECT, color_table, example, printed_rows, run, run_with

CARNIVAL = PROJECT / "examples/carnival.json"
BOLTS = PROJECT / "examples/bolts.json"


def widest_gold(job):
    gold = [rows for rows in printed_rows(run(job, "--buy")) if rows.color == "gold"]
    return max(float(pieces.placement.split()[0]) for rows in gold for pieces in rows.pieces)


class ReadmeExamples(unittest.TestCase):
    def assert_begins(self, page, expected):
        lines = dedent(expected).strip("\n").splitlines()
        self.assertEqual(page.splitlines()[: len(lines)], lines)

    def test_the_report_begins_as_shown(self):
        self.assert_begins(run_with(CARNIVAL), """
            Color      Old estimate  Cutting length      Difference
            crimson        49.750 m       118.988 m  69.238 m SHORT
            turquoise      96.440 m       127.234 m  30.794 m SHORT
            gold          153.390 m       148.570 m   4.820 m spare

            3 of 3 orders would have run short
        """)

    def test_only_all_rows_shows_the_color_that_has_enough(self):
        self.assertEqual(run_with(CARNIVAL).count("\nCutting rows in "), 2)
        self.assertEqual(run_with("--all-rows", CARNIVAL).count("\nCutting rows in "), 3)

    def test_the_shopping_list_begins_as_shown(self):
        self.assert_begins(run_with("--buy", BOLTS), """
            Color      From shelf   Whole bolts  Cut length     To buy
            crimson       0.000 m  4 x 25.000 m    22.827 m  122.827 m
            turquoise     0.000 m  5 x 25.000 m     6.500 m  131.500 m
            gold          5.105 m  5 x 25.000 m    23.500 m  148.500 m

            Cutting rows in crimson (136.0 cm usable, one way)
            Bolt 1: 25.000 m, 24.250 m washed, 0.010 m left
             Rows  Starting at     Each  Pieces in each row  Across x along
             1-42      0.000 m  57.0 cm  1 x L flare         95.3 x 57.0 cm
            43-47     23.940 m   6.0 cm  1 x L waistband     98.6 x 6.0 cm
        """)

    def test_the_fields_for_buy_only_add_a_last_line_to_the_report(self):
        last_line = "\nBolts, shelf and shrinkage aren't counted here: see --buy.\n"
        self.assertEqual(run_with(BOLTS), run_with(CARNIVAL) + last_line)

    def test_a_wider_selvage_gives_narrower_strips_and_the_same_old_estimate(self):
        job = example("bolts.json")
        self.assertEqual(widest_gold(job), 148.0)
        job["fabrics"]["gold"]["selvage_cm"] = 3
        self.assertEqual(widest_gold(job), 144.0)
        self.assertEqual(color_table(run(job))["gold"][0], "153.390 m")


unittest.main()
