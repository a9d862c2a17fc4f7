#!/usr/bin/env python3
"""Checks the older estimator by itself, against sums that were done by hand."""

import sys
import unittest
from pathlib import Path

sys.dont_write_bytecode = True
sys.path.insert(0, str(Path(__file__).resolve().parent.parent / "legacy"))

from estimator import Batch, Circle, Design, Ruffle, estimate, length_to_buy, tier_areas


class OldEstimator(unittest.TestCase):
    def test_it_divides_by_the_width_and_adds_a_tenth(self):
        self.assertEqual(length_to_buy(100_000, 100), 1100)
        self.assertEqual(length_to_buy(100_001, 100), 1101)

    def test_each_ruffle_gathers_onto_the_one_above(self):
        design = Design([Ruffle(2), Ruffle(1.5)], seam=1, hem=3)
        self.assertEqual(tier_areas(design, 70, [20, 30]), [140 * 22, 210 * 34])

    def test_a_circle_is_a_ring_and_widens_the_next_tier(self):
        design = Design([Circle(360), Ruffle(2)], seam=0, hem=0)
        ring, ruffle = tier_areas(design, 62.832, [40, 10])  # The radii are 10 and 50.
        self.assertAlmostEqual(ring, 7539.8, places=1)
        self.assertAlmostEqual(ruffle, 6283.2, places=1)

    def test_areas_are_added_up_by_color(self):
        design = Design([Ruffle(2), Ruffle(2)], seam=0, hem=0)
        batches = [Batch(3, 50, [10, 10], ["red", "gold"]), Batch(1, 50, [10, 10], ["red", "red"])]
        widths = {"red": 100, "gold": 50, "blue": 100}
        self.assertEqual(estimate(design, batches, widths), {"red": 66, "gold": 132, "blue": 0})


unittest.main()
