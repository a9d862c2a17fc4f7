#!/usr/bin/env python3
"""Runs the built program on jobs with very many skirts or sizes."""

import sys
import unittest
from collections import Counter

sys.dont_write_bytecode = True

from program import color_table, each_piece, example, printed_rows, run

CUSTOMERS = 3000
BILLION = 1_000_000_000
AT_ONCE = 10  # seconds


def waist_millimeters(customer):
    return 550 + customer % 601


def bespoke_job(band_color="crimson"):
    """It's the number of sizes that takes time, so here each customer is measured separately."""
    job = example("carnival.json")
    job["sizes"] = {
        f"size {n}": {
            "waist_cm": waist_millimeters(n) / 10,
            "depths_cm": [4, 30 + n % 23, 15 + n % 11, 8 + n % 7],
        }
        for n in range(CUSTOMERS)
    }
    colors = [band_color, "crimson", "turquoise", "gold"]
    job["orders"] = {f"order {n}": {"colors": colors, "skirts": {f"size {n}": 1}} for n in range(CUSTOMERS)}
    return job


class ManySizes(unittest.TestCase):
    def assert_four_segments_each(self, page):
        segments = Counter(label for label, _ in each_piece(page) if label.endswith(" flare"))
        self.assertEqual(segments, {f"size {n} flare": 4 for n in range(CUSTOMERS)})

    def test_the_report_counts_every_order(self):
        self.assertRegex(run(bespoke_job()), r"(?m) of 3,000 orders would have run short$")

    def test_the_rows_have_everyones_segments_and_add_up_to_the_cutting_lengths(self):
        page = run(bespoke_job(), "--all-rows")
        self.assert_four_segments_each(page)

        millimeters = Counter()
        for rows in printed_rows(page):
            millimeters[rows.color] += rows.count * rows.millimeters
        self.assertEqual(
            {color: f"{length / 1000:.3f} m" for color, length in millimeters.items()},
            {color: cutting_length for color, (_, cutting_length, _) in color_table(page).items()},
        )

    def test_the_bolts_have_everyones_segments(self):
        job = bespoke_job()
        for fabric in job["fabrics"].values():
            fabric.update(bolt_cm=2500, shrink_percent=3)
        self.assert_four_segments_each(run(job, "--buy"))

    def test_everyone_gets_a_band_in_one_piece_which_is_only_sideways_if_it_has_to_be(self):
        job = bespoke_job(band_color="black")
        job["design"]["tiers"][0]["one_piece"] = True
        job["fabrics"]["black"] = {"width_cm": 90, "selvage_cm": 1, "one_way": False}

        expected = []
        for n in range(CUSTOMERS):
            cut = ((waist_millimeters(n) * 105 + 99) // 100 + 20) / 10
            placement = f"{cut} x 6.0 cm" if cut <= 88 else f"6.0 x {cut} cm sideways"
            expected.append((f"size {n} waistband", placement))
        pieces = each_piece(run(job, "--all-rows"))
        self.assertCountEqual([piece for piece in pieces if piece[0].endswith(" waistband")], expected)


def billion_ruffles(waist_cm, bolt_cm, **tier):
    """Each skirt is one ruffle, cut 40 cm deep from cloth that has 102 cm between its selvages."""
    tiers = [{"name": "frill", "shape": "ruffle", "fullness": 1, **tier}]
    return {
        "design": {"seam_cm": 1, "hem_cm": 2, "tiers": tiers},
        "sizes": {"M": {"waist_cm": waist_cm, "depths_cm": [37]}},
        "fabrics": {"red": {"width_cm": 104, "selvage_cm": 1, "one_way": False, "bolt_cm": bolt_cm}},
        "orders": {"Ana": {"colors": ["red"], "skirts": {"M": BILLION}}},
    }


class ManySkirts(unittest.TestCase):
    def test_a_million_more_skirts_each_take_four_rows_of_52_2_cm_and_one_of_6(self):
        job = example("carnival.json")
        job["orders"]["Firebirds"]["skirts"]["M"] += 1_000_000
        _, cutting_length, difference = color_table(run(job))["crimson"]
        self.assertEqual(cutting_length, "2148118.988 m")
        self.assertRegex(difference, r" SHORT$")

    def test_a_billion_rows_on_a_bolt_each_are_answered_at_once(self):
        page = run(billion_ruffles(waist_cm=100, bolt_cm=50), "--buy", timeout=AT_ONCE)
        self.assertEqual(color_table(page)["red"][1:], ["999999999 x 0.500 m", "0.400 m", "499999999.900 m"])
        self.assertIn("\nBolts 1-999999999, each: ", page)

    def test_a_billion_sideways_strips_two_to_a_bolt_are_answered_at_once(self):
        page = run(billion_ruffles(waist_cm=120, bolt_cm=200, one_piece=True), "--buy", timeout=AT_ONCE)
        self.assertEqual(color_table(page)["red"][1:], ["499999999 x 2.000 m", "1.220 m", "999999999.220 m"])

    def test_a_billion_stacked_pieces_and_those_past_the_old_estimate_are_counted_at_once(self):
        band = {"name": "band", "shape": "ruffle", "fullness": 1, "one_piece": True}
        job = {
            "design": {"seam_cm": 0, "hem_cm": 0, "tiers": [band]},
            "sizes": {
                "XL": {"waist_cm": 100_000_000, "depths_cm": [0.1]},
                "S": {"waist_cm": 50, "depths_cm": [0.1]},
            },
            "fabrics": {"red": {"width_cm": 110, "selvage_cm": 0, "one_way": False}},
            "orders": {"Ana": {"colors": ["red"], "skirts": {"XL": 1, "S": BILLION}}},
        }
        page = run(job, timeout=AT_ONCE)
        self.assertEqual(color_table(page)["red"], ["501000.000 m", "1000000.000 m", "499000.000 m SHORT"])
        self.assertRegex(page, r"(?m) S band .* 499000000 of 1000000000$")
        self.assertRegex(page, r"(?m) 1000000000 x S band .* stacked 1000000000 deep$")


unittest.main()
