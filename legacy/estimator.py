"""The workshop's older estimate: total area, divided by the fabric's width, plus a tenth.

It knows nothing of joining seams, selvages, nap, or the scraps between pieces. It's kept as it
is, so that its purchases can be compared with real cutting lengths. Lengths are in centimeters.
"""

import math
from collections import namedtuple

Ruffle = namedtuple("Ruffle", "fullness")
Circle = namedtuple("Circle", "degrees")
Design = namedtuple("Design", "tiers seam hem")

# `count` skirts that are all alike. They have a depth and a color for each tier.
Batch = namedtuple("Batch", "count waist depths colors")


def tier_areas(design, waist, depths):
    """Returns the area of each tier of one skirt, from the waist down."""
    areas = []
    edge = waist
    for number, (tier, depth) in enumerate(zip(design.tiers, depths), start=1):
        below = design.hem if number == len(design.tiers) else design.seam
        if isinstance(tier, Ruffle):
            edge *= tier.fullness
            areas.append(edge * (design.seam + depth + below))
        else:
            angle = math.radians(tier.degrees)
            radius = edge / angle
            inner, outer = max(radius - design.seam, 0), radius + depth + below
            areas.append(angle / 2 * (outer**2 - inner**2))
            edge += angle * depth
    return areas


def length_to_buy(area, width):
    """Returns whole centimeters, rounded up."""
    # Without the round, 1000 * 1.1 would come to a hair over 1100, and so to 1101.
    return math.ceil(round(area / width * 1.1, 6))


def estimate(design, batches, widths):
    """Returns the length to buy of each color in `widths`."""
    areas = dict.fromkeys(widths, 0.0)
    for batch in batches:
        for color, area in zip(batch.colors, tier_areas(design, batch.waist, batch.depths)):
            areas[color] += batch.count * area
    return {color: length_to_buy(areas[color], width) for color, width in widths.items()}
