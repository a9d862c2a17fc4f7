"""The Python side of old_estimate.stet, which puts a job into the old estimator's terms."""

import estimator
from stet import Tier, Workshop


def old_tier(tier):
    match tier:
        case Tier.ruffle(ruffle):
            return estimator.Ruffle(float(ruffle.fullness))
        case Tier.circle(circle):
            return estimator.Circle(circle.degrees)
    raise ValueError(f"it doesn't know the shape {tier.name}")


def old_batch(size, count, colors):
    return estimator.Batch(count, float(size.waist_cm), [float(depth) for depth in size.depths_cm], colors)


def estimate(workshop: Workshop) -> dict[str, int]:
    """Returns the millimeters to buy of each color."""
    design = estimator.Design(
        tiers=[old_tier(tier) for tier in workshop.design.tiers],
        seam=float(workshop.design.seam_cm),
        hem=float(workshop.design.hem_cm),
    )
    batches = [
        old_batch(workshop.sizes[size], count, order.colors)
        for order in workshop.orders.values()
        for size, count in order.skirts.items()
    ]
    widths = {color: float(fabric.width_cm) for color, fabric in workshop.fabrics.items()}
    return {color: 10 * cm for color, cm in estimator.estimate(design, batches, widths).items()}
