import glue
import math { pi }
import ./jobs { JobChoice }
import ./samples { changed, small_job }
import ./workshop { Design, SkirtSize }

// Each flare is a ring with radii of 10.14 and 52.14 cm, so three cover 24,653 cm², and
// 24,653 / 140 * 1.1 is 193.7. Each frill is 642.7 by 18 cm, and 34,703 / 150 * 1.1 is 254.5.
test "the real Python estimator is called" {
  expect purchases(workshop.read(small_job)) == [1940, 2550]
}

test "a failure in Python is passed on" {
  OldEstimator.estimate.answer_next(:failed(glue.LibraryError { message: "division by zero" }))
  expect purchases(workshop.read(small_job)) fails NoEstimate { reason: "division by zero" }
}

test "a color that Python leaves out isn't taken for zero" {
  OldEstimator.estimate.answer_next(:ok(Map.of_pairs([("red", 1940)])))
  expect purchases(workshop.read(small_job)) fails NoEstimate { reason: "it left out gold" }
}

test "an answer that's late or broken isn't used" {
  OldEstimator.estimate.answer_next(each(:timed_out, :canceled, :malformed))
  expect purchases(workshop.read(small_job)) fails NoEstimate { .. }
}

// The square millimeters in each tier of one skirt, as NOTES.md says that they were counted.
fn areas(design: Design, size: SkirtSize) -> List<F64> {
  seam = F64(design.seam_cm.units)
  var found = List<F64>(), edge = F64(size.waist_cm.units)
  for index, tier in design.tiers {
    depth = F64(size.depths_cm[index].units)
    below = if index + 1 == design.tiers.size { F64(design.hem_cm.units) } else { seam }
    match tier {
      :ruffle(ruffle) => {
        edge *= F64(ruffle.fullness.units) / 100.0
        found.push(edge * (seam + depth + below))
      }
      :circle(ring) => {
        turns = F64(ring.degrees) / 360.0
        radius = edge / (2.0 * pi * turns)
        hole = if radius > seam { pi * (radius - seam).powi(2) } else { 0.0 }
        found.push(turns * (pi * (radius + depth + below).powi(2) - hole))
        edge = 2.0 * pi * turns * (radius + depth)
      }
    }
  }

  found
}

fn expect_area_over_width(job: Workshop) {
  bought = purchases(job)
  for index, fabric in job.fabrics.entry_list() {
    var area = 0.0
    for _, order in job.orders {
      for size, skirts in order.skirts {
        for tier, tier_area in areas(job.design, job.size_named(size)) {
          if order.colors[tier] == fabric.key { area += F64(skirts) * tier_area }
        }
      }
    }

    exact = 1.1 * area / F64(fabric.value.width_cm.units)
    noise = 0.000_1
    expect bought[index] % 10 == 0 and exact - noise <= F64(bought[index]) < exact + 10.0 + noise
  }
}

test "it's the area over the width, plus a tenth, rounded up to a centimeter" (choice: JobChoice) {
  expect_area_over_width(choice.job())
}

// The waist has a radius of 11.1 cm.
test "an allowance that's wider than the waist's hole only fills it" {
  expect_area_over_width(workshop.read(changed(small_job, [("design.seam_cm", "20")])))
}
