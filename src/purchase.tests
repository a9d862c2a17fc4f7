import ./old_estimate { OldEstimator }
import ./samples { small_job, small_job_with }

// Red has twelve segments in rows of their own. Gold has twelve full strips, and three short ones
// that take two more rows.
test "each color's rows are set beside its old estimate" {
  purchases = compare(workshop.read(small_job))
  expect purchases.map(each => (each.plan.color, each.old_length, each.plan.length))
    == [("red", 1940, 12 * 457), ("gold", 2550, 14 * 180)]
  expect purchases.map(each => each.is_short()) == [true, false]
}

test "exactly enough isn't short, and a millimeter less is" {
  OldEstimator.estimate.answer_next(:ok(Map.of_pairs([("red", 5484), ("gold", 2519)])))
  expect compare(workshop.read(small_job)).map(each => each.is_short()) == [false, true]
}

test "a segment that doesn't fit is refused" {
  job = workshop.read(small_job_with(`"width_cm": 140`, `"width_cm": 79.1`))
  expect compare(job) fails Refusal {
    message: "the M flare is 75.2 x 45.7 cm, and doesn't fit on red (75.1 cm usable, one way): "
      + "use more segments or wider fabric",
  }
}

test "a total that's too long to count is refused before Python sees it" {
  source = small_job_with("[40, 15]", "[40, 99000000]").replace(`"M": 2`, `"M": 2000000`)
  expect compare(workshop.read(source)) fails Refusal { message: "there's too much gold to count" }
  expect OldEstimator.estimate never called
}
