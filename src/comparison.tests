import ./jobs { JobChoice }
import ./model
import ./old_estimate { OldEstimator }
import ./samples { changed, small_job }
import ./workshop { Refusal }

// Red has twelve segments in rows of their own. Gold has twelve full strips, and three short ones
// that take two more rows.
test "each color's rows are set beside its old estimate" {
  comparisons = compare(workshop.read(small_job))
  expect comparisons.map(each => (each.plan.color, each.old_length, each.plan.length))
    == [("red", 1940, 12 * 457), ("gold", 2550, 14 * 180)]
  expect comparisons.map(each => each.is_short()) == [true, false]
}

test "exactly enough isn't short, and a millimeter less is" {
  OldEstimator.estimate.answer_next(:ok(Map.of_pairs([("red", 5484), ("gold", 2519)])))
  expect compare(workshop.read(small_job)).map(each => each.is_short()) == [false, true]
}

test "a total that's too long to count is refused before Python sees it" {
  source = changed(small_job, [
    ("sizes.M.depths_cm", "[40, 99000000]"),
    ("orders.Ana.skirts.M", "2000000"),
  ])
  expect compare(workshop.read(source)) fails Refusal { message: "there's too much gold to count" }
  expect OldEstimator.estimate never called
}

test "the cloth holds the area that Python counted, and orders are short when it is" (
  choice: JobChoice,
) {
  job = choice.job()
  if not job.fabrics.all((color, _) => model.can_cut(job, color)) {
    expect compare(job) fails Refusal { .. }
    return
  }

  for each in compare(job) {
    plan = each.plan
    width = (job.fabrics.get(plan.color) else panic("the job has that color")).width_cm.units

    // This undoes the old estimate's rounding to a centimeter, and its tenth.
    expect 11 * plan.length * plan.cloth.usable_width >= 10 * (each.old_length - 10) * width
    expect each.is_short() == not shortfall.losses(plan.cuts, plan.rows, each.old_length).is_empty()
    expect shortfall.losses(plan.cuts, plan.rows, plan.length) == []
  }
}
