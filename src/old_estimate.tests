import glue
import ./samples { small_job }
import ./workshop

// Each flare is a ring with radii of 10.14 and 52.14 cm, so three cover 24,653 cm², and
// 24,653 / 140 * 1.1 is 193.7. Each frill is 642.7 by 18 cm, and 34,703 / 150 * 1.1 is 254.5.
test "the real Python estimator is called" {
  expect purchases(workshop.read(small_job)) == [1940, 2550]
}

test "a failure in Python is passed on" {
  OldEstimator.estimate.answer_next(:failed(glue.LibraryError { message: "division by zero" }))
  expect purchases(workshop.read(small_job)) fails NoEstimate { reason: "division by zero" }
}

test "a color that Python leaves out isn't taken for zero" {
  OldEstimator.estimate.answer_next(:ok(Map.of_pairs([("red", 1940)])))
  expect purchases(workshop.read(small_job)) fails NoEstimate { reason: "it left out gold" }
}
