// Asks the workshop's older estimator, legacy/estimator.py, what it would have bought.
// old_estimate.py answers the port.
import glue
import ./workshop { Workshop }

pub port OldEstimator {
  estimate(workshop: Workshop) readonly within forever
    -> ok(Map<Text, Size>) | failed(glue.LibraryError)
}

pub data NoEstimate { reason: Text }

// Returns the millimeters that it would have bought of each fabric, in the job's order.
pub fn purchases(workshop: Workshop) -> List<Size> {
  claim if succeeds { result.size == workshop.fabrics.size }

  by_color = match OldEstimator.estimate(workshop) {
    :ok(answer) => answer
    :failed(error) => fail NoEstimate { reason: error.message }
    :timed_out | :canceled => fail NoEstimate { reason: "it was interrupted" }
    :malformed => fail NoEstimate { reason: "its answer wasn't a list of lengths" }
  }

  workshop.fabrics.keys().map(color => {
    by_color.get(color) else fail NoEstimate { reason: "it left out {color}" }
  })
}
