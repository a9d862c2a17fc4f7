// Asks the workshop's older estimator, legacy/estimator.py, what it would have bought.
// old_estimate.py answers the port.
import glue
import tasks
import ./workshop { Workshop }

pub port OldEstimator {
  estimate(workshop: Workshop) readonly within forever
    -> ok(Map<Text, Size>) | failed(glue.LibraryError)
}

pub data NoEstimate { reason: Text }

// Returns the millimeters that it would have bought of each fabric, in the job's order.
pub fn purchases(workshop: Workshop) -> List<Size> {
  claim if succeeds { result.size == workshop.fabrics.size }

  // The call panics if Python's process ends before it answers.
  reply = tasks.isolated(() => OldEstimator.estimate(workshop)) catch _ {
    fail NoEstimate { reason: "it stopped without an answer" }
  }

  by_color = match reply {
    :ok(answer) => answer
    :failed(error) => fail NoEstimate { reason: error.message }
    :timed_out | :canceled => fail NoEstimate { reason: "it was interrupted" }
    :malformed => fail NoEstimate { reason: "its answer wasn't a list of lengths" }
  }

  workshop.fabrics.keys().map(color => {
    by_color.get(color) else fail NoEstimate { reason: "it left out {color}" }
  })
}
