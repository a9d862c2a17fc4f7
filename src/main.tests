// The command line and the exit codes. The tests in end_to_end/ run main too, a subject to a file.
import glue
import sim
import ./banded
import ./old_estimate { OldEstimator }
import ./samples { changed, small_job }
import ./workshop { Workshop }

with main

// Runs the command on this job, and returns its exit code.
pub fn run_on(job: Str, options: List<Text> = []) -> u8 {
  Fs.files["job.json"] = copy job.bytes
  Env.arguments = options + ["job.json"]
  main()
}

test "a mistake in the job exits with 1" {
  expect run_on(changed(small_job, [("orders.Bia.skirts", `{"XL": 1}`)])) == 1
  expect Log.lines == ["skirts: order Bia uses the size XL, which isn't in sizes"]
  expect Stdout.out == ""
}

test "too much shrinkage exits with 1, with or without --buy" {
  job = banded.job(
    [banded.fabric("red", `"shrink_percent": 50.1`)],
    [banded.order("Ana", band: "red", frill: "red", skirts: 2)],
  )
  expect run_on(job, each(["--buy"], ["--all-rows"])) == 1
  expect Log.lines == ["skirts: fabrics.red.shrink_percent: must be 0 to 50"]
  expect Stdout.out == ""
}

test "a wrong command line exits with 2" {
  Env.arguments = ["--rows", "job.json"]
  expect main() == 2
  expect Stdout.out == ""
}

test "a missing file exits with 2" {
  Env.arguments = ["job.json"]
  expect main() == 2
  expect Log.lines == [`skirts: "job.json": no such file or folder`]
}

test "a failure in Python exits with 3" {
  OldEstimator.estimate.answer_next(:failed(glue.LibraryError { message: "overflow" }))
  expect run_on(small_job) == 3
  expect Log.lines == ["skirts: the old estimator failed: overflow"]
  expect Stdout.out == ""
}

// If Python's process ends during a call, the call panics.
type DyingEstimator {}

DyingEstimator is OldEstimator {
  fn estimate(self, _workshop: Workshop) -> OldEstimator.estimate { panic("its process ended") }
}

test "a crash in Python exits with 3" with OldEstimator = DyingEstimator {} {
  sim.allow_panics(1)
  expect run_on(small_job) == 3
  expect Log.lines == ["skirts: the old estimator failed: it stopped without an answer"]
  expect Stdout.out == ""
}
