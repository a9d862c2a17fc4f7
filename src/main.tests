import glue
import system { FakeDisk, FakeEnv, FakeLog, FakeStdout }
import ./old_estimate { OldEstimator }
import ./samples { small_job, small_job_with }

with Env = FakeEnv.new(),
  Fs, Disk = FakeDisk.new(),
  Log = FakeLog.new(),
  Stdout, Console = FakeStdout.new()

fn run_on(job: Str) -> u8 {
  Fs.files["job.json"] = copy job.bytes
  Env.arguments = ["job.json"]
  main()
}

test "the purchases are compared by color" {
  expect run_on(small_job) == 0
  expect Stdout.out == """
    Color  Old estimate  Cutting length     Difference
    red         1.940 m         5.484 m  3.544 m SHORT
    gold        2.550 m         2.520 m  0.030 m spare

    """
}

test "a mistake in the job exits with 1" {
  expect run_on(small_job_with(`"M": 1`, `"XL": 1`)) == 1
  expect Log.lines == ["skirts: order Bia uses the size XL, which isn't in sizes"]
  expect Stdout.out == ""
}

test "a missing file exits with 2" {
  Env.arguments = ["job.json"]
  expect main() == 2
  expect Log.lines == [`skirts: "job.json": no such file or folder`]
}

test "a failure in Python exits with 3" {
  OldEstimator.estimate.answer_next(:failed(glue.LibraryError { message: "overflow" }))
  expect run_on(small_job) == 3
  expect Log.lines == ["skirts: the old estimator failed: overflow"]
  expect Stdout.out == ""
}
