import glue
import json
import sim
import system { FakeDisk, FakeEnv, FakeLog, FakeStdout }
import ./old_estimate { OldEstimator }
import ./samples { banded_job, fabric, order, small_job, small_job_with }
import ./workshop { Workshop }

with Env = FakeEnv.new(),
  Fs, Disk = FakeDisk.new(),
  Log = FakeLog.new(),
  Stdout, Console = FakeStdout.new()

fn run_on(job: Str, options: List<Text> = []) -> u8 {
  Fs.files["job.json"] = copy job.bytes
  Env.arguments = options + ["job.json"]
  main()
}

test "the purchases are compared by color, with the rows behind each shortfall" {
  expect run_on(small_job) == 0
  expect Stdout.out == """
    Color  Old estimate  Cutting length     Difference
    red         1.940 m         5.484 m  3.544 m SHORT
    gold        2.550 m         2.520 m  0.030 m spare

    2 of 2 orders would have run short
    Order  Color  Piece          Cut size  Missing
    Ana    red    M flare  75.2 x 45.7 cm   4 of 8
    Bia    red    M flare  75.2 x 45.7 cm   4 of 4

    Cutting rows in red (136.0 cm usable, one way)
    Rows  Starting at     Each  Pieces in each row  Across x along
     1-4      0.000 m  45.7 cm  1 x M flare         75.2 x 45.7 cm
    --- the old estimate runs out at 1.940 m ---
    5-12      1.828 m  45.7 cm  1 x M flare         75.2 x 45.7 cm

    """
}

test "with enough of every color, no order is short and no rows are shown" {
  OldEstimator.estimate.answer_next(:ok(Map.of_pairs([("red", 5484), ("gold", 2520)])))
  expect run_on(small_job) == 0
  expect Stdout.out == """
    Color  Old estimate  Cutting length     Difference
    red         5.484 m         5.484 m  0.000 m spare
    gold        2.520 m         2.520 m  0.000 m spare

    No order would have run short.

    """
}

test "an order is listed once, with all its colors, and one that's covered isn't" {
  OldEstimator.estimate.answer_next(:ok(Map.of_pairs([("red", 5483), ("gold", 2519)])))
  expect run_on(small_job) == 0
  expect Stdout.out.contains("""
    1 of 2 orders would have run short
    Order  Color  Piece          Cut size  Missing
    Bia    red    M flare  75.2 x 45.7 cm   1 of 4
           gold   M frill  60.8 x 18.0 cm   1 of 1

    """)
}

test "--all-rows shows the colors that have enough too" {
  Fs.files["job.json"] = copy small_job.bytes
  Env.arguments = ["--all-rows", "job.json"]
  expect main() == 0
  expect Stdout.out.contains("""
    Cutting rows in gold (148.0 cm usable, any way)
    Rows  Starting at     Each  Pieces in each row  Across x along
    1-12      0.000 m  18.0 cm  1 x M frill         148.0 x 18.0 cm
      13      2.160 m  18.0 cm  2 x M frill         60.8 x 18.0 cm
      14      2.340 m  18.0 cm  1 x M frill         60.8 x 18.0 cm

    """)
}

test "turned pieces are shown as they lie" {
  expect run_on(small_job_with("true", "false")) == 0
  expect Stdout.out.contains("2 x M flare         45.7 x 75.2 cm  sideways\n")
  expect run_on(small_job_with("true", "false").replace("140", "140.7")) == 0
  expect Stdout.out.contains("2 x M flare         75.2 x 45.7 cm  head to tail, every 61.5 cm\n")
}

test "a name can't send control codes to the terminal" {
  expect run_on(small_job_with("red", `re\u001bd`).replace(`"M"`, `"M\n"`)) == 0
  expect Stdout.out.contains("Cutting rows in re\u{fffd}d")
  expect Stdout.out.contains("1 x M\u{fffd} flare")
  expect not Stdout.out.has(0x1b)
}

test "a mistake in the job exits with 1" {
  expect run_on(small_job_with(`"M": 1`, `"XL": 1`)) == 1
  expect Log.lines == ["skirts: order Bia uses the size XL, which isn't in sizes"]
  expect Stdout.out == ""
}

// A line with no name continues the order above it, so this order's losses would read as Ana's.
test "an order with no name is refused" {
  expect run_on(small_job_with("Bia", "")) == 1
  expect Stdout.out == ""
}

// What a name may be made of, such as one that's pasted from a spreadsheet or a web page.
table Mark         | text: Str  | shows: Bool {
  letter           | "Q"        | true
  ideograph        | "紅"       | true
  symbol           | "#"        | true
  space            | " "        | false
  no_break_space   | "\u{a0}"   | false
  wide_space       | "\u{3000}" | false
  soft_hyphen      | "\u{ad}"   | false
  zero_width_space | "\u{200b}" | false
  direction_mark   | "\u{200e}" | false
  byte_order_mark  | "\u{feff}" | false
}

test "a name is refused unless it shows on the line for its loss" (marks: [Mark?; 3]) {
  used = marks.filter_map(mark => mark)
  name = used.map(mark => mark.text).join("")
  exit_code = run_on(small_job_with(json.quote(each("Bia", "red", "M", "flare")), json.quote(name)))
  shown = used.first_where(mark => mark.shows) else {
    expect (exit_code, Stdout.out) == (1, "")
    return
  }

  expect exit_code == 0
  expect Stdout.out.lines().any(line => line.ends_with("4 of 4") and line.contains(shown.text))
}

test "without --all-rows, every color that's short has its rows, and no other" {
  (red, gold) = (each(5483, 5484), each(2519, 2520))
  OldEstimator.estimate.answer_next(:ok(Map.of_pairs([("red", Size(red)), ("gold", Size(gold))])))
  expect run_on(small_job) == 0
  expect Stdout.out.contains("Cutting rows in red") == (red < 5484)
  expect Stdout.out.contains("Cutting rows in gold") == (gold < 2520)
}

test "a wrong command line exits with 2" {
  Env.arguments = ["--rows", "job.json"]
  expect main() == 2
  expect Stdout.out == ""
}

test "a missing file exits with 2" {
  Env.arguments = ["job.json"]
  expect main() == 2
  expect Log.lines == [`skirts: "job.json": no such file or folder`]
}

test "a failure in Python exits with 3" {
  OldEstimator.estimate.answer_next(:failed(glue.LibraryError { message: "overflow" }))
  expect run_on(small_job) == 3
  expect Log.lines == ["skirts: the old estimator failed: overflow"]
  expect Stdout.out == ""
}

// If Python's process ends during a call, the call panics.
type DyingEstimator {}

DyingEstimator is OldEstimator {
  fn estimate(self, _workshop: Workshop) -> OldEstimator.estimate { panic("its process ended") }
}

test "a crash in Python exits with 3" with OldEstimator = DyingEstimator {} {
  sim.allow_panics(1)
  expect run_on(small_job) == 3
  expect Log.lines == ["skirts: the old estimator failed: it stopped without an answer"]
  expect Stdout.out == ""
}

// Its frill's rows are a millimeter longer than a washed bolt.
fn job_with_short_bolts() -> Text {
  banded_job(
    [fabric("scarlet", `"bolt_cm": 40, "shrink_percent": 0.1`)],
    [order("Ana", "scarlet", "scarlet", 2)],
  )
}

test "the report doesn't count bolts or shrinkage, and says so" {
  expect run_on(job_with_short_bolts(), ["--all-rows"]) == 0
  expect Stdout.out == """
    Color    Old estimate  Cutting length     Difference
    scarlet       1.820 m         1.720 m  0.100 m spare

    No order would have run short.

    Cutting rows in scarlet (102.0 cm usable, any way)
    Rows  Starting at     Each  Pieces in each row  Across x along
     1-4      0.000 m  40.0 cm  1 x M frill         102.0 x 40.0 cm
     5-6      1.600 m   6.0 cm  1 x M band          102.0 x 6.0 cm

    Bolts, shelf and shrinkage aren't counted here: see --buy.

    """
}
