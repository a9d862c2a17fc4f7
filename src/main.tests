import glue
import sim
import ./banded
import ./old_estimate { OldEstimator }
import ./samples { changed, one_piece_job, renamed, small_job, without }
import ./workshop { Workshop }

with main

// Runs the command on this job, and returns its exit code.
pub fn run_on(job: Str, options: List<Text> = []) -> u8 {
  Fs.files["job.json"] = copy job.bytes
  Env.arguments = options + ["job.json"]
  main()
}

test "a mistake in the job exits with 1" {
  expect run_on(changed(small_job, [("orders.Bia.skirts", `{"XL": 1}`)])) == 1
  expect Log.lines == ["skirts: order Bia uses the size XL, which isn't in sizes"]
  expect Stdout.out == ""
}

test "a wrong command line exits with 2" {
  Env.arguments = ["--rows", "job.json"]
  expect main() == 2
  expect Stdout.out == ""
}

test "a missing file exits with 2" {
  Env.arguments = ["job.json"]
  expect main() == 2
  expect Log.lines == [`skirts: "job.json": no such file or folder`]
}

test "a failure in Python exits with 3" {
  OldEstimator.estimate.answer_next(:failed(glue.LibraryError { message: "overflow" }))
  expect run_on(small_job) == 3
  expect Log.lines == ["skirts: the old estimator failed: overflow"]
  expect Stdout.out == ""
}

// If Python's process ends during a call, the call panics.
type DyingEstimator {}

DyingEstimator is OldEstimator {
  fn estimate(self, _workshop: Workshop) -> OldEstimator.estimate { panic("its process ended") }
}

test "a crash in Python exits with 3" with OldEstimator = DyingEstimator {} {
  sim.allow_panics(1)
  expect run_on(small_job) == 3
  expect Log.lines == ["skirts: the old estimator failed: it stopped without an answer"]
  expect Stdout.out == ""
}

// Its frill's rows are a millimeter longer than a washed bolt.
fn job_with_short_bolts() -> Text {
  banded.job(
    [banded.fabric("scarlet", `"bolt_cm": 40, "shrink_percent": 0.1`)],
    [banded.order("Ana", band: "scarlet", frill: "scarlet", skirts: 2)],
  )
}

test "the report doesn't count bolts or shrinkage, and says so" {
  expect run_on(job_with_short_bolts(), ["--all-rows"]) == 0
  expect Stdout.out == """
    Color    Old estimate  Cutting length     Difference
    scarlet       1.820 m         1.720 m  0.100 m spare

    No order would have run short.

    Cutting rows in scarlet (102.0 cm usable, any way)
    Rows  Starting at     Each  Pieces in each row  Across x along
     1-4      0.000 m  40.0 cm  1 x M frill         102.0 x 40.0 cm
     5-6      1.600 m   6.0 cm  1 x M band          102.0 x 6.0 cm

    Bolts, shelf and shrinkage aren't counted here: see --buy.

    """
}

test "--buy shows alike bolts once, and then the cut length" {
  job = banded.job(
    [banded.fabric("red", `"bolt_cm": 300, "step_cm": 25`)],
    [banded.order("Ana", band: "red", frill: "red", skirts: 12)],
  )
  expect run_on(job, each(["--buy"], ["--buy", "--all-rows"])) == 0
  expect Stdout.out == """
    Color  From shelf  Whole bolts  Cut length    To buy
    red       0.000 m  3 x 3.000 m     1.500 m  10.500 m

    Cutting rows in red (102.0 cm usable, any way)
    Bolts 1-3, each: 3.000 m, 3.000 m washed, 0.020 m left
    Rows  Starting at     Each  Pieces in each row  Across x along
     1-7      0.000 m  40.0 cm  1 x M frill         102.0 x 40.0 cm
    8-10      2.800 m   6.0 cm  1 x M band          102.0 x 6.0 cm

    Cutting rows in red (102.0 cm usable, any way)
    Cut length: 1.500 m, 1.500 m washed, 0.120 m left
    Rows  Starting at     Each  Pieces in each row  Across x along
     1-3      0.000 m  40.0 cm  1 x M frill         102.0 x 40.0 cm
     4-6      1.200 m   6.0 cm  1 x M band          102.0 x 6.0 cm

    """
}

test "--buy uses the shelf first, and has a line for a color that nobody ordered" {
  job = banded.job(
    [
      banded.fabric(
        "red",
        `"bolt_cm": 500, "step_cm": 10, "shelf_cm": [6, 90.5, 30], "shrink_percent": 5`,
      ),
      banded.fabric("gold", `"bolt_cm": 500, "shelf_cm": [80, 200]`),
      banded.fabric("blue", `"shelf_cm": [100]`),
    ],
    [
      banded.order("Ana", band: "red", frill: "red", skirts: 8),
      banded.order("Bo", band: "red", frill: "gold", skirts: 1),
    ],
  )
  expect run_on(job, ["--buy"]) == 0
  expect Stdout.out == """
    Color  From shelf  Whole bolts  Cut length   To buy
    red       1.205 m  1 x 5.000 m     1.300 m  6.300 m
    gold      0.800 m         none     0.000 m  0.000 m
    blue      0.000 m         none     0.000 m  0.000 m

    Cutting rows in red (102.0 cm usable, any way)
    Shelf 2: 0.905 m, 0.859 m washed, 0.059 m left
    Rows  Starting at     Each  Pieces in each row  Across x along
     1-2      0.000 m  40.0 cm  1 x M frill         102.0 x 40.0 cm

    Cutting rows in red (102.0 cm usable, any way)
    Shelf 3: 0.300 m, 0.285 m washed, 0.045 m left
    Rows  Starting at    Each  Pieces in each row  Across x along
     1-4      0.000 m  6.0 cm  1 x M band          102.0 x 6.0 cm

    Cutting rows in red (102.0 cm usable, any way)
    Bolt 1: 5.000 m, 4.750 m washed, 0.050 m left
     Rows  Starting at     Each  Pieces in each row  Across x along
     1-11      0.000 m  40.0 cm  1 x M frill         102.0 x 40.0 cm
    12-16      4.400 m   6.0 cm  1 x M band          102.0 x 6.0 cm

    Cutting rows in red (102.0 cm usable, any way)
    Cut length: 1.300 m, 1.235 m washed, 0.035 m left
    Rows  Starting at     Each  Pieces in each row  Across x along
     1-3      0.000 m  40.0 cm  1 x M frill         102.0 x 40.0 cm

    Cutting rows in gold (102.0 cm usable, any way)
    Shelf 1: 0.800 m, 0.800 m washed, 0.000 m left
    Rows  Starting at     Each  Pieces in each row  Across x along
     1-2      0.000 m  40.0 cm  1 x M frill         102.0 x 40.0 cm

    """
}

test "--buy only cuts the last bolt if that's shorter" {
  job = banded.job(
    [
      banded.fabric("red", `"bolt_cm": 130, "step_cm": 50`),
      banded.fabric("gold", `"bolt_cm": 130, "step_cm": 10`),
      banded.fabric("blue", `"shrink_percent": 2.5`),
    ],
    [
      banded.order("Ana", band: "blue", frill: "red", skirts: 3),
      banded.order("Bo", band: "blue", frill: "gold", skirts: 3),
    ],
  )
  expect run_on(job, ["--buy"]) == 0
  expect Stdout.out == """
    Color  From shelf  Whole bolts  Cut length   To buy
    red       0.000 m  2 x 1.300 m     0.000 m  2.600 m
    gold      0.000 m  1 x 1.300 m     1.200 m  2.500 m
    blue      0.000 m         none     0.370 m  0.370 m

    Cutting rows in red (102.0 cm usable, any way)
    Bolts 1-2, each: 1.300 m, 1.300 m washed, 0.100 m left
    Rows  Starting at     Each  Pieces in each row  Across x along
     1-3      0.000 m  40.0 cm  1 x M frill         102.0 x 40.0 cm

    Cutting rows in gold (102.0 cm usable, any way)
    Bolt 1: 1.300 m, 1.300 m washed, 0.100 m left
    Rows  Starting at     Each  Pieces in each row  Across x along
     1-3      0.000 m  40.0 cm  1 x M frill         102.0 x 40.0 cm

    Cutting rows in gold (102.0 cm usable, any way)
    Cut length: 1.200 m, 1.200 m washed, 0.000 m left
    Rows  Starting at     Each  Pieces in each row  Across x along
     1-3      0.000 m  40.0 cm  1 x M frill         102.0 x 40.0 cm

    Cutting rows in blue (102.0 cm usable, any way)
    Cut length: 0.370 m, 0.360 m washed, 0.000 m left
    Rows  Starting at    Each  Pieces in each row  Across x along
     1-6      0.000 m  6.0 cm  1 x M band          102.0 x 6.0 cm

    """
}

test "--buy needs none of the fields, and the shelf may take rows that no bolt could" {
  job = """
    \{
      "design": \{"seam_cm": 1, "hem_cm": 2, "tiers": [
        \{"name": "band", "shape": "ruffle", "fullness": 1},
        \{"name": "flare", "shape": "circle", "degrees": 360, "segments": 4}
      ]},
      "sizes": \{"M": \{"waist_cm": 64, "depths_cm": [4, 42]}},
      "fabrics": \{
        "red": \{"width_cm": 150, "selvage_cm": 1, "one_way": true},
        "gold": \{
          "width_cm": 150, "selvage_cm": 1, "one_way": false, "bolt_cm": 30, "shelf_cm": [300]
        }
      },
      "orders": \{
        "Ana": \{"colors": ["red", "red"], "skirts": \{"M": 1}},
        "Bo": \{"colors": ["gold", "gold"], "skirts": \{"M": 1}}
      }
    }
    """
  expect run_on(job, ["--buy", "--all-rows"]) == 0
  expect Stdout.out == """
    Color  From shelf  Whole bolts  Cut length   To buy
    red       0.000 m         none     1.936 m  1.936 m
    gold      3.000 m         none     0.000 m  0.000 m

    Cutting rows in red (148.0 cm usable, one way)
    Cut length: 1.936 m, 1.936 m washed, 0.000 m left
    Rows  Starting at     Each  Pieces in each row  Across x along
       1      0.000 m  48.4 cm  1 x M flare         78.1 x 48.4 cm
                                1 x M band          66.0 x 6.0 cm
     2-4      0.484 m  48.4 cm  1 x M flare         78.1 x 48.4 cm

    Cutting rows in gold (148.0 cm usable, any way)
    Shelf 1: 3.000 m, 3.000 m washed, 1.972 m left
    Rows  Starting at     Each  Pieces in each row  Across x along
     1-2      0.000 m  48.4 cm  2 x M flare         78.1 x 48.4 cm  head to tail, every 62.9 cm
       3      0.968 m   6.0 cm  1 x M band          66.0 x 6.0 cm

    """
}

test "--buy numbers the bolts for a million skirts" {
  job = banded.job(
    [banded.fabric("red", `"bolt_cm": 2500, "step_cm": 50, "shrink_percent": 3`)],
    [banded.order("Ana", band: "red", frill: "red", skirts: 1_000_000)],
  )
  expect run_on(job, ["--buy"]) == 0
  expect Stdout.out == """
    Color  From shelf       Whole bolts  Cut length        To buy
    red       0.000 m  35478 x 25.000 m    14.000 m  886964.000 m

    Cutting rows in red (102.0 cm usable, any way)
    Bolts 1-33333, each: 25.000 m, 24.250 m washed, 0.010 m left
     Rows  Starting at     Each  Pieces in each row  Across x along
     1-60      0.000 m  40.0 cm  1 x M frill         102.0 x 40.0 cm
    61-64     24.000 m   6.0 cm  1 x M band          102.0 x 6.0 cm

    Cutting rows in red (102.0 cm usable, any way)
    Bolt 33334: 25.000 m, 24.250 m washed, 0.050 m left
      Rows  Starting at     Each  Pieces in each row  Across x along
      1-20      0.000 m  40.0 cm  1 x M frill         102.0 x 40.0 cm
    21-290      8.000 m   6.0 cm  1 x M band          102.0 x 6.0 cm

    Cutting rows in red (102.0 cm usable, any way)
    Bolts 33335-35478, each: 25.000 m, 24.250 m washed, 0.010 m left
     Rows  Starting at    Each  Pieces in each row  Across x along
    1-404      0.000 m  6.0 cm  1 x M band          102.0 x 6.0 cm

    Cutting rows in red (102.0 cm usable, any way)
    Cut length: 14.000 m, 13.580 m washed, 0.260 m left
     Rows  Starting at    Each  Pieces in each row  Across x along
    1-222      0.000 m  6.0 cm  1 x M band          102.0 x 6.0 cm

    """
}

test "--buy exits with 1 for a row that's longer than a washed bolt" {
  expect run_on(job_with_short_bolts(), ["--buy"]) == 1
  expect Log.lines == [
    "skirts: a row of scarlet is 40.0 cm long, and doesn't fit on a bolt (39.9 cm once washed). "
      + "Its first piece is the M frill: use longer bolts or a shallower tier",
  ]
  expect Stdout.out == ""
}

test "too much shrinkage exits with 1, with or without --buy" {
  job = banded.job(
    [banded.fabric("red", `"shrink_percent": 50.1`)],
    [banded.order("Ana", band: "red", frill: "red", skirts: 2)],
  )
  expect run_on(job, each(["--buy"], ["--all-rows"])) == 1
  expect Log.lines == ["skirts: fabrics.red.shrink_percent: must be 0 to 50"]
  expect Stdout.out == ""
}

test "a band in one piece that's too long to go across lies sideways" {
  expect run_on(one_piece_job, ["--all-rows"]) == 0
  expect Stdout.out == """
    Color  Old estimate  Cutting length     Difference
    red         0.410 m         1.220 m  0.810 m SHORT

    1 of 1 order would have run short
    Order  Color  Piece          Cut size  Missing
    Ana    red    XL band  122.0 x 8.0 cm   3 of 3

    Cutting rows in red (110.0 cm usable, any way)
    Rows  Starting at      Each  Pieces in each row  Across x along
    --- the old estimate runs out at 0.410 m ---
       1      0.000 m  122.0 cm  3 x XL band         8.0 x 122.0 cm  sideways
                                 2 x M band          78.0 x 8.0 cm   stacked 2 deep

    """
}

test "without one_piece, that band is joined from two strips" {
  job = each(
    changed(one_piece_job, [("design.tiers.0.one_piece", "false")]),
    without(one_piece_job, "design.tiers.0.one_piece"),
  )
  expect run_on(job, ["--all-rows"]) == 0
  expect Stdout.out == """
    Color  Old estimate  Cutting length     Difference
    red         0.410 m         0.400 m  0.010 m spare

    No order would have run short.

    Cutting rows in red (110.0 cm usable, any way)
    Rows  Starting at    Each  Pieces in each row  Across x along
     1-3      0.000 m  8.0 cm  1 x XL band         110.0 x 8.0 cm
       4      0.240 m  8.0 cm  1 x M band          78.0 x 8.0 cm
                               2 x XL band         14.0 x 8.0 cm
       5      0.320 m  8.0 cm  1 x M band          78.0 x 8.0 cm
                               1 x XL band         14.0 x 8.0 cm

    """
}

test "a band that fits exactly is cut across, and one a millimeter longer isn't" {
  job = changed(renamed(one_piece_job, "M", "L"), [
    ("sizes.L.waist_cm", "108"),
    ("sizes.XL.waist_cm", "108.1"),
    ("fabrics.blue", `{"width_cm": 112, "selvage_cm": 1, "one_way": false}`),
    ("orders.Ana.skirts", `{"L": 2}`),
    ("orders.Bea", `{"colors": ["blue"], "skirts": {"XL": 2}}`),
  ])
  expect run_on(job, ["--all-rows"]) == 0
  expect Stdout.out == """
    Color  Old estimate  Cutting length     Difference
    red         0.170 m         0.160 m  0.010 m spare
    blue        0.170 m         1.101 m  0.931 m SHORT

    1 of 2 orders would have run short
    Order  Color  Piece          Cut size  Missing
    Bea    blue   XL band  110.1 x 8.0 cm   2 of 2

    Cutting rows in red (110.0 cm usable, any way)
    Rows  Starting at    Each  Pieces in each row  Across x along
     1-2      0.000 m  8.0 cm  1 x L band          110.0 x 8.0 cm

    Cutting rows in blue (110.0 cm usable, any way)
    Rows  Starting at      Each  Pieces in each row  Across x along
    --- the old estimate runs out at 0.170 m ---
       1      0.000 m  110.1 cm  2 x XL band         8.0 x 110.1 cm  sideways

    """
}

test "another tier's strips fill the width beside a sideways band" {
  job = """
    \{
      "design": \{"seam_cm": 1, "hem_cm": 2, "tiers": [
        \{"name": "band", "shape": "ruffle", "fullness": 1.05, "one_piece": true},
        \{"name": "frill", "shape": "ruffle", "fullness": 1.5}
      ]},
      "sizes": \{"XL": \{"waist_cm": 120, "depths_cm": [4, 20]}},
      "fabrics": \{"red": \{"width_cm": 112, "selvage_cm": 1, "one_way": false}},
      "orders": \{
        "Ana": \{"colors": ["red", "red"], "skirts": \{"XL": 2}},
        "Bea": \{"colors": ["red", "red"], "skirts": \{"XL": 2}}
      }
    }
    """
  expect run_on(job) == 0
  expect Stdout.out == """
    Color  Old estimate  Cutting length     Difference
    red         2.010 m         2.200 m  0.190 m SHORT

    1 of 2 orders would have run short
    Order  Color  Piece            Cut size  Missing
    Bea    red    XL frill  110.0 x 23.0 cm   1 of 2

    Cutting rows in red (110.0 cm usable, any way)
    Rows  Starting at      Each  Pieces in each row  Across x along
       1      0.000 m  128.0 cm  4 x XL band         6.0 x 128.0 cm   sideways
                                 4 x XL frill        83.0 x 23.0 cm   stacked 4 deep
     2-4      1.280 m   23.0 cm  1 x XL frill        110.0 x 23.0 cm
    --- the old estimate runs out at 2.010 m ---
       5      1.970 m   23.0 cm  1 x XL frill        110.0 x 23.0 cm

    """
}

test "bands are stacked beside a sideways one, so that nobody runs short" {
  job = changed(renamed(one_piece_job, "M", "L"), [
    ("design.hem_cm", "1"),
    ("sizes.L", `{"waist_cm": 102, "depths_cm": [4]}`),
    ("sizes.XL.depths_cm", "[4]"),
    ("orders.Ana.skirts", `{"XL": 1, "L": 20}`),
  ])
  expect run_on(job, ["--all-rows"]) == 0
  expect Stdout.out == """
    Color  Old estimate  Cutting length     Difference
    red         1.280 m         1.220 m  0.060 m spare

    No order would have run short.

    Cutting rows in red (110.0 cm usable, any way)
    Rows  Starting at      Each  Pieces in each row  Across x along
       1      0.000 m  122.0 cm  1 x XL band         6.0 x 122.0 cm  sideways
                                 20 x L band         104.0 x 6.0 cm  stacked 20 deep

    """
}

// The stacks hold 20 and 5, and the old estimate ends just where the thirteenth band does.
test "a stacked band is only missing if its own end is past the old estimate" {
  job = changed(renamed(one_piece_job, "M", "XS"), [
    ("design.hem_cm", "1"),
    ("sizes.XS", `{"waist_cm": 48, "depths_cm": [4]}`),
    ("sizes.XL", `{"waist_cm": 118, "depths_cm": [4]}`),
    ("orders.Ana.skirts", `{"XL": 1, "XS": 20}`),
    ("orders.Bea", `{"colors": ["red"], "skirts": {"XS": 5}}`),
  ])
  expect run_on(job) == 0
  expect Stdout.out == """
    Color  Old estimate  Cutting length     Difference
    red         0.780 m         1.200 m  0.420 m SHORT

    2 of 2 orders would have run short
    Order  Color  Piece          Cut size  Missing
    Ana    red    XL band  120.0 x 6.0 cm   1 of 1
           red    XS band   50.0 x 6.0 cm  2 of 20
    Bea    red    XS band   50.0 x 6.0 cm   5 of 5

    Cutting rows in red (110.0 cm usable, any way)
    Rows  Starting at      Each  Pieces in each row  Across x along
    --- the old estimate runs out at 0.780 m ---
       1      0.000 m  120.0 cm  1 x XL band         6.0 x 120.0 cm  sideways
                                 25 x XS band        50.0 x 6.0 cm   stacked 20 deep

    """
}

test "stacks of segments nest head to tail beside a sideways band" {
  job = """
    \{
      "design": \{"seam_cm": 1, "hem_cm": 2, "tiers": [
        \{"name": "band", "shape": "ruffle", "fullness": 1, "one_piece": true},
        \{"name": "flare", "shape": "circle", "degrees": 360, "segments": 8}
      ]},
      "sizes": \{"XL": \{"waist_cm": 120, "depths_cm": [4, 30]}},
      "fabrics": \{"red": \{"width_cm": 112, "selvage_cm": 1, "one_way": false, "step_cm": 10}},
      "orders": \{"Ana": \{"colors": ["red", "red"], "skirts": \{"XL": 2}}}
    }
    """
  expect run_on(job, ["--buy"]) == 0
  expect Stdout.out == """
    Color  From shelf  Whole bolts  Cut length   To buy
    red       0.000 m         none     2.700 m  2.700 m

    Cutting rows in red (110.0 cm usable, any way)
    Cut length: 2.700 m, 2.700 m washed, 0.088 m left
    Rows  Starting at      Each  Pieces in each row  Across x along
       1      0.000 m  122.0 cm  2 x XL band         6.0 x 122.0 cm  sideways
                                 6 x XL flare        41.0 x 34.8 cm  head to tail, every 30.2 cm, stacked 3 deep
     2-4      1.220 m   34.8 cm  3 x XL flare        41.0 x 34.8 cm  head to tail, every 30.2 cm
       5      2.264 m   34.8 cm  1 x XL flare        41.0 x 34.8 cm

    """
}

test "--buy keeps a sideways band off a shelf length that the wash leaves too short" {
  job = changed(one_piece_job, [
    ("fabrics.red.bolt_cm", "200"),
    ("fabrics.red.step_cm", "10"),
    ("fabrics.red.shelf_cm", "[125]"),
    ("fabrics.red.shrink_percent", "3"),
    ("orders.Ana.skirts", `{"M": 4, "XL": 15}`),
  ])
  expect run_on(job, ["--buy"]) == 0
  expect Stdout.out == """
    Color  From shelf  Whole bolts  Cut length   To buy
    red       0.000 m  1 x 2.000 m     1.300 m  3.300 m

    Cutting rows in red (110.0 cm usable, any way)
    Bolt 1: 2.000 m, 1.940 m washed, 0.720 m left
    Rows  Starting at      Each  Pieces in each row  Across x along
       1      0.000 m  122.0 cm  13 x XL band        8.0 x 122.0 cm  sideways

    Cutting rows in red (110.0 cm usable, any way)
    Cut length: 1.300 m, 1.261 m washed, 0.041 m left
    Rows  Starting at      Each  Pieces in each row  Across x along
       1      0.000 m  122.0 cm  2 x XL band         8.0 x 122.0 cm  sideways
                                 4 x M band          78.0 x 8.0 cm   stacked 4 deep

    """
}

test "--buy refuses a sideways band that's longer than a bolt, as it does any row" {
  job = changed(one_piece_job, [("fabrics.red.bolt_cm", "121.9")])
  expect run_on(job, ["--buy"]) == 1
  expect Log.lines == [
    "skirts: a row of red is 122.0 cm long, and doesn't fit on a bolt (121.9 cm once washed). "
      + "Its first piece is the XL band, cut sideways: use longer bolts, set one_piece to false, "
      + "or use fabric that's wide enough to cut it across",
  ]
  expect Stdout.out == ""
}

test "--buy names the sideways strip that makes a row longer than a bolt" {
  job = """
    \{
      "design": \{"seam_cm": 1, "hem_cm": 2, "tiers": [
        \{"name": "band", "shape": "ruffle", "fullness": 1},
        \{"name": "frill", "shape": "ruffle", "fullness": 3, "one_piece": true}
      ]},
      "sizes": \{
        "M": \{"waist_cm": 76, "depths_cm": [4, 10]},
        "XL": \{"waist_cm": 120, "depths_cm": [4, 10]}
      },
      "fabrics": \{"red": \{"width_cm": 112, "selvage_cm": 1, "one_way": false, "bolt_cm": 300}},
      "orders": \{"Ana": \{"colors": ["red", "red"], "skirts": \{"M": 1, "XL": 1}}}
    }
    """
  expect run_on(job, ["--buy"]) == 1
  expect Log.lines == [
    "skirts: a row of red is 362.0 cm long, and doesn't fit on a bolt (300.0 cm once washed). "
      + "Its first piece is the XL frill, cut sideways: use longer bolts, set one_piece to false, "
      + "or use fabric that's wide enough to cut it across",
  ]
  expect Stdout.out == ""
}

test "--buy names the turned segment that makes a row longer than a bolt" {
  job = """
    \{
      "design": \{"seam_cm": 1, "hem_cm": 2, "tiers": [
        \{"name": "flare", "shape": "circle", "degrees": 360, "segments": 2}
      ]},
      "sizes": \{"M": \{"waist_cm": 76, "depths_cm": [37]}},
      "fabrics": \{"red": \{"width_cm": 112, "selvage_cm": 1, "one_way": false, "bolt_cm": 100}},
      "orders": \{"Ana": \{"colors": ["red"], "skirts": \{"M": 1}}}
    }
    """
  expect run_on(job, ["--buy"]) == 1
  expect Log.lines == [
    "skirts: a row of red is 102.2 cm long, and doesn't fit on a bolt (100.0 cm once washed). "
      + "Its first piece is the M flare, cut sideways: use longer bolts or more segments, "
      + "or set one_way to true",
  ]
  expect Stdout.out == ""

  expect run_on(changed(job, [("fabrics.red.one_way", "true")]), ["--buy"]) == 0
}

test "a band that's too long and too deep to go across exits with 1" {
  job = changed(one_piece_job, [
    ("sizes.XL.depths_cm", "[107.1]"),
    ("orders.Ana.skirts", `{"XL": 1}`),
  ])
  expect run_on(job, each(["--buy"], ["--all-rows"])) == 1
  expect Log.lines[0].starts_with("skirts: the XL band is 122.0 x 110.1 cm, and doesn't fit on red")
  expect Stdout.out == ""
}

test "on one-way fabric, a band in one piece is cut across or else exits with 1" {
  option = each("--buy", "--all-rows")
  one_way = changed(one_piece_job, [("fabrics.red.one_way", "true")])
  expect run_on(changed(one_way, [("sizes.XL.waist_cm", "108.1")]), [option]) == 1
  expect Log.lines[0].starts_with("skirts: the XL band is 110.1 x 8.0 cm, and doesn't fit on red")
  expect Stdout.out == ""

  expect run_on(changed(one_way, [("sizes.XL.waist_cm", "108")]), [option]) == 0
  expect Stdout.out.contains("1 x XL band         110.0 x 8.0 cm\n")
}

test "a bad one_piece, or one on a circle, exits with 1" {
  job = each(
    changed(one_piece_job, [("design.tiers.0.one_piece", `"yes"`)]),
    changed(small_job, [("design.tiers.0.one_piece", "true")]),
  )
  expect run_on(job) == 1
  expect Log.lines[0].starts_with("skirts: design.tiers[0].one_piece: ")
  expect Stdout.out == ""
}

test "bands in one piece that fit across each take a row, though turning them would save cloth" {
  job = """
    \{
      "design": \{"seam_cm": 1, "hem_cm": 2, "tiers": [
        \{"name": "band", "shape": "ruffle", "fullness": 1, "one_piece": true}
      ]},
      "sizes": \{"S": \{"waist_cm": 58, "depths_cm": [5]}},
      "fabrics": \{"red": \{"width_cm": 112, "selvage_cm": 1, "one_way": false}},
      "orders": \{"Ana": \{"colors": ["red"], "skirts": \{"S": 13}}}
    }
    """
  expect run_on(job, ["--all-rows"]) == 0
  expect Stdout.out == """
    Color  Old estimate  Cutting length     Difference
    red         0.600 m         1.040 m  0.440 m SHORT

    1 of 1 order would have run short
    Order  Color  Piece        Cut size  Missing
    Ana    red    S band  60.0 x 8.0 cm  6 of 13

    Cutting rows in red (110.0 cm usable, any way)
    Rows  Starting at    Each  Pieces in each row  Across x along
     1-7      0.000 m  8.0 cm  1 x S band          60.0 x 8.0 cm
    --- the old estimate runs out at 0.600 m ---
    8-13      0.560 m  8.0 cm  1 x S band          60.0 x 8.0 cm

    """
}

test "nothing is stacked beside a sideways segment" {
  job = """
    \{
      "design": \{"seam_cm": 1, "hem_cm": 2, "tiers": [
        \{"name": "flare", "shape": "circle", "degrees": 360, "segments": 2},
        \{"name": "frill", "shape": "ruffle", "fullness": 1.5}
      ]},
      "sizes": \{
        "S": \{"waist_cm": 64, "depths_cm": [22, 8]},
        "XL": \{"waist_cm": 104, "depths_cm": [62, 16]}
      },
      "fabrics": \{"red": \{"width_cm": 150, "selvage_cm": 1, "one_way": false}},
      "orders": \{"Ana": \{"colors": ["red", "red"], "skirts": \{"S": 2, "XL": 1}}}
    }
    """
  expect run_on(job, ["--all-rows"]) == 0
  expect Stdout.out == """
    Color  Old estimate  Cutting length     Difference
    red         3.400 m         5.026 m  1.626 m SHORT

    1 of 1 order would have run short
    Order  Color  Piece            Cut size  Missing
    Ana    red    S flare    66.4 x 34.2 cm   2 of 4
           red    S frill   148.0 x 11.0 cm   4 of 4
           red    S frill    13.5 x 11.0 cm   2 of 2
           red    XL frill  148.0 x 19.0 cm   5 of 5

    Cutting rows in red (148.0 cm usable, any way)
    Rows  Starting at      Each  Pieces in each row  Across x along
     1-2      0.000 m  159.2 cm  1 x XL flare        80.6 x 159.2 cm  sideways
                                 1 x S flare         66.4 x 34.2 cm
    --- the old estimate runs out at 3.400 m ---
       3      3.184 m   34.2 cm  2 x S flare         66.4 x 34.2 cm
                                 1 x XL frill        12.4 x 19.0 cm
     4-8      3.526 m   19.0 cm  1 x XL frill        148.0 x 19.0 cm
    9-12      4.476 m   11.0 cm  1 x S frill         148.0 x 11.0 cm
      13      4.916 m   11.0 cm  2 x S frill         13.5 x 11.0 cm

    """
}

test "--buy reads lengths and percentages that are written in quotes" {
  job = """
    \{
      "design": \{"seam_cm": 1, "hem_cm": 2, "tiers": [
        \{"name": "frill", "shape": "ruffle", "fullness": 2}
      ]},
      "sizes": \{"M": \{"waist_cm": "76", "depths_cm": [30]}},
      "fabrics": \{
        "red": \{
          "width_cm": 112, "selvage_cm": 1, "one_way": false, "step_cm": "5", "shrink_percent": "2.5"
        }
      },
      "orders": \{"Ana": \{"colors": ["red"], "skirts": \{"M": 3}}}
    }
    """
  expect run_on(job, ["--buy"]) == 0
  expect Stdout.out == """
    Color  From shelf  Whole bolts  Cut length   To buy
    red       0.000 m         none     1.700 m  1.700 m

    Cutting rows in red (110.0 cm usable, any way)
    Cut length: 1.700 m, 1.657 m washed, 0.007 m left
    Rows  Starting at     Each  Pieces in each row  Across x along
     1-3      0.000 m  33.0 cm  1 x M frill         110.0 x 33.0 cm
       4      0.990 m  33.0 cm  2 x M frill         46.0 x 33.0 cm
       5      1.320 m  33.0 cm  1 x M frill         46.0 x 33.0 cm

    """
}

test "a band that's too long to go across one-way fabric exits with 1" {
  job = """
    \{
      "design": \{"seam_cm": 1, "hem_cm": 2, "tiers": [
        \{"name": "band", "shape": "ruffle", "fullness": 1, "one_piece": true}
      ]},
      "sizes": \{"XL": \{"waist_cm": 120, "depths_cm": [4]}},
      "fabrics": \{"red": \{"width_cm": 112, "selvage_cm": 1, "one_way": true}},
      "orders": \{"Ana": \{"colors": ["red"], "skirts": \{"XL": 1}}}
    }
    """
  expect run_on(job) == 1
  expect Log.lines == [
    "skirts: the XL band is 122.0 x 7.0 cm, and doesn't fit on red (110.0 cm usable, one way): "
      + "set one_piece to false, or use wider fabric or fabric that isn't one-way",
  ]
  expect Stdout.out == ""
}
