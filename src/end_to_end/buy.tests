// What --buy lists, and the rows that it refuses for being longer than a bolt.
import ../banded
import ../main { run_on }
import ../samples { changed, one_piece_job }

with main

test "--buy shows alike bolts once, and then the cut length" {
  job = banded.job(
    [banded.fabric("red", `"bolt_cm": 300, "step_cm": 25`)],
    [banded.order("Ana", band: "red", frill: "red", skirts: 12)],
  )
  expect run_on(job, each(["--buy"], ["--buy", "--all-rows"])) == 0
  expect Stdout.out == """
    Color  From shelf  Whole bolts  Cut length    To buy
    red       0.000 m  3 x 3.000 m     1.500 m  10.500 m

    Cutting rows in red (102.0 cm usable, any way)
    Bolts 1-3, each: 3.000 m, 3.000 m washed, 0.020 m left
    Rows  Starting at     Each  Pieces in each row  Across x along
     1-7      0.000 m  40.0 cm  1 x M frill         102.0 x 40.0 cm
    8-10      2.800 m   6.0 cm  1 x M band          102.0 x 6.0 cm

    Cutting rows in red (102.0 cm usable, any way)
    Cut length: 1.500 m, 1.500 m washed, 0.120 m left
    Rows  Starting at     Each  Pieces in each row  Across x along
     1-3      0.000 m  40.0 cm  1 x M frill         102.0 x 40.0 cm
     4-6      1.200 m   6.0 cm  1 x M band          102.0 x 6.0 cm

    """
}

test "--buy uses the shelf first, and has a line for a color that nobody ordered" {
  job = banded.job(
    [
      banded.fabric(
        "red",
        `"bolt_cm": 500, "step_cm": 10, "shelf_cm": [6, 90.5, 30], "shrink_percent": 5`,
      ),
      banded.fabric("gold", `"bolt_cm": 500, "shelf_cm": [80, 200]`),
      banded.fabric("blue", `"shelf_cm": [100]`),
    ],
    [
      banded.order("Ana", band: "red", frill: "red", skirts: 8),
      banded.order("Bo", band: "red", frill: "gold", skirts: 1),
    ],
  )
  expect run_on(job, ["--buy"]) == 0
  expect Stdout.out == """
    Color  From shelf  Whole bolts  Cut length   To buy
    red       1.205 m  1 x 5.000 m     1.300 m  6.300 m
    gold      0.800 m         none     0.000 m  0.000 m
    blue      0.000 m         none     0.000 m  0.000 m

    Cutting rows in red (102.0 cm usable, any way)
    Shelf 2: 0.905 m, 0.859 m washed, 0.059 m left
    Rows  Starting at     Each  Pieces in each row  Across x along
     1-2      0.000 m  40.0 cm  1 x M frill         102.0 x 40.0 cm

    Cutting rows in red (102.0 cm usable, any way)
    Shelf 3: 0.300 m, 0.285 m washed, 0.045 m left
    Rows  Starting at    Each  Pieces in each row  Across x along
     1-4      0.000 m  6.0 cm  1 x M band          102.0 x 6.0 cm

    Cutting rows in red (102.0 cm usable, any way)
    Bolt 1: 5.000 m, 4.750 m washed, 0.050 m left
     Rows  Starting at     Each  Pieces in each row  Across x along
     1-11      0.000 m  40.0 cm  1 x M frill         102.0 x 40.0 cm
    12-16      4.400 m   6.0 cm  1 x M band          102.0 x 6.0 cm

    Cutting rows in red (102.0 cm usable, any way)
    Cut length: 1.300 m, 1.235 m washed, 0.035 m left
    Rows  Starting at     Each  Pieces in each row  Across x along
     1-3      0.000 m  40.0 cm  1 x M frill         102.0 x 40.0 cm

    Cutting rows in gold (102.0 cm usable, any way)
    Shelf 1: 0.800 m, 0.800 m washed, 0.000 m left
    Rows  Starting at     Each  Pieces in each row  Across x along
     1-2      0.000 m  40.0 cm  1 x M frill         102.0 x 40.0 cm

    """
}

test "--buy only cuts the last bolt if that's shorter" {
  job = banded.job(
    [
      banded.fabric("red", `"bolt_cm": 130, "step_cm": 50`),
      banded.fabric("gold", `"bolt_cm": 130, "step_cm": 10`),
      banded.fabric("blue", `"shrink_percent": 2.5`),
    ],
    [
      banded.order("Ana", band: "blue", frill: "red", skirts: 3),
      banded.order("Bo", band: "blue", frill: "gold", skirts: 3),
    ],
  )
  expect run_on(job, ["--buy"]) == 0
  expect Stdout.out == """
    Color  From shelf  Whole bolts  Cut length   To buy
    red       0.000 m  2 x 1.300 m     0.000 m  2.600 m
    gold      0.000 m  1 x 1.300 m     1.200 m  2.500 m
    blue      0.000 m         none     0.370 m  0.370 m

    Cutting rows in red (102.0 cm usable, any way)
    Bolts 1-2, each: 1.300 m, 1.300 m washed, 0.100 m left
    Rows  Starting at     Each  Pieces in each row  Across x along
     1-3      0.000 m  40.0 cm  1 x M frill         102.0 x 40.0 cm

    Cutting rows in gold (102.0 cm usable, any way)
    Bolt 1: 1.300 m, 1.300 m washed, 0.100 m left
    Rows  Starting at     Each  Pieces in each row  Across x along
     1-3      0.000 m  40.0 cm  1 x M frill         102.0 x 40.0 cm

    Cutting rows in gold (102.0 cm usable, any way)
    Cut length: 1.200 m, 1.200 m washed, 0.000 m left
    Rows  Starting at     Each  Pieces in each row  Across x along
     1-3      0.000 m  40.0 cm  1 x M frill         102.0 x 40.0 cm

    Cutting rows in blue (102.0 cm usable, any way)
    Cut length: 0.370 m, 0.360 m washed, 0.000 m left
    Rows  Starting at    Each  Pieces in each row  Across x along
     1-6      0.000 m  6.0 cm  1 x M band          102.0 x 6.0 cm

    """
}

test "--buy needs none of the fields, and the shelf may take rows that no bolt could" {
  job = """
    \{
      "design": \{"seam_cm": 1, "hem_cm": 2, "tiers": [
        \{"name": "band", "shape": "ruffle", "fullness": 1},
        \{"name": "flare", "shape": "circle", "degrees": 360, "segments": 4}
      ]},
      "sizes": \{"M": \{"waist_cm": 64, "depths_cm": [4, 42]}},
      "fabrics": \{
        "red": \{"width_cm": 150, "selvage_cm": 1, "one_way": true},
        "gold": \{
          "width_cm": 150, "selvage_cm": 1, "one_way": false, "bolt_cm": 30, "shelf_cm": [300]
        }
      },
      "orders": \{
        "Ana": \{"colors": ["red", "red"], "skirts": \{"M": 1}},
        "Bo": \{"colors": ["gold", "gold"], "skirts": \{"M": 1}}
      }
    }
    """
  expect run_on(job, ["--buy", "--all-rows"]) == 0
  expect Stdout.out == """
    Color  From shelf  Whole bolts  Cut length   To buy
    red       0.000 m         none     1.936 m  1.936 m
    gold      3.000 m         none     0.000 m  0.000 m

    Cutting rows in red (148.0 cm usable, one way)
    Cut length: 1.936 m, 1.936 m washed, 0.000 m left
    Rows  Starting at     Each  Pieces in each row  Across x along
       1      0.000 m  48.4 cm  1 x M flare         78.1 x 48.4 cm
                                1 x M band          66.0 x 6.0 cm
     2-4      0.484 m  48.4 cm  1 x M flare         78.1 x 48.4 cm

    Cutting rows in gold (148.0 cm usable, any way)
    Shelf 1: 3.000 m, 3.000 m washed, 1.972 m left
    Rows  Starting at     Each  Pieces in each row  Across x along
     1-2      0.000 m  48.4 cm  2 x M flare         78.1 x 48.4 cm  head to tail, every 62.9 cm
       3      0.968 m   6.0 cm  1 x M band          66.0 x 6.0 cm

    """
}

test "--buy reads lengths and percentages that are written in quotes" {
  job = """
    \{
      "design": \{"seam_cm": 1, "hem_cm": 2, "tiers": [
        \{"name": "frill", "shape": "ruffle", "fullness": 2}
      ]},
      "sizes": \{"M": \{"waist_cm": "76", "depths_cm": [30]}},
      "fabrics": \{
        "red": \{
          "width_cm": 112, "selvage_cm": 1, "one_way": false, "step_cm": "5", "shrink_percent": "2.5"
        }
      },
      "orders": \{"Ana": \{"colors": ["red"], "skirts": \{"M": 3}}}
    }
    """
  expect run_on(job, ["--buy"]) == 0
  expect Stdout.out == """
    Color  From shelf  Whole bolts  Cut length   To buy
    red       0.000 m         none     1.700 m  1.700 m

    Cutting rows in red (110.0 cm usable, any way)
    Cut length: 1.700 m, 1.657 m washed, 0.007 m left
    Rows  Starting at     Each  Pieces in each row  Across x along
     1-3      0.000 m  33.0 cm  1 x M frill         110.0 x 33.0 cm
       4      0.990 m  33.0 cm  2 x M frill         46.0 x 33.0 cm
       5      1.320 m  33.0 cm  1 x M frill         46.0 x 33.0 cm

    """
}

test "--buy numbers the bolts for a million skirts" {
  job = banded.job(
    [banded.fabric("red", `"bolt_cm": 2500, "step_cm": 50, "shrink_percent": 3`)],
    [banded.order("Ana", band: "red", frill: "red", skirts: 1_000_000)],
  )
  expect run_on(job, ["--buy"]) == 0
  expect Stdout.out == """
    Color  From shelf       Whole bolts  Cut length        To buy
    red       0.000 m  35478 x 25.000 m    14.000 m  886964.000 m

    Cutting rows in red (102.0 cm usable, any way)
    Bolts 1-33333, each: 25.000 m, 24.250 m washed, 0.010 m left
     Rows  Starting at     Each  Pieces in each row  Across x along
     1-60      0.000 m  40.0 cm  1 x M frill         102.0 x 40.0 cm
    61-64     24.000 m   6.0 cm  1 x M band          102.0 x 6.0 cm

    Cutting rows in red (102.0 cm usable, any way)
    Bolt 33334: 25.000 m, 24.250 m washed, 0.050 m left
      Rows  Starting at     Each  Pieces in each row  Across x along
      1-20      0.000 m  40.0 cm  1 x M frill         102.0 x 40.0 cm
    21-290      8.000 m   6.0 cm  1 x M band          102.0 x 6.0 cm

    Cutting rows in red (102.0 cm usable, any way)
    Bolts 33335-35478, each: 25.000 m, 24.250 m washed, 0.010 m left
     Rows  Starting at    Each  Pieces in each row  Across x along
    1-404      0.000 m  6.0 cm  1 x M band          102.0 x 6.0 cm

    Cutting rows in red (102.0 cm usable, any way)
    Cut length: 14.000 m, 13.580 m washed, 0.260 m left
     Rows  Starting at    Each  Pieces in each row  Across x along
    1-222      0.000 m  6.0 cm  1 x M band          102.0 x 6.0 cm

    """
}

test "--buy keeps a sideways band off a shelf length that the wash leaves too short" {
  job = changed(one_piece_job, [
    ("fabrics.red.bolt_cm", "200"),
    ("fabrics.red.step_cm", "10"),
    ("fabrics.red.shelf_cm", "[125]"),
    ("fabrics.red.shrink_percent", "3"),
    ("orders.Ana.skirts", `{"M": 4, "XL": 15}`),
  ])
  expect run_on(job, ["--buy"]) == 0
  expect Stdout.out == """
    Color  From shelf  Whole bolts  Cut length   To buy
    red       0.000 m  1 x 2.000 m     1.300 m  3.300 m

    Cutting rows in red (110.0 cm usable, any way)
    Bolt 1: 2.000 m, 1.940 m washed, 0.720 m left
    Rows  Starting at      Each  Pieces in each row  Across x along
       1      0.000 m  122.0 cm  13 x XL band        8.0 x 122.0 cm  sideways

    Cutting rows in red (110.0 cm usable, any way)
    Cut length: 1.300 m, 1.261 m washed, 0.041 m left
    Rows  Starting at      Each  Pieces in each row  Across x along
       1      0.000 m  122.0 cm  2 x XL band         8.0 x 122.0 cm  sideways
                                 4 x M band          78.0 x 8.0 cm   stacked 4 deep

    """
}

// Its frill's rows are a millimeter longer than a washed bolt.
fn job_with_short_bolts() -> Text {
  banded.job(
    [banded.fabric("scarlet", `"bolt_cm": 40, "shrink_percent": 0.1`)],
    [banded.order("Ana", band: "scarlet", frill: "scarlet", skirts: 2)],
  )
}

test "the report doesn't count bolts or shrinkage, and says so" {
  expect run_on(job_with_short_bolts(), ["--all-rows"]) == 0
  expect Stdout.out == """
    Color    Old estimate  Cutting length     Difference
    scarlet       1.820 m         1.720 m  0.100 m spare

    No order would have run short.

    Cutting rows in scarlet (102.0 cm usable, any way)
    Rows  Starting at     Each  Pieces in each row  Across x along
     1-4      0.000 m  40.0 cm  1 x M frill         102.0 x 40.0 cm
     5-6      1.600 m   6.0 cm  1 x M band          102.0 x 6.0 cm

    Bolts, shelf and shrinkage aren't counted here: see --buy.

    """
}

test "--buy exits with 1 for a row that's longer than a washed bolt" {
  expect run_on(job_with_short_bolts(), ["--buy"]) == 1
  expect Log.lines == [
    "skirts: a row of scarlet is 40.0 cm long, and doesn't fit on a bolt (39.9 cm once washed). "
      + "Its first piece is the M frill: use longer bolts or a shallower tier",
  ]
  expect Stdout.out == ""
}

test "--buy refuses a sideways band that's longer than a bolt, as it does any row" {
  job = changed(one_piece_job, [("fabrics.red.bolt_cm", "121.9")])
  expect run_on(job, ["--buy"]) == 1
  expect Log.lines == [
    "skirts: a row of red is 122.0 cm long, and doesn't fit on a bolt (121.9 cm once washed). "
      + "Its first piece is the XL band, cut sideways: use longer bolts, set one_piece to false, "
      + "or use fabric that's wide enough to cut it across",
  ]
  expect Stdout.out == ""
}

test "--buy names the sideways strip that makes a row longer than a bolt" {
  job = """
    \{
      "design": \{"seam_cm": 1, "hem_cm": 2, "tiers": [
        \{"name": "band", "shape": "ruffle", "fullness": 1},
        \{"name": "frill", "shape": "ruffle", "fullness": 3, "one_piece": true}
      ]},
      "sizes": \{
        "M": \{"waist_cm": 76, "depths_cm": [4, 10]},
        "XL": \{"waist_cm": 120, "depths_cm": [4, 10]}
      },
      "fabrics": \{"red": \{"width_cm": 112, "selvage_cm": 1, "one_way": false, "bolt_cm": 300}},
      "orders": \{"Ana": \{"colors": ["red", "red"], "skirts": \{"M": 1, "XL": 1}}}
    }
    """
  expect run_on(job, ["--buy"]) == 1
  expect Log.lines == [
    "skirts: a row of red is 362.0 cm long, and doesn't fit on a bolt (300.0 cm once washed). "
      + "Its first piece is the XL frill, cut sideways: use longer bolts, set one_piece to false, "
      + "or use fabric that's wide enough to cut it across",
  ]
  expect Stdout.out == ""
}

test "--buy names the turned segment that makes a row longer than a bolt" {
  job = """
    \{
      "design": \{"seam_cm": 1, "hem_cm": 2, "tiers": [
        \{"name": "flare", "shape": "circle", "degrees": 360, "segments": 2}
      ]},
      "sizes": \{"M": \{"waist_cm": 76, "depths_cm": [37]}},
      "fabrics": \{"red": \{"width_cm": 112, "selvage_cm": 1, "one_way": false, "bolt_cm": 100}},
      "orders": \{"Ana": \{"colors": ["red"], "skirts": \{"M": 1}}}
    }
    """
  expect run_on(job, ["--buy"]) == 1
  expect Log.lines == [
    "skirts: a row of red is 102.2 cm long, and doesn't fit on a bolt (100.0 cm once washed). "
      + "Its first piece is the M flare, cut sideways: use longer bolts or more segments, "
      + "or set one_way to true",
  ]
  expect Stdout.out == ""

  expect run_on(changed(job, [("fabrics.red.one_way", "true")]), ["--buy"]) == 0
}
