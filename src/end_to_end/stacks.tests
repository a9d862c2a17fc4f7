// Pieces that are stacked end to end beside a sideways band.
import ../main { run_on }
import ../samples { changed, one_piece_job, renamed }

with main

test "another tier's strips fill the width beside a sideways band" {
  job = """
    \{
      "design": \{"seam_cm": 1, "hem_cm": 2, "tiers": [
        \{"name": "band", "shape": "ruffle", "fullness": 1.05, "one_piece": true},
        \{"name": "frill", "shape": "ruffle", "fullness": 1.5}
      ]},
      "sizes": \{"XL": \{"waist_cm": 120, "depths_cm": [4, 20]}},
      "fabrics": \{"red": \{"width_cm": 112, "selvage_cm": 1, "one_way": false}},
      "orders": \{
        "Ana": \{"colors": ["red", "red"], "skirts": \{"XL": 2}},
        "Bea": \{"colors": ["red", "red"], "skirts": \{"XL": 2}}
      }
    }
    """
  expect run_on(job) == 0
  expect Stdout.out == """
    Color  Old estimate  Cutting length     Difference
    red         2.010 m         2.200 m  0.190 m SHORT

    1 of 2 orders would have run short
    Order  Color  Piece            Cut size  Missing
    Bea    red    XL frill  110.0 x 23.0 cm   1 of 2

    Cutting rows in red (110.0 cm usable, any way)
    Rows  Starting at      Each  Pieces in each row  Across x along
       1      0.000 m  128.0 cm  4 x XL band         6.0 x 128.0 cm   sideways
                                 4 x XL frill        83.0 x 23.0 cm   stacked 4 deep
     2-4      1.280 m   23.0 cm  1 x XL frill        110.0 x 23.0 cm
    --- the old estimate runs out at 2.010 m ---
       5      1.970 m   23.0 cm  1 x XL frill        110.0 x 23.0 cm

    """
}

test "bands are stacked beside a sideways one, so that nobody runs short" {
  job = changed(renamed(one_piece_job, "M", "L"), [
    ("design.hem_cm", "1"),
    ("sizes.L", `{"waist_cm": 102, "depths_cm": [4]}`),
    ("sizes.XL.depths_cm", "[4]"),
    ("orders.Ana.skirts", `{"XL": 1, "L": 20}`),
  ])
  expect run_on(job, ["--all-rows"]) == 0
  expect Stdout.out == """
    Color  Old estimate  Cutting length     Difference
    red         1.280 m         1.220 m  0.060 m spare

    No order would have run short.

    Cutting rows in red (110.0 cm usable, any way)
    Rows  Starting at      Each  Pieces in each row  Across x along
       1      0.000 m  122.0 cm  1 x XL band         6.0 x 122.0 cm  sideways
                                 20 x L band         104.0 x 6.0 cm  stacked 20 deep

    """
}

// The stacks hold 20 and 5, and the old estimate ends just where the thirteenth band does.
test "a stacked band is only missing if its own end is past the old estimate" {
  job = changed(renamed(one_piece_job, "M", "XS"), [
    ("design.hem_cm", "1"),
    ("sizes.XS", `{"waist_cm": 48, "depths_cm": [4]}`),
    ("sizes.XL", `{"waist_cm": 118, "depths_cm": [4]}`),
    ("orders.Ana.skirts", `{"XL": 1, "XS": 20}`),
    ("orders.Bea", `{"colors": ["red"], "skirts": {"XS": 5}}`),
  ])
  expect run_on(job) == 0
  expect Stdout.out == """
    Color  Old estimate  Cutting length     Difference
    red         0.780 m         1.200 m  0.420 m SHORT

    2 of 2 orders would have run short
    Order  Color  Piece          Cut size  Missing
    Ana    red    XL band  120.0 x 6.0 cm   1 of 1
           red    XS band   50.0 x 6.0 cm  2 of 20
    Bea    red    XS band   50.0 x 6.0 cm   5 of 5

    Cutting rows in red (110.0 cm usable, any way)
    Rows  Starting at      Each  Pieces in each row  Across x along
    --- the old estimate runs out at 0.780 m ---
       1      0.000 m  120.0 cm  1 x XL band         6.0 x 120.0 cm  sideways
                                 25 x XS band        50.0 x 6.0 cm   stacked 20 deep

    """
}

test "stacks of segments nest head to tail beside a sideways band" {
  job = """
    \{
      "design": \{"seam_cm": 1, "hem_cm": 2, "tiers": [
        \{"name": "band", "shape": "ruffle", "fullness": 1, "one_piece": true},
        \{"name": "flare", "shape": "circle", "degrees": 360, "segments": 8}
      ]},
      "sizes": \{"XL": \{"waist_cm": 120, "depths_cm": [4, 30]}},
      "fabrics": \{"red": \{"width_cm": 112, "selvage_cm": 1, "one_way": false, "step_cm": 10}},
      "orders": \{"Ana": \{"colors": ["red", "red"], "skirts": \{"XL": 2}}}
    }
    """
  expect run_on(job, ["--buy"]) == 0
  expect Stdout.out == """
    Color  From shelf  Whole bolts  Cut length   To buy
    red       0.000 m         none     2.700 m  2.700 m

    Cutting rows in red (110.0 cm usable, any way)
    Cut length: 2.700 m, 2.700 m washed, 0.088 m left
    Rows  Starting at      Each  Pieces in each row  Across x along
       1      0.000 m  122.0 cm  2 x XL band         6.0 x 122.0 cm  sideways
                                 6 x XL flare        41.0 x 34.8 cm  head to tail, every 30.2 cm, stacked 3 deep
     2-4      1.220 m   34.8 cm  3 x XL flare        41.0 x 34.8 cm  head to tail, every 30.2 cm
       5      2.264 m   34.8 cm  1 x XL flare        41.0 x 34.8 cm

    """
}

test "nothing is stacked beside a sideways segment" {
  job = """
    \{
      "design": \{"seam_cm": 1, "hem_cm": 2, "tiers": [
        \{"name": "flare", "shape": "circle", "degrees": 360, "segments": 2},
        \{"name": "frill", "shape": "ruffle", "fullness": 1.5}
      ]},
      "sizes": \{
        "S": \{"waist_cm": 64, "depths_cm": [22, 8]},
        "XL": \{"waist_cm": 104, "depths_cm": [62, 16]}
      },
      "fabrics": \{"red": \{"width_cm": 150, "selvage_cm": 1, "one_way": false}},
      "orders": \{"Ana": \{"colors": ["red", "red"], "skirts": \{"S": 2, "XL": 1}}}
    }
    """
  expect run_on(job, ["--all-rows"]) == 0
  expect Stdout.out == """
    Color  Old estimate  Cutting length     Difference
    red         3.400 m         5.026 m  1.626 m SHORT

    1 of 1 order would have run short
    Order  Color  Piece            Cut size  Missing
    Ana    red    S flare    66.4 x 34.2 cm   2 of 4
           red    S frill   148.0 x 11.0 cm   4 of 4
           red    S frill    13.5 x 11.0 cm   2 of 2
           red    XL frill  148.0 x 19.0 cm   5 of 5

    Cutting rows in red (148.0 cm usable, any way)
    Rows  Starting at      Each  Pieces in each row  Across x along
     1-2      0.000 m  159.2 cm  1 x XL flare        80.6 x 159.2 cm  sideways
                                 1 x S flare         66.4 x 34.2 cm
    --- the old estimate runs out at 3.400 m ---
       3      3.184 m   34.2 cm  2 x S flare         66.4 x 34.2 cm
                                 1 x XL frill        12.4 x 19.0 cm
     4-8      3.526 m   19.0 cm  1 x XL frill        148.0 x 19.0 cm
    9-12      4.476 m   11.0 cm  1 x S frill         148.0 x 11.0 cm
      13      4.916 m   11.0 cm  2 x S frill         13.5 x 11.0 cm

    """
}
