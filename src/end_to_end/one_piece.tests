// Tiers that are cut in one piece: across the fabric, sideways or not at all.
import ../main { run_on }
import ../samples { changed, one_piece_job, renamed, small_job, without }

with main

test "a band in one piece that's too long to go across lies sideways" {
  expect run_on(one_piece_job, ["--all-rows"]) == 0
  expect Stdout.out == """
    Color  Old estimate  Cutting length     Difference
    red         0.410 m         1.220 m  0.810 m SHORT

    1 of 1 order would have run short
    Order  Color  Piece          Cut size  Missing
    Ana    red    XL band  122.0 x 8.0 cm   3 of 3

    Cutting rows in red (110.0 cm usable, any way)
    Rows  Starting at      Each  Pieces in each row  Across x along
    --- the old estimate runs out at 0.410 m ---
       1      0.000 m  122.0 cm  3 x XL band         8.0 x 122.0 cm  sideways
                                 2 x M band          78.0 x 8.0 cm   stacked 2 deep

    """
}

test "without one_piece, that band is joined from two strips" {
  job = each(
    changed(one_piece_job, [("design.tiers.0.one_piece", "false")]),
    without(one_piece_job, "design.tiers.0.one_piece"),
  )
  expect run_on(job, ["--all-rows"]) == 0
  expect Stdout.out == """
    Color  Old estimate  Cutting length     Difference
    red         0.410 m         0.400 m  0.010 m spare

    No order would have run short.

    Cutting rows in red (110.0 cm usable, any way)
    Rows  Starting at    Each  Pieces in each row  Across x along
     1-3      0.000 m  8.0 cm  1 x XL band         110.0 x 8.0 cm
       4      0.240 m  8.0 cm  1 x M band          78.0 x 8.0 cm
                               2 x XL band         14.0 x 8.0 cm
       5      0.320 m  8.0 cm  1 x M band          78.0 x 8.0 cm
                               1 x XL band         14.0 x 8.0 cm

    """
}

test "a band that fits exactly is cut across, and one a millimeter longer isn't" {
  job = changed(renamed(one_piece_job, "M", "L"), [
    ("sizes.L.waist_cm", "108"),
    ("sizes.XL.waist_cm", "108.1"),
    ("fabrics.blue", `{"width_cm": 112, "selvage_cm": 1, "one_way": false}`),
    ("orders.Ana.skirts", `{"L": 2}`),
    ("orders.Bea", `{"colors": ["blue"], "skirts": {"XL": 2}}`),
  ])
  expect run_on(job, ["--all-rows"]) == 0
  expect Stdout.out == """
    Color  Old estimate  Cutting length     Difference
    red         0.170 m         0.160 m  0.010 m spare
    blue        0.170 m         1.101 m  0.931 m SHORT

    1 of 2 orders would have run short
    Order  Color  Piece          Cut size  Missing
    Bea    blue   XL band  110.1 x 8.0 cm   2 of 2

    Cutting rows in red (110.0 cm usable, any way)
    Rows  Starting at    Each  Pieces in each row  Across x along
     1-2      0.000 m  8.0 cm  1 x L band          110.0 x 8.0 cm

    Cutting rows in blue (110.0 cm usable, any way)
    Rows  Starting at      Each  Pieces in each row  Across x along
    --- the old estimate runs out at 0.170 m ---
       1      0.000 m  110.1 cm  2 x XL band         8.0 x 110.1 cm  sideways

    """
}

test "bands in one piece that fit across each take a row, though turning them would save cloth" {
  job = """
    \{
      "design": \{"seam_cm": 1, "hem_cm": 2, "tiers": [
        \{"name": "band", "shape": "ruffle", "fullness": 1, "one_piece": true}
      ]},
      "sizes": \{"S": \{"waist_cm": 58, "depths_cm": [5]}},
      "fabrics": \{"red": \{"width_cm": 112, "selvage_cm": 1, "one_way": false}},
      "orders": \{"Ana": \{"colors": ["red"], "skirts": \{"S": 13}}}
    }
    """
  expect run_on(job, ["--all-rows"]) == 0
  expect Stdout.out == """
    Color  Old estimate  Cutting length     Difference
    red         0.600 m         1.040 m  0.440 m SHORT

    1 of 1 order would have run short
    Order  Color  Piece        Cut size  Missing
    Ana    red    S band  60.0 x 8.0 cm  6 of 13

    Cutting rows in red (110.0 cm usable, any way)
    Rows  Starting at    Each  Pieces in each row  Across x along
     1-7      0.000 m  8.0 cm  1 x S band          60.0 x 8.0 cm
    --- the old estimate runs out at 0.600 m ---
    8-13      0.560 m  8.0 cm  1 x S band          60.0 x 8.0 cm

    """
}

test "a band that's too long and too deep to go across exits with 1" {
  job = changed(one_piece_job, [
    ("sizes.XL.depths_cm", "[107.1]"),
    ("orders.Ana.skirts", `{"XL": 1}`),
  ])
  expect run_on(job, each(["--buy"], ["--all-rows"])) == 1
  expect Log.lines[0].starts_with("skirts: the XL band is 122.0 x 110.1 cm, and doesn't fit on red")
  expect Stdout.out == ""
}

test "on one-way fabric, a band in one piece is cut across or else exits with 1" {
  option = each("--buy", "--all-rows")
  one_way = changed(one_piece_job, [("fabrics.red.one_way", "true")])
  expect run_on(changed(one_way, [("sizes.XL.waist_cm", "108.1")]), [option]) == 1
  expect Log.lines[0].starts_with("skirts: the XL band is 110.1 x 8.0 cm, and doesn't fit on red")
  expect Stdout.out == ""

  expect run_on(changed(one_way, [("sizes.XL.waist_cm", "108")]), [option]) == 0
  expect Stdout.out.contains("1 x XL band         110.0 x 8.0 cm\n")
}

test "a band that's too long to go across one-way fabric exits with 1" {
  job = """
    \{
      "design": \{"seam_cm": 1, "hem_cm": 2, "tiers": [
        \{"name": "band", "shape": "ruffle", "fullness": 1, "one_piece": true}
      ]},
      "sizes": \{"XL": \{"waist_cm": 120, "depths_cm": [4]}},
      "fabrics": \{"red": \{"width_cm": 112, "selvage_cm": 1, "one_way": true}},
      "orders": \{"Ana": \{"colors": ["red"], "skirts": \{"XL": 1}}}
    }
    """
  expect run_on(job) == 1
  expect Log.lines == [
    "skirts: the XL band is 122.0 x 7.0 cm, and doesn't fit on red (110.0 cm usable, one way): "
      + "set one_piece to false, or use wider fabric or fabric that isn't one-way",
  ]
  expect Stdout.out == ""
}

test "a bad one_piece, or one on a circle, exits with 1" {
  job = each(
    changed(one_piece_job, [("design.tiers.0.one_piece", `"yes"`)]),
    changed(small_job, [("design.tiers.0.one_piece", "true")]),
  )
  expect run_on(job) == 1
  expect Log.lines[0].starts_with("skirts: design.tiers[0].one_piece: ")
  expect Stdout.out == ""
}
