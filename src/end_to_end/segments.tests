// How a circle's segments are turned, and those that are too wide for their fabric.
import ../main { run_on }
import ../page
import ../samples { changed, small_job }

with main

test "turned pieces are shown as they lie" {
  any_way = changed(small_job, [("fabrics.red.one_way", "false")])
  expect run_on(any_way) == 0
  expect Stdout.out.contains("2 x M flare         45.7 x 75.2 cm  sideways\n")
  expect run_on(changed(any_way, [("fabrics.red.width_cm", "140.7")])) == 0
  expect Stdout.out.contains("2 x M flare         75.2 x 45.7 cm  head to tail, every 61.5 cm\n")
}

test "segments that nest are only called head to tail where a row has two or more" {
  job = """
    \{
      "design": \{"seam_cm": 1, "hem_cm": 2, "tiers": [
        \{"name": "flare", "shape": "circle", "degrees": 360, "segments": 8},
        \{"name": "frill", "shape": "ruffle", "fullness": 1.25}
      ]},
      "sizes": \{"M": \{"waist_cm": 82, "depths_cm": [20, 21]}},
      "fabrics": \{"red": \{"width_cm": 150, "selvage_cm": 1, "one_way": false}},
      "orders": \{"Ana": \{"colors": ["red", "red"], "skirts": \{"M": 2}}}
    }
    """
  expect run_on(job, ["--all-rows"]) == 0
  expect Stdout.out == """
    Color  Old estimate  Cutting length     Difference
    red         1.390 m         1.659 m  0.269 m SHORT

    1 of 1 order would have run short
    Order  Color  Piece          Cut size  Missing
    Ana    red    M flare  28.0 x 23.3 cm  8 of 16

    Cutting rows in red (148.0 cm usable, any way)
    Rows  Starting at     Each  Pieces in each row  Across x along
     1-2      0.000 m  24.0 cm  1 x M frill         148.0 x 24.0 cm
     3-4      0.480 m  24.0 cm  1 x M frill         115.7 x 24.0 cm
                                1 x M flare         28.0 x 23.3 cm
       5      0.960 m  23.3 cm  6 x M flare         28.0 x 23.3 cm   head to tail, every 20.8 cm
    --- the old estimate runs out at 1.390 m ---
       6      1.193 m  23.3 cm  6 x M flare         28.0 x 23.3 cm   head to tail, every 20.8 cm
       7      1.426 m  23.3 cm  2 x M flare         28.0 x 23.3 cm   head to tail, every 20.8 cm

    """
}

// In rows of their own, the M flares would take less cloth sideways. Upright, they share with the
// S.
test "segments aren't turned if the color's rows are shorter with them upright" {
  job = """
    \{
      "design": \{"seam_cm": 1, "hem_cm": 2, "tiers": [
        \{"name": "band", "shape": "ruffle", "fullness": 1.05},
        \{"name": "flare", "shape": "circle", "degrees": 720, "segments": 6},
        \{"name": "flounce", "shape": "ruffle", "fullness": 1.5},
        \{"name": "frill", "shape": "ruffle", "fullness": 1.25}
      ]},
      "sizes": \{
        "S": \{"waist_cm": 64, "depths_cm": [4, 31, 13, 25]},
        "M": \{"waist_cm": 76, "depths_cm": [4, 33, 15, 27]}
      },
      "fabrics": \{"red": \{"width_cm": 140, "selvage_cm": 1, "one_way": false}},
      "orders": \{"Ana": \{"colors": ["red", "red", "red", "red"], "skirts": \{"S": 29, "M": 24}}}
    }
    """
  expect run_on(job, ["--buy"]) == 0
  expect Stdout.out == """
    Color  From shelf  Whole bolts  Cut length     To buy
    red       0.000 m         none   210.289 m  210.289 m

    Cutting rows in red (138.0 cm usable, any way)
    Cut length: 210.289 m, 210.289 m washed, 0.000 m left
       Rows  Starting at     Each  Pieces in each row  Across x along
      1-144      0.000 m  38.6 cm  1 x M flare         70.9 x 38.6 cm
                                   1 x S flare         65.7 x 36.1 cm
    145-159     55.584 m  36.1 cm  2 x S flare         65.7 x 36.1 cm
    160-303     60.999 m  30.0 cm  1 x M frill         138.0 x 30.0 cm
    304-317    104.199 m  30.0 cm  1 x M frill         113.3 x 30.0 cm
                                   2 x S flounce       12.0 x 15.0 cm
        318    108.399 m  30.0 cm  1 x M frill         113.3 x 30.0 cm
                                   1 x S flounce       12.0 x 15.0 cm
    319-327    108.699 m  30.0 cm  1 x M frill         113.3 x 30.0 cm
    328-501    111.399 m  28.0 cm  1 x S frill         138.0 x 28.0 cm
    502-510    160.119 m  28.0 cm  3 x S frill         42.5 x 28.0 cm
        511    162.639 m  28.0 cm  2 x S frill         42.5 x 28.0 cm
    512-631    162.919 m  17.0 cm  1 x M flounce       138.0 x 17.0 cm
    632-643    183.319 m  17.0 cm  2 x M flounce       63.8 x 17.0 cm
    644-759    185.359 m  15.0 cm  1 x S flounce       138.0 x 15.0 cm
    760-788    202.759 m  15.0 cm  1 x S flounce       133.2 x 15.0 cm
    789-812    207.109 m   6.0 cm  1 x M band          81.8 x 6.0 cm
    813-841    208.549 m   6.0 cm  1 x S band          69.2 x 6.0 cm

    """

  for one_way in ["false", "true"] {
    Stdout.out.clear()
    expect run_on(changed(job, [("fabrics.red.one_way", one_way)])) == 0
    expect page.read(Stdout.out.utf8_lossy()).colors[0].length == 210_289
  }
}

test "a segment that's too wide for one-way fabric exits with 1" {
  job = """
    \{
      "design": \{"seam_cm": 1, "hem_cm": 2, "tiers": [
        \{"name": "flare", "shape": "circle", "degrees": 360, "segments": 2}
      ]},
      "sizes": \{"M": \{"waist_cm": 76, "depths_cm": [60]}},
      "fabrics": \{"red": \{"width_cm": 112, "selvage_cm": 1, "one_way": true}},
      "orders": \{"Ana": \{"colors": ["red"], "skirts": \{"M": 1}}}
    }
    """
  expect run_on(job, ["--buy"]) == 1
  expect Log.lines == [
    "skirts: the M flare is 148.2 x 75.1 cm, and doesn't fit on red (110.0 cm usable, one way): "
      + "use more segments or wider fabric",
  ]
  expect Stdout.out == ""
}
