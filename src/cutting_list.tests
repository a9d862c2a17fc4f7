import ./jobs { JobChoice }
import ./model { Pattern }
import ./samples { all_red_job, changed, one_piece_job, renamed, small_job }

fn cuts_in(source: Str, color: Str) -> List<Cut> {
  var job = workshop.read(source)
  labels.make_distinct(edit job)
  for_fabric(job, color, job.fabrics.get(color) else panic("the job has that color"))
}

fn summary(source: Str, color: Str) -> List<Text> {
  cuts_in(source, color).map(cut => {
    "{cut.count} {cut.label()} {cut.piece.width}x{cut.piece.length}"
  })
}

test "segments are pooled across orders, with a seam allowance below them" {
  expect cuts_in(small_job, "red") == [
    Cut {
      size: "M",
      tier: "flare",
      tier_index: 0,
      piece: Piece { shape: :segment(615), width: 752, length: 457 },
      per_skirt: 4,
      count: 12,
      shares: [Share { order: "Ana", pieces: 8 }, Share { order: "Bia", pieces: 4 }],
    },
  ]
}

// The flare's lower edge is 321.4 cm, so the frill is 642.8: four spans of 146, and 58.8.
test "a ruffle gathers onto the tier above, and the last tier gets the hem" {
  expect summary(small_job, "gold") == ["12 M frill 1480x180", "3 M frill 608x180"]
}

test "strips are as wide as the fabric that they're cut from" {
  job = changed(small_job, [("orders.Bia.colors", `["gold", "red"]`)])
  expect summary(job, "red") == ["8 M flare 752x457", "4 M frill 1360x180", "1 M frill 1088x180"]
  expect summary(job, "gold") == ["8 M frill 1480x180", "2 M frill 608x180", "4 M flare 752x457"]
}

test "a tier in one piece is one strip, with a seam allowance at each end" {
  job = changed(small_job, [("design.tiers.1.one_piece", "true")])
  expect summary(job, "gold") == ["3 M frill 6448x180"]
  expect cuts_in(job, "red") == cuts_in(small_job, "red")

  // Its seams lie along the fabric, so it doesn't matter that they'd take up this width.
  narrow = changed(job, [("fabrics.gold.width_cm", "4")])
  expect summary(narrow, "gold") == ["3 M frill 6448x180"]
}

test "a strip in one piece may be 1,000 km long with its allowances, but no more" {
  longest = changed(one_piece_job, [("sizes.XL.waist_cm", "99999998")])
  expect summary(longest, "red")[1] == "3 XL band 1000000000x80"

  too_long = changed(one_piece_job, [("sizes.XL.waist_cm", "99999998.1")])
  expect cuts_in(too_long, "red") fails Refusal {
    message: "the XL band in red would be over 1,000 km long",
  }
}

test "a color that nobody ordered has no pieces" { expect cuts_in(all_red_job(), "gold") == [] }

test "a tier that can't be cut or counted is refused by name" {
  narrow = changed(small_job, [("fabrics.gold.width_cm", "4")])
  expect cuts_in(narrow, "gold") fails Refusal {
    message: "the M frill in gold can't be cut, since its joining seams take up the whole usable width",
  }

  too_full = changed(small_job, [("design.tiers.1.fullness", "1000000")])
  expect cuts_in(too_full, "gold") fails Refusal {
    message: "the M frill in gold would be over 1,000 km long",
  }

  too_deep = changed(small_job, [("sizes.M.depths_cm", "[40, 100000000]")])
  expect cuts_in(too_deep, "gold") fails Refusal {
    message: "the M frill in gold would be over 1,000 km long",
  }

  too_many = changed(small_job, [("orders.Ana.skirts.M", "250000000")])
  expect cuts_in(too_many, "red") fails Refusal {
    message: "the M flare in red would take over a billion pieces",
  }
}

fn Cut.pattern(self) -> Pattern {
  pitch: Int? = if @piece.shape is :segment(pitch) { pitch } else { none }
  one_piece = @piece.shape is :whole_strip
  Pattern { label: @label(), width: @piece.width, length: @piece.length, pitch, one_piece }
}

test "each order's share of the list is just what its skirts need" (choice: JobChoice) {
  job = choice.job()
  for color, fabric in job.fabrics {
    needs = model.needs(job, color) else {
      expect for_fabric(job, color, fabric) fails Refusal { .. }
      continue
    }

    var expected = Map<Pattern, List<Share>>()
    for each in needs {
      for pattern, pieces in model.tally(each.pieces) {
        expected.get_or_insert(pattern, []).push(Share { order: each.order, pieces })
      }
    }

    cuts = for_fabric(job, color, fabric)
    expect cuts.size == expected.size
    expect Map.of(cuts, cut => (cut.pattern(), cut.shares)) == expected
    expect cuts.all(cut => cut.count == cut.shares.sum(share => share.pieces))
  }
}

test "two tiers with one name keep their own pieces" {
  job = renamed(all_red_job(), "flare", "frill")
  expect summary(job, "red") == [
    "12 M frill (tier 1) 752x457",
    "12 M frill (tier 2) 1360x180",
    "3 M frill (tier 2) 1088x180",
  ]
  expect cuts_in(job, "red").map(cut => (cut.tier_index, cut.per_skirt)) == [(0, 4), (1, 4), (1, 1)]
}
