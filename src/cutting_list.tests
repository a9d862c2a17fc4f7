import ./jobs { JobChoice }
import ./model { Pattern }
import ./samples { one_piece_job_with, small_job, small_job_with }

fn cuts_in(source: Str, color: Str) -> List<Cut> {
  var job = workshop.read(source)
  labels.make_distinct(edit job)
  for_fabric(job, color, job.fabrics.get(color) else panic("the job has that color"))
}

fn summary(source: Str, color: Str) -> List<Text> {
  cuts_in(source, color).map(cut => {
    "{cut.count} {cut.label()} {cut.piece.width}x{cut.piece.length}"
  })
}

test "segments are pooled across orders, with a seam allowance below them" {
  expect cuts_in(small_job, "red") == [
    Cut {
      size: "M",
      tier: "flare",
      tier_index: 0,
      piece: Piece { shape: :segment(615), width: 752, length: 457 },
      per_skirt: 4,
      count: 12,
      shares: [Share { order: "Ana", pieces: 8 }, Share { order: "Bia", pieces: 4 }],
    },
  ]
}

// The flare's lower edge is 321.4 cm, so the frill is 642.8: four spans of 146, and 58.8.
test "a ruffle gathers onto the tier above, and the last tier gets the hem" {
  expect summary(small_job, "gold") == ["12 M frill 1480x180", "3 M frill 608x180"]
}

test "strips are as wide as the fabric that they're cut from" {
  job = small_job_with(`["red", "gold"], "skirts": {"M": 1}`, `["gold", "red"], "skirts": {"M": 1}`)
  expect summary(job, "red") == ["8 M flare 752x457", "4 M frill 1360x180", "1 M frill 1088x180"]
  expect summary(job, "gold") == ["8 M frill 1480x180", "2 M frill 608x180", "4 M flare 752x457"]
}

test "a tier in one piece is one strip, with a seam allowance at each end" {
  job = small_job_with(`"fullness": 2`, `"fullness": 2, "one_piece": true`)
  expect summary(job, "gold") == ["3 M frill 6448x180"]
  expect cuts_in(job, "red") == cuts_in(small_job, "red")

  // Its seams lie along the fabric, so it doesn't matter that they'd take up this width.
  expect summary(job.replace(`"width_cm": 150`, `"width_cm": 4`), "gold") == ["3 M frill 6448x180"]
}

test "a strip in one piece may be 1,000 km long with its allowances, but no more" {
  expect summary(one_piece_job_with([("120", "99999998")]), "red")[1] == "3 XL band 1000000000x80"
  expect cuts_in(one_piece_job_with([("120", "99999998.1")]), "red") fails Refusal {
    message: "the XL band in red would be over 1,000 km long",
  }
}

test "a color that nobody ordered has no pieces" {
  expect cuts_in(small_job_with(`"gold"]`, `"red"]`), "gold") == []
}

test "a tier that can't be cut or counted is refused by name" {
  expect cuts_in(small_job_with(`"width_cm": 150`, `"width_cm": 4`), "gold") fails Refusal {
    message: "the M frill in gold can't be cut, since its joining seams take up the whole usable width",
  }

  expect cuts_in(small_job_with(`"fullness": 2`, `"fullness": 1000000`), "gold") fails Refusal {
    message: "the M frill in gold would be over 1,000 km long",
  }

  expect cuts_in(small_job_with("[40, 15]", "[40, 100000000]"), "gold") fails Refusal {
    message: "the M frill in gold would be over 1,000 km long",
  }

  expect cuts_in(small_job_with(`"M": 2`, `"M": 250000000`), "red") fails Refusal {
    message: "the M flare in red would take over a billion pieces",
  }
}

fn Cut.pattern(self) -> Pattern {
  pitch: Int? = if @piece.shape is :segment(pitch) { pitch } else { none }
  one_piece = @piece.shape is :whole_strip
  Pattern { label: @label(), width: @piece.width, length: @piece.length, pitch, one_piece }
}

test "each order's share of the list is just what its skirts need" (choice: JobChoice) {
  job = choice.job()
  for color, fabric in job.fabrics {
    needs = model.needs(job, color) else {
      expect for_fabric(job, color, fabric) fails Refusal { .. }
      continue
    }

    var expected = Map<Pattern, List<Share>>()
    for each in needs {
      for pattern, pieces in model.tally(each.pieces) {
        expected.get_or_insert(pattern, []).push(Share { order: each.order, pieces })
      }
    }

    cuts = for_fabric(job, color, fabric)
    expect cuts.size == expected.size
    expect Map.of(cuts, cut => (cut.pattern(), cut.shares)) == expected
    expect cuts.all(cut => cut.count == cut.shares.sum(share => share.pieces))
  }
}

test "two tiers with one name keep their own pieces" {
  job = small_job_with(`"gold"]`, `"red"]`).replace("flare", "frill")
  expect summary(job, "red") == [
    "12 M frill (tier 1) 752x457",
    "12 M frill (tier 2) 1360x180",
    "3 M frill (tier 2) 1088x180",
  ]
  expect cuts_in(job, "red").map(cut => (cut.tier_index, cut.per_skirt)) == [(0, 4), (1, 4), (1, 1)]
}
