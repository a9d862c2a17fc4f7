import json
import ./cutter { all_needed, cut_from, needs_of, pattern_of }
import ./jobs { JobChoice }
import ./labels
import ./model { Pattern }
import ./old_estimate { OldEstimator }
import ./page { Lack, Mark, Page }
import ./samples { all_red_job, changed, small_job }
import ./workshop { Refusal }

pub fn report_on(source: [u8]) -> Text {
  var job = workshop.read(source)
  labels.make_distinct(edit job)
  write(job, comparison.compare(job), all_rows: true)
}

test "a job with no orders needs no cloth" {
  source = changed(small_job, [("orders", `{}`)])
  expect report_on(source) == """
    Color  Old estimate  Cutting length     Difference
    red         0.000 m         0.000 m  0.000 m spare
    gold        0.000 m         0.000 m  0.000 m spare

    No order would have run short.

    """
}

// Any other failure, such as one in Python, fails these tests, as does a panic.
test "a job at the ends of its ranges is reported or refused" {
  (degrees, segments) = each(("1", "1"), ("1000000000", "333333333"))
  source = changed(small_job, [
    ("design.seam_cm", each("0", "100000000")),
    ("design.tiers.0.degrees", degrees),
    ("design.tiers.0.segments", segments),
    ("design.tiers.1.fullness", each("1", "10000000")),
    ("sizes.M.waist_cm", each("0.1", "100000000")),
    ("sizes.M.depths_cm", each("[0.1, 0.1]", "[10000000, 99999000]")),
    ("fabrics.red.width_cm", each("4.1", "100000000")),
    ("fabrics.gold.width_cm", each("2.1", "100000000")),
    ("orders.Ana.skirts.M", each("1", "999999999")),
  ])
  _ = report_on(source) catch Refusal(_) { "" }
}

test "a damaged job is reported or refused" (position: u16, new_byte: u8?) {
  var source = copy small_job.bytes
  index = Int(position) % source.size
  if new_byte is some(byte) { source[index] = byte } else { source.truncate(index) }
  _ = report_on(source) catch Refusal(_) { "" }
}

// The frill is 450 cm: three spans of 134, and a strip of 50 that fits beside a segment.
test "a strip beside a segment has a line of its own" {
  source = changed(all_red_job(), [("design.tiers.1.fullness", "1.4")])
  expect report_on(source).ends_with("""
     Rows  Starting at     Each  Pieces in each row  Across x along
      1-3      0.000 m  45.7 cm  1 x M flare         75.2 x 45.7 cm
                                 1 x M frill         50.0 x 18.0 cm
      4-8      1.371 m  45.7 cm  1 x M flare         75.2 x 45.7 cm
    --- the old estimate runs out at 3.850 m ---
     9-12      3.656 m  45.7 cm  1 x M flare         75.2 x 45.7 cm
    13-21      5.484 m  18.0 cm  1 x M frill         136.0 x 18.0 cm

    """)
}

test "any of the fields for --buy adds a last line, and changes nothing else" {
  (field, value) = each(
    ("bolt_cm", "0.1"),
    ("step_cm", "0.1"),
    ("step_cm", "500"),
    ("shelf_cm", "[]"),
    ("shelf_cm", "[10000]"),
    ("shrink_percent", "0"),
    ("shrink_percent", "50"),
  )
  color = each("red", "gold")
  expect report_on(changed(small_job, [("fabrics.{color}.{field}", value)]))
    == report_on(small_job) + "\nBolts, shelf and shrinkage aren't counted here: see --buy.\n"
}

// The rest of this file prints generated jobs, and checks the page against the plain model.

type Percent = Int where 0 <= it <= 120

// Where the old estimate ends in each color, as a part of its cutting length. With none, Python
// says.
type Ends = [Percent; 2]?

// Returns none if the model says that the job can't be cut.
fn printed(job: Workshop, ends: Ends) -> Page? {
  if not job.fabrics.all((color, _) => model.can_cut(job, color)) { return none }
  if ends is some(percents) {
    var old_lengths = Map<Text, Size>()
    for index, each in comparison.compare(job) {
      old_lengths[each.plan.color] = each.plan.length * percents[index] / 100
    }

    OldEstimator.estimate.answer_next(:ok(old_lengths))
  }

  page.read(report_on(json.encode(job)))
}

test "the printed length and rows give every piece exactly once" (choice: JobChoice, ends: Ends) {
  job = choice.job()
  report = printed(job, ends) else return
  expect report.colors.map(line => copy line.color) == job.fabrics.keys()
  for line in report.colors {
    needed = all_needed(job, line.color)
    listing = report.listings.get(line.color) else {
      expect needed.is_empty() and line.length == 0
      continue
    }

    expect cut_from(line.length, listing, needed) == needed

    // The rows follow one another, longest first, and end just at the cutting length.
    var next_row = 1, start = 0
    for rows in listing.rows {
      expect (rows.first, rows.start) == (next_row, start) and rows.last >= rows.first
      expect rows.length == rows.pieces.map(pieces => pieces.along).max()
      next_row = rows.last + 1
      start += (rows.last - rows.first + 1) * rows.length
    }

    expect start == line.length
    expect listing.rows.map(rows => -rows.length).is_sorted()
  }
}

test "the printed rows fit the fabric, and only turn or stack what they may" (choice: JobChoice) {
  job = choice.job()
  report = printed(job, none) else return
  for color, listing in report.listings {
    fabric = model.fabric_in(job, color)
    needed = all_needed(job, color)
    expect listing.heading.ends_with(", one way)") == fabric.one_way
    for rows in listing.rows {
      first = rows.pieces[0]
      may_stack = first.turn is :sideways and pattern_of(first, needed).one_piece
      var across = 0
      for pieces in rows.pieces {
        expect pieces.deep
          == if may_stack { min(pieces.count, rows.length / pieces.along) } else { 1 }
        expect pieces.deep * pieces.along <= rows.length

        stacks = pieces.stacks().size
        pattern = pattern_of(pieces, needed)
        expect pieces.turn == :upright or model.may_lie_sideways(pattern, fabric)
        if pieces.turn is :head_to_tail(pitch) {
          expect pitch == pattern.pitch and stacks > 1
          across += pieces.across + (stacks - 1) * pitch
        } else {
          across += stacks * pieces.across
        }
      }

      expect across <= model.between_selvages(fabric)
    }
  }
}

test "a color is marked short, and where it runs out, exactly when it would" (
  choice: JobChoice,
  ends: Ends,
) {
  report = printed(choice.job(), ends) else return
  for line in report.colors {
    expect line.spare == line.old_length - line.length and line.is_short == (line.spare < 0)
    listing = report.listings.get(line.color) else continue
    row_ends = listing.rows.flat_map(rows => {
      List.filled_by(rows.last - rows.first + 1, nth => rows.start + (nth + 1) * rows.length)
    })

    mark = Mark { at: line.old_length, rows_above: row_ends.count(end => end <= line.old_length) }
    expect listing.mark == if line.is_short { some(mark) } else { none }
  }
}

test "the orders that are named lack just what the printed rows wouldn't give" (
  choice: JobChoice,
  ends: Ends,
) {
  job = choice.job()
  report = printed(job, ends) else return
  var lacks = List<Lack>()
  for line in report.colors {
    listing = report.listings.get(line.color) else continue
    var pile = cut_from(line.old_length, listing, all_needed(job, line.color))
    for each in needs_of(job, line.color) {
      for pattern, needs in model.tally(each.pieces) {
        edit left = pile.get_or_insert(pattern, 0)
        missing = needs - min(left, needs)
        left -= needs - missing
        if missing == 0 { continue }
        Pattern { label, width, length, .. } = pattern
        lacks.push(Lack {
          order: each.order,
          color: line.color,
          label,
          width,
          length,
          missing,
          needs,
        })
      }
    }
  }

  expect report.lacks.size == lacks.size and report.lacks.all(lack => lacks.has(lack))
  expect lacks.all(lack => report.lacks.has(lack))
  short_count = Set.of(lacks.map(lack => copy lack.order)).size
  expect report.verdict
    == if short_count == 0 {
      "No order would have run short."
    } else {
      "{short_count} of 3 orders would have run short"
    }
}
