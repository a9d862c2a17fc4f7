import json
import ./jobs { JobChoice, SupplyChoice }
import ./labels
import ./model { Pattern }
import ./old_estimate { OldEstimator }
import ./page { Lack, Listing, Mark, Page, Pieces }
import ./samples { small_job, small_job_with, small_job_with_red }
import ./workshop { Fabric, Order, Refusal, Ruffle, SkirtSize, Tier, Workshop }

fn job_in(source: [u8]) -> Workshop {
  var job = workshop.read(source)
  labels.make_distinct(edit job)
  job
}

fn report_on(source: [u8]) -> Text {
  job = job_in(source)
  write(job, comparison.compare(job), all_rows: true)
}

fn shopping_list_for(source: [u8]) -> Text { shopping_list(shopping.list(job_in(source))) }

test "a job with no orders needs no cloth" {
  (before_orders, _) = small_job.cut_text(`"orders"`)
  expect report_on(before_orders + `"orders": {}}`) == """
    Color  Old estimate  Cutting length     Difference
    red         0.000 m         0.000 m  0.000 m spare
    gold        0.000 m         0.000 m  0.000 m spare

    No order would have run short.

    """
  expect shopping_list_for(before_orders + `"orders": {}}`) == """
    Color  From shelf  Whole bolts  Cut length   To buy
    red       0.000 m         none     0.000 m  0.000 m
    gold      0.000 m         none     0.000 m  0.000 m

    """
}

// Any other failure, such as one in Python, fails these tests, as does a panic.
test "a job at the ends of its ranges is reported or refused" {
  source = small_job
    .replace(`"seam_cm": 1`, `"seam_cm": ` + each("0", "100000000"))
    .replace(`"waist_cm": 70`, `"waist_cm": ` + each("0.1", "100000000"))
    .replace("[40, 15]", each("[0.1, 0.1]", "[10000000, 99999000]"))
    .replace(`360, "segments": 4`, each(`1, "segments": 1`, `1000000000, "segments": 333333333`))
    .replace(`"fullness": 2`, `"fullness": ` + each("1", "10000000"))
    .replace(`"width_cm": 140`, `"width_cm": ` + each("4.1", "100000000"))
    .replace(`"width_cm": 150`, `"width_cm": ` + each("2.1", "100000000"))
    .replace(`"M": 2`, `"M": ` + each("1", "999999999"))
  _ = report_on(source) catch Refusal(_) { "" }
}

test "a damaged job is reported or refused" (position: u16, new_byte: u8?) {
  var source = copy small_job.bytes
  index = Int(position) % source.size
  if new_byte is some(byte) { source[index] = byte } else { source.truncate(index) }
  _ = report_on(source) catch Refusal(_) { "" }
}

test "a supply at the ends of its ranges is listed or refused" {
  fields = each("", `"bolt_cm": 0.1, `, `"bolt_cm": 99000003, `, `"bolt_cm": 100000000, `)
    + each(`"step_cm": 0.1, `, `"step_cm": 100000000, `)
    + each(`"shelf_cm": [], `, `"shelf_cm": [0.1, 100000000, 100000000], `)
    + each(`"shrink_percent": 0`, `"shrink_percent": 50`)

  // The last two come to just under a billion km.
  (depth, skirts) =
    each(("0.1", 1), ("0.1", 500_000_000), ("49999997", 999_999), ("99997", 499_000_000))
  source = samples.banded_job(
    [samples.fabric("red", fields)],
    [samples.order("Ana", "red", "red", skirts)],
  ).replace("[4, 37]", "[0.1, {depth}]")
  _ = shopping_list_for(source) catch Refusal(refusal) {
    expect refusal.message.contains("doesn't fit on a bolt")
    ""
  }
}

test "a damaged supply is listed or refused" (position: u16, new_byte: u8) {
  var fields =
    copy `"bolt_cm": 300, "step_cm": 25, "shelf_cm": [90.5, 6], "shrink_percent": 5`.bytes
  fields[Int(position) % fields.size] = new_byte
  _ = shopping_list_for(small_job_with_red(fields.utf8_lossy())) catch Refusal(_) { "" }
}

// The frill is 450 cm: three spans of 134, and a strip of 50 that fits beside a segment.
test "a strip beside a segment has a line of its own" {
  source = small_job_with(`"gold"]`, `"red"]`).replace(`"fullness": 2`, `"fullness": 1.4`)
  expect report_on(source).ends_with("""
     Rows  Starting at     Each  Pieces in each row  Across x along
      1-3      0.000 m  45.7 cm  1 x M flare         75.2 x 45.7 cm
                                 1 x M frill         50.0 x 18.0 cm
      4-8      1.371 m  45.7 cm  1 x M flare         75.2 x 45.7 cm
    --- the old estimate runs out at 3.850 m ---
     9-12      3.656 m  45.7 cm  1 x M flare         75.2 x 45.7 cm
    13-21      5.484 m  18.0 cm  1 x M frill         136.0 x 18.0 cm

    """)
}

test "any of the fields for --buy adds a last line, and changes nothing else" {
  field = each(
    `"bolt_cm": 0.1`,
    `"step_cm": 0.1`,
    `"step_cm": 500`,
    `"shelf_cm": []`,
    `"shelf_cm": [10000]`,
    `"shrink_percent": 0`,
    `"shrink_percent": 50`,
  )
  on_gold = small_job_with(`"one_way": false`, `"one_way": false, ` + field)
  expect report_on(each(small_job_with_red(field), on_gold))
    == report_on(small_job) + "\nBolts, shelf and shrinkage aren't counted here: see --buy.\n"
}

// The labels in the rows for a skirt of each size, whose tiers are all red ruffles of one depth.
fn printed_labels(sizes: [Text], tiers: [Text]) -> Set<Text> {
  var job = workshop.read(small_job)
  job.design.tiers = tiers.map(name => Tier.ruffle(Ruffle { name, fullness: 2 }))
  job.sizes.clear()
  var order = Order { colors: List.filled(tiers.size, "red"), skirts: Map() }
  for size in sizes {
    job.sizes[size] = SkirtSize { waist_cm: 70, depths_cm: List.filled(tiers.size, 20) }
    order.skirts[size] = 1
  }

  job.orders = Map.of_pairs([("Ana", order)])
  listings = page.read(report_on(json.encode(job))).listings.values()
  Set.of(listings[0].rows.flat_map(rows => rows.pieces.map(pieces => copy pieces.label)))
}

test "tiers that would be labeled alike are numbered" {
  expect printed_labels(["M"], ["frill", "frill"])
    == Set.of(["M frill (tier 1)", "M frill (tier 2)"])
  expect printed_labels(["M"], ["frill", "Frill "])
    == Set.of(["M frill (tier 1)", "M Frill (tier 2)"])
  expect printed_labels(["M", "M long"], ["frill", "long frill"]) == Set.of([
    "M frill (tier 1)",
    "M long frill (tier 1)",
    "M long frill (tier 2)",
    "M long long frill (tier 2)",
  ])
}

// Names that can run together, look alike, or look like a tier that's been numbered.
table SizeName | text: Str {
  medium       | "M"
  tall         | "M long"
  large        | "L"
}

table TierName | text: Str {
  frill        | "frill"
  long_frill   | "long frill"
  padded       | "frill "
  pasted       | "fri\u{200b}ll"
  numbered     | "frill (tier 1)"
  band         | "band"
}

test "each tier of each size has a label of its own" (
  size_names: [SizeName; 3],
  tier_names: [TierName; 4],
) {
  sizes = Set.of(size_names.map(name => copy name.text)).keys()
  tiers = tier_names[..each(1..=4)].map(name => copy name.text)
  as_seen = printed_labels(sizes, tiers).map(label => label.replace("\u{200b}", ""))
  expect Set.of(as_seen).size == sizes.size * tiers.size
}

// The rest of this file prints generated jobs, and checks the page against the plain model.

type Percent = Int where 0 <= it <= 120

// Where the old estimate ends in each color, as a part of its cutting length. With none, Python
// says.
type Ends = [Percent; 2]?

// Returns none if the model says that the job can't be cut.
fn printed(job: Workshop, ends: Ends) -> Page? {
  if not job.fabrics.all((color, _) => model.can_cut(job, color)) { return none }
  if ends is some(percents) {
    var old_lengths = Map<Text, Size>()
    for index, each in comparison.compare(job) {
      old_lengths[each.plan.color] = each.plan.length * percents[index] / 100
    }

    OldEstimator.estimate.answer_next(:ok(old_lengths))
  }

  page.read(report_on(json.encode(job)))
}

fn needs_of(job: Workshop, color: Str) -> List<model.Needs> {
  model.needs(job, color) else panic("the job can be cut")
}

// Finds which of the `needed` pieces a line stands for.
fn pattern_of(pieces: Pieces, needed: Map<Pattern, Int>) -> Pattern {
  upright = if pieces.turn is :sideways {
    (pieces.along, pieces.across)
  } else {
    (pieces.across, pieces.along)
  }

  patterns = needed.keys()
  patterns.first_where(each => each.label == pieces.label and (each.width, each.length) == upright)
    else panic("nobody needs {pieces}")
}

fn all_needed(job: Workshop, color: Str) -> Map<Pattern, Int> {
  model.tally(needs_of(job, color).flat_map(order => copy order.pieces))
}

// Cuts the rows one by one, and counts the pieces that end within the cloth.
fn cut_from(cloth: Int, listing: Listing, needed: Map<Pattern, Int>) -> Map<Pattern, Int> {
  var cut = Map<Pattern, Int>(), start = 0
  for rows in listing.rows {
    for _ in rows.first..=rows.last {
      for pieces in rows.pieces {
        pattern = pattern_of(pieces, needed)
        for stack in pieces.stacks() {
          for nth in 1..=stack {
            if start + nth * pieces.along <= cloth { cut.increment(pattern) }
          }
        }
      }

      start += rows.length
    }
  }

  cut
}

test "the printed length and rows give every piece exactly once" (choice: JobChoice, ends: Ends) {
  job = choice.job()
  report = printed(job, ends) else return
  expect report.colors.map(line => copy line.color) == job.fabrics.keys()
  for line in report.colors {
    needed = all_needed(job, line.color)
    listing = report.listings.get(line.color) else {
      expect needed.is_empty() and line.length == 0
      continue
    }

    expect cut_from(line.length, listing, needed) == needed

    // The rows follow one another, longest first, and end just at the cutting length.
    var next_row = 1, start = 0
    for rows in listing.rows {
      expect (rows.first, rows.start) == (next_row, start) and rows.last >= rows.first
      expect rows.length == rows.pieces.map(pieces => pieces.along).max()
      next_row = rows.last + 1
      start += (rows.last - rows.first + 1) * rows.length
    }

    expect start == line.length
    expect listing.rows.map(rows => -rows.length).is_sorted()
  }
}

test "the printed rows fit the fabric, and only turn or stack what they may" (choice: JobChoice) {
  job = choice.job()
  report = printed(job, none) else return
  for color, listing in report.listings {
    fabric = model.fabric_in(job, color)
    needed = all_needed(job, color)
    expect listing.heading.ends_with(", one way)") == fabric.one_way
    for rows in listing.rows {
      first = rows.pieces[0]
      may_stack = first.turn is :sideways and pattern_of(first, needed).one_piece
      var across = 0
      for pieces in rows.pieces {
        expect pieces.deep
          == if may_stack { min(pieces.count, rows.length / pieces.along) } else { 1 }
        expect pieces.deep * pieces.along <= rows.length

        stacks = pieces.stacks().size
        pattern = pattern_of(pieces, needed)
        expect pieces.turn == :upright or model.may_lie_sideways(pattern, fabric)
        if pieces.turn is :head_to_tail(pitch) {
          expect pitch == pattern.pitch and stacks > 1
          across += pieces.across + (stacks - 1) * pitch
        } else {
          across += stacks * pieces.across
        }
      }

      expect across <= model.between_selvages(fabric)
    }
  }
}

test "a color is marked short, and where it runs out, exactly when it would" (
  choice: JobChoice,
  ends: Ends,
) {
  report = printed(choice.job(), ends) else return
  for line in report.colors {
    expect line.spare == line.old_length - line.length and line.is_short == (line.spare < 0)
    listing = report.listings.get(line.color) else continue
    row_ends = listing.rows.flat_map(rows => {
      List.filled_by(rows.last - rows.first + 1, nth => rows.start + (nth + 1) * rows.length)
    })

    mark = Mark { at: line.old_length, rows_above: row_ends.count(end => end <= line.old_length) }
    expect listing.mark == if line.is_short { some(mark) } else { none }
  }
}

test "the orders that are named lack just what the printed rows wouldn't give" (
  choice: JobChoice,
  ends: Ends,
) {
  job = choice.job()
  report = printed(job, ends) else return
  var lacks = List<Lack>()
  for line in report.colors {
    listing = report.listings.get(line.color) else continue
    var pile = cut_from(line.old_length, listing, all_needed(job, line.color))
    for each in needs_of(job, line.color) {
      for pattern, needs in model.tally(each.pieces) {
        edit left = pile.get_or_insert(pattern, 0)
        missing = needs - min(left, needs)
        left -= needs - missing
        if missing == 0 { continue }
        Pattern { label, width, length, .. } = pattern
        lacks.push(Lack {
          order: each.order,
          color: line.color,
          label,
          width,
          length,
          missing,
          needs,
        })
      }
    }
  }

  expect report.lacks.size == lacks.size and report.lacks.all(lack => lacks.has(lack))
  expect lacks.all(lack => report.lacks.has(lack))
  short_count = Set.of(lacks.map(lack => copy lack.order)).size
  expect report.verdict
    == if short_count == 0 {
      "No order would have run short."
    } else {
      "{short_count} of 3 orders would have run short"
    }
}

// Returns none if the job is refused. lengths.tests checks when a bolt is the reason.
fn printed_list(job: Workshop) -> page.ShoppingList? {
  text = shopping_list_for(json.encode(job)) catch refusal {
    expect refusal.message.contains("doesn't fit on a bolt")
      or not job.fabrics.all((color, _) => model.can_cut(job, color))
    return none
  }

  page.read_shopping_list(text)
}

fn after_wash(length: Int, fabric: Fabric) -> Int {
  length - (length * (fabric.shrink_percent?.units else 0)).ceil_div(1000)
}

// The lengths that a name such as "Shelf 2" or "Bolts 1-3, each" stands for.
fn names_in(name: Str) -> List<Text> {
  range = name.strip_prefix("Bolts ") else return [name]
  numbers = range.trim_suffix(", each").split('-').filter_map(number => number.to_int())
  expect numbers[0] < numbers[1]
  List.filled_by(numbers[1] - numbers[0] + 1, nth => "Bolt {numbers[0] + nth}")
}

// Each length that's bought by following the table, with the name that its rows should be under.
fn bought_from(amounts: page.Amounts) -> Map<Text, Int> {
  var bought = Map<Text, Int>()
  for index, bolt in amounts.bolts { bought["Bolt {index + 1}"] = bolt }
  if amounts.cut > 0 { bought["Cut length"] = amounts.cut }
  bought
}

test "what --buy lists and the shelf, once washed, give every piece exactly once" (
  choice: JobChoice,
  supplies: [SupplyChoice; 2],
) {
  job = choice.job_with(supplies)
  list = printed_list(job) else return
  expect list.colors.map(line => copy line.color) == job.fabrics.keys()
  for line in list.colors {
    fabric = model.fabric_in(job, line.color)
    var uncut = bought_from(line)
    for index, length in fabric.shelf_cm else [] { uncut["Shelf {index + 1}"] = length.units }

    needed = all_needed(job, line.color)
    var pile = Map<Pattern, Int>()
    for cloth in list.cloths.filter(cloth => cloth.color == line.color) {
      for name in names_in(cloth.name) {
        length = uncut.swap_remove(name) else panic("there's no {name} left to cut")
        washed = after_wash(length, fabric)
        expect (cloth.unwashed, cloth.washed) == (length, washed)
        for pattern, count in cut_from(washed, cloth.listing, needed) {
          pile.get_or_insert(pattern, 0) += count
        }
      }

      // The rows follow one another from the length's start, and end within it.
      var next_row = 1, start = 0
      for rows in cloth.listing.rows {
        expect (rows.first, rows.start) == (next_row, start) and rows.last >= rows.first
        next_row = rows.last + 1
        start += (rows.last - rows.first + 1) * rows.length
      }

      expect start > 0 and cloth.left == cloth.washed - start and cloth.left >= 0
    }

    expect pile == needed
    expect uncut.all((name, _) => name.starts_with("Shelf"))  // All that was bought has rows.
  }
}

test "--buy's table adds up, and a cut length one step shorter wouldn't do" (
  choice: JobChoice,
  supplies: [SupplyChoice; 2],
) {
  job = choice.job_with(supplies)
  list = printed_list(job) else return
  for line in list.colors {
    fabric = model.fabric_in(job, line.color)
    cloths = list.cloths.filter(cloth => cloth.color == line.color)
    expect line.to_buy == line.bolts.sum() + line.cut
    expect line.bolts.all(bolt => bolt == fabric.bolt_cm?.units)
    expect line.shelf
      == cloths.filter(cloth => cloth.name.starts_with("Shelf")).sum(cloth => cloth.unwashed)
    if line.cut > 0 {
      last = cloths[cloths.size - 1]
      step = fabric.step_cm?.units else 1
      expect last.name == "Cut length" and line.cut % step == 0
      expect after_wash(line.cut - step, fabric) < last.washed - last.left
      if fabric.bolt_cm is some(bolt) { expect line.cut < bolt.units }
    }
  }
}
