import json
import ./banded
import ./cutter { all_needed, cut_from }
import ./jobs { JobChoice, SupplyChoice }
import ./model { Pattern }
import ./page
import ./samples { changed, small_job, small_job_with_red }
import ./workshop { Fabric, Refusal, Workshop }

fn shopping_list_for(source: [u8]) -> Text { write(shopping.list(workshop.read(source))) }

test "a job with no orders has nothing to buy" {
  source = changed(small_job, [("orders", `{}`)])
  expect shopping_list_for(source) == """
    Color  From shelf  Whole bolts  Cut length   To buy
    red       0.000 m         none     0.000 m  0.000 m
    gold      0.000 m         none     0.000 m  0.000 m

    """
}

// Any other failure fails these tests, as does a panic.
test "a supply at the ends of its ranges is listed or refused" {
  fields = each("", `"bolt_cm": 0.1, `, `"bolt_cm": 99000003, `, `"bolt_cm": 100000000, `)
    + each(`"step_cm": 0.1, `, `"step_cm": 100000000, `)
    + each(`"shelf_cm": [], `, `"shelf_cm": [0.1, 100000000, 100000000], `)
    + each(`"shrink_percent": 0`, `"shrink_percent": 50`)

  // The last two come to just under a billion km.
  (depth, skirts) =
    each(("0.1", 1), ("0.1", 500_000_000), ("49999997", 999_999), ("99997", 499_000_000))
  job = banded.job(
    [banded.fabric("red", fields)],
    [banded.order("Ana", band: "red", frill: "red", skirts: skirts)],
  )
  source = changed(job, [("sizes.M.depths_cm", "[0.1, {depth}]")])
  _ = shopping_list_for(source) catch Refusal(refusal) {
    expect refusal.message.contains("doesn't fit on a bolt")
    ""
  }
}

test "a damaged supply is listed or refused" (position: u16, new_byte: u8) {
  var fields =
    copy `"bolt_cm": 300, "step_cm": 25, "shelf_cm": [90.5, 6], "shrink_percent": 5`.bytes
  fields[Int(position) % fields.size] = new_byte
  _ = shopping_list_for(small_job_with_red(fields.utf8_lossy())) catch Refusal(_) { "" }
}

// The rest of this file prints generated jobs, and checks the list against the plain model.

// Returns none if the job is refused. lengths.tests checks when a bolt is the reason.
fn printed_list(job: Workshop) -> page.ShoppingList? {
  text = shopping_list_for(json.encode(job)) catch refusal {
    expect refusal.message.contains("doesn't fit on a bolt")
      or not job.fabrics.all((color, _) => model.can_cut(job, color))
    return none
  }

  page.read_shopping_list(text)
}

fn after_wash(length: Int, fabric: Fabric) -> Int {
  length - (length * (fabric.shrink_percent?.units else 0)).ceil_div(1000)
}

// The lengths that a name such as "Shelf 2" or "Bolts 1-3, each" stands for.
fn names_in(name: Str) -> List<Text> {
  range = name.strip_prefix("Bolts ") else return [name]
  numbers = range.trim_suffix(", each").split('-').filter_map(number => number.to_int())
  expect numbers[0] < numbers[1]
  List.filled_by(numbers[1] - numbers[0] + 1, nth => "Bolt {numbers[0] + nth}")
}

// Each length that's bought by following the table, with the name that its rows should be under.
fn bought_from(amounts: page.Amounts) -> Map<Text, Int> {
  var bought = Map<Text, Int>()
  for index, bolt in amounts.bolts { bought["Bolt {index + 1}"] = bolt }
  if amounts.cut > 0 { bought["Cut length"] = amounts.cut }
  bought
}

test "what --buy lists and the shelf, once washed, give every piece exactly once" (
  choice: JobChoice,
  supplies: [SupplyChoice; 2],
) {
  job = choice.job_with(supplies)
  list = printed_list(job) else return
  expect list.colors.map(line => copy line.color) == job.fabrics.keys()
  for line in list.colors {
    fabric = model.fabric_in(job, line.color)
    var uncut = bought_from(line)
    for index, length in fabric.shelf_cm else [] { uncut["Shelf {index + 1}"] = length.units }

    needed = all_needed(job, line.color)
    var pile = Map<Pattern, Int>()
    for cloth in list.cloths.filter(cloth => cloth.color == line.color) {
      for name in names_in(cloth.name) {
        length = uncut.swap_remove(name) else panic("there's no {name} left to cut")
        washed = after_wash(length, fabric)
        expect (cloth.unwashed, cloth.washed) == (length, washed)
        for pattern, count in cut_from(washed, cloth.listing, needed) {
          pile.get_or_insert(pattern, 0) += count
        }
      }

      // The rows follow one another from the length's start, and end within it.
      var next_row = 1, start = 0
      for rows in cloth.listing.rows {
        expect (rows.first, rows.start) == (next_row, start) and rows.last >= rows.first
        next_row = rows.last + 1
        start += (rows.last - rows.first + 1) * rows.length
      }

      expect start > 0 and cloth.left == cloth.washed - start and cloth.left >= 0
    }

    expect pile == needed
    expect uncut.all((name, _) => name.starts_with("Shelf"))  // All that was bought has rows.
  }
}

test "--buy's table adds up, and a cut length one step shorter wouldn't do" (
  choice: JobChoice,
  supplies: [SupplyChoice; 2],
) {
  job = choice.job_with(supplies)
  list = printed_list(job) else return
  for line in list.colors {
    fabric = model.fabric_in(job, line.color)
    cloths = list.cloths.filter(cloth => cloth.color == line.color)
    expect line.to_buy == line.bolts.sum() + line.cut
    expect line.bolts.all(bolt => bolt == fabric.bolt_cm?.units)
    expect line.shelf
      == cloths.filter(cloth => cloth.name.starts_with("Shelf")).sum(cloth => cloth.unwashed)
    if line.cut > 0 {
      last = cloths[cloths.size - 1]
      step = fabric.step_cm?.units else 1
      expect last.name == "Cut length" and line.cut % step == 0
      expect after_wash(line.cut - step, fabric) < last.washed - last.left
      if fabric.bolt_cm is some(bolt) { expect line.cut < bolt.units }
    }
  }
}
