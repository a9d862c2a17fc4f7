// Writes the report, or the shopping list. Names come from the job's file, so they're made safe for
// a terminal.
import printf
import unicode
import ./comparison { Comparison }
import ./cutting_list { Cut }
import ./cutting_plan { Plan }
import ./cutting_rows { Group, Rows }
import ./lengths { Lengths }
import ./shopping { Item }
import ./shortfall
import ./units { in_centimeters, in_meters }
import ./workshop { Workshop }

// Without `all_rows`, only the colors that are short have their rows shown.
pub fn write(job: Workshop, comparisons: [Comparison], all_rows: Bool) -> Text {
  var sections: List<Text> = [
    lengths_by_color(comparisons),
    short_orders(job.orders.keys(), comparisons),
  ]
  for each in comparisons {
    if each.is_short() or (all_rows and not each.plan.rows.is_empty()) {
      sections.push(cutting_rows(each))
    }
  }

  if job.fabrics.any((_, fabric) => fabric.describes_supply()) {
    sections.push("Bolts, shelf and shrinkage aren't counted here: see --buy.\n")
  }

  sections.join("\n")
}

fn lengths_by_color(comparisons: [Comparison]) -> Text {
  var lines: List<List<Text>> = [["Color", "Old estimate", "Cutting length", "Difference"]]
  for each in comparisons {
    difference = in_meters((each.plan.length - each.old_length).abs())
    lines.push([
      each.plan.color,
      in_meters(each.old_length),
      in_meters(each.plan.length),
      if each.is_short() { "{difference} SHORT" } else { "{difference} spare" },
    ])
  }

  unicode.format_table(lines, [:left, :right, :right, :right])
}

fn cutting_rows(compared: Comparison) -> Text {
  plan = compared.plan
  parts = shortfall.split(plan.rows, compared.old_length)
  var listing = RowListing.new()
  for rows in parts.covered { listing.add(rows, plan.cuts) }
  covered_lines = listing.lines.size
  for rows in parts.beyond { listing.add(rows, plan.cuts) }

  table = listing.table()
  var lines = table.lines().map(line => copy line)
  if compared.is_short() {
    lines.insert(
      covered_lines,
      "--- the old estimate runs out at {in_meters(compared.old_length)} ---",
    )
  }

  "{heading(plan)}\n{lines.join("\n")}\n"
}

fn heading(plan: Plan) -> Text {
  "Cutting rows in {printf.replace_control_chars(plan.color)} ({plan.cloth.description()})"
}

// The cells of a table of rows, with how many rows it has so far and the cloth that they take.
type RowListing { lines: List<List<Text>>, row_count: Int = 0, length: Int = 0 }

fn RowListing.new() -> RowListing {
  RowListing { lines: [["Rows", "Starting at", "Each", "Pieces in each row", "Across x along"]] }
}

fn RowListing.table(self) -> Text { unicode.format_table(@lines, [:right, :right, :right]) }

fn RowListing.add(edit self, rows: Rows, cuts: [Cut]) {
  // A cutter works from these lines, so each group in the rows gets one, and no line is lost.
  claim @lines.size == (old @lines).size + rows.groups.size and (old @lines).is_prefix_of(@lines)
  claim every nth, group in rows.groups {
    @lines[(old @lines).size + nth][3..] == group_cells(group, cuts)
  }

  claim @row_count == old @row_count + rows.count
  claim @length == old @length + rows.count * rows.length

  first = @row_count + 1
  last = @row_count + rows.count
  numbers = if first == last { "{first}" } else { "{first}-{last}" }
  var position: List<Text> = [numbers, in_meters(@length), in_centimeters(rows.length)]
  for group in rows.groups {
    @lines.push(position + group_cells(group, cuts))
    position = ["", "", ""]
  }

  @row_count = last
  @length += rows.count * rows.length
}

fn group_cells(group: Group, cuts: [Cut]) -> List<Text> {
  var cells: List<Text> = ["{group.count} x {cuts[group.cut].label()}"]
  cells.append(placement(group))
  cells
}

// The size of one of a group's pieces as it lies, and how they're turned and stacked.
fn placement(group: Group) -> List<Text> {
  size = units.dimensions(group.first_width(), group.length())
  var notes: List<Text> = match group.facing {
    :sideways => ["sideways"]
    :head_to_tail if group.stack_count() > 1 => [
      "head to tail, every {in_centimeters(group.pitch())}",
    ]
    :head_to_tail | :upright => []
  }

  if group.deepest_stack() > 1 { notes.push("stacked {group.deepest_stack()} deep") }
  if notes.is_empty() { [size] } else { [size, notes.join(", ")] }
}

fn short_orders(orders: [Text], comparisons: [Comparison]) -> Text {
  var by_order = Map.of(orders, order => (copy order, List<List<Text>>()))
  for each in comparisons {
    plan = each.plan
    for loss in each.losses() {
      edit lines = by_order.get(loss.order) else panic("the pieces came from these orders")
      name = if lines.is_empty() { loss.order } else { "" }
      cut = plan.cuts[loss.cut]
      dimensions = units.dimensions(cut.piece.width, cut.piece.length)
      lines.push([name, plan.color, cut.label(), dimensions, "{loss.missing} of {loss.needs}"])
    }
  }

  short_count = by_order.count((_, lines) => not lines.is_empty())
  if short_count == 0 { return "No order would have run short.\n" }

  var table: List<List<Text>> = [["Order", "Color", "Piece", "Cut size", "Missing"]]
  for _, lines in take by_order { table.append(lines) }
  "{short_count} of {orders.size.with_noun("order")} would have run short\n"
    + unicode.format_table(table, [:left, :left, :left, :right, :right])
}

// What --buy prints in place of the report.
pub fn shopping_list(items: [Item]) -> Text {
  var sections: List<Text> = [amounts_to_buy(items)]
  for item in items {
    var bolts_before = 0
    for each in item.used {
      sections.push(rows_on(each, item, bolts_before))
      if each.source is :bolt { bolts_before += each.count }
    }
  }

  sections.join("\n")
}

fn amounts_to_buy(items: [Item]) -> Text {
  var lines: List<List<Text>> = [["Color", "From shelf", "Whole bolts", "Cut length", "To buy"]]
  for item in items {
    totals = item.totals()
    bolts: Text = match item.supply.bolt {
      some(bolt) if totals.bolt_count > 0 => "{totals.bolt_count} x {in_meters(bolt)}"
      else => "none"
    }

    lines.push([
      item.plan.color,
      in_meters(totals.shelf),
      bolts,
      in_meters(totals.cut),
      in_meters(totals.to_buy),
    ])
  }

  unicode.format_table(lines, [:left, :right, :right, :right, :right])
}

fn rows_on(cloth: Lengths, item: Item, bolts_before: Int) -> Text {
  name: Text = match cloth.source {
    :shelf(index) => "Shelf {index + 1}"
    :bolt if cloth.count == 1 => "Bolt {bolts_before + 1}"
    :bolt => "Bolts {bolts_before + 1}-{bolts_before + cloth.count}, each"
    :cut => "Cut length"
  }

  washed = item.supply.washed(cloth.unwashed)
  var listing = RowListing.new()
  for rows in cloth.rows { listing.add(rows, item.plan.cuts) }
  "{heading(item.plan)}\n"
    + "{name}: {in_meters(cloth.unwashed)}, {in_meters(washed)} washed, "
    + "{in_meters(washed - cloth.taken())} left\n"
    + listing.table()
}
