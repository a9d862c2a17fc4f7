// Writes the report: each color beside its old estimate, who would have run short, and in which
// row.
import unicode
import ./comparison { Comparison }
import ./row_table
import ./shortfall
import ./units { in_meters }
import ./workshop { Workshop }

// Without `all_rows`, only the colors that are short have their rows shown.
pub fn write(job: Workshop, comparisons: [Comparison], all_rows: Bool) -> Text {
  var sections: List<Text> = [
    lengths_by_color(comparisons),
    short_orders(job.orders.keys(), comparisons),
  ]
  for each in comparisons {
    if each.is_short() or (all_rows and not each.plan.rows.is_empty()) {
      sections.push(cutting_rows(each))
    }
  }

  if job.fabrics.any((_, fabric) => fabric.describes_supply()) {
    sections.push("Bolts, shelf and shrinkage aren't counted here: see --buy.\n")
  }

  sections.join("\n")
}

fn lengths_by_color(comparisons: [Comparison]) -> Text {
  var lines: List<List<Text>> = [["Color", "Old estimate", "Cutting length", "Difference"]]
  for each in comparisons {
    difference = in_meters((each.plan.length - each.old_length).abs())
    lines.push([
      each.plan.color,
      in_meters(each.old_length),
      in_meters(each.plan.length),
      if each.is_short() { "{difference} SHORT" } else { "{difference} spare" },
    ])
  }

  unicode.format_table(lines, [:left, :right, :right, :right])
}

fn short_orders(orders: [Text], comparisons: [Comparison]) -> Text {
  var by_order = Map.of(orders, order => (copy order, List<List<Text>>()))
  for each in comparisons {
    plan = each.plan
    for loss in each.losses() {
      edit lines = by_order.get(loss.order) else panic("the pieces came from these orders")
      name = if lines.is_empty() { loss.order } else { "" }
      cut = plan.cuts[loss.cut]
      dimensions = units.dimensions(cut.piece.width, cut.piece.length)
      lines.push([name, plan.color, cut.label(), dimensions, "{loss.missing} of {loss.needs}"])
    }
  }

  short_count = by_order.count((_, lines) => not lines.is_empty())
  if short_count == 0 { return "No order would have run short.\n" }

  var table: List<List<Text>> = [["Order", "Color", "Piece", "Cut size", "Missing"]]
  for _, lines in take by_order { table.append(lines) }
  "{short_count} of {orders.size.with_noun("order")} would have run short\n"
    + unicode.format_table(table, [:left, :left, :left, :right, :right])
}

fn cutting_rows(compared: Comparison) -> Text {
  plan = compared.plan
  heading = row_table.heading(plan)
  if not compared.is_short() { return "{heading}\n{row_table.write(plan.rows, plan.cuts)}" }

  parts = shortfall.split(plan.rows, compared.old_length)
  mark = "--- the old estimate runs out at {in_meters(compared.old_length)} ---"
  "{heading}\n{row_table.write_divided(parts.covered, mark, parts.beyond, plan.cuts)}"
}
