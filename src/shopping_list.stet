// Writes what --buy prints: how much of each color to buy, and the rows to cut from each length.
import unicode
import ./lengths { Lengths }
import ./row_table
import ./shopping { Item }
import ./units { in_meters }

pub fn write(items: [Item]) -> Text {
  var sections: List<Text> = [amounts_to_buy(items)]
  for item in items {
    var bolts_before = 0
    for each in item.used {
      sections.push(rows_on(each, item, bolts_before))
      if each.source is :bolt { bolts_before += each.count }
    }
  }

  sections.join("\n")
}

fn amounts_to_buy(items: [Item]) -> Text {
  var lines: List<List<Text>> = [["Color", "From shelf", "Whole bolts", "Cut length", "To buy"]]
  for item in items {
    totals = item.totals()
    bolts: Text = match item.supply.bolt {
      some(bolt) if totals.bolt_count > 0 => "{totals.bolt_count} x {in_meters(bolt)}"
      else => "none"
    }

    lines.push([
      item.plan.color,
      in_meters(totals.shelf),
      bolts,
      in_meters(totals.cut),
      in_meters(totals.to_buy),
    ])
  }

  unicode.format_table(lines, [:left, :right, :right, :right, :right])
}

fn rows_on(cloth: Lengths, item: Item, bolts_before: Int) -> Text {
  name: Text = match cloth.source {
    :shelf(index) => "Shelf {index + 1}"
    :bolt if cloth.count == 1 => "Bolt {bolts_before + 1}"
    :bolt => "Bolts {bolts_before + 1}-{bolts_before + cloth.count}, each"
    :cut => "Cut length"
  }

  washed = item.supply.washed(cloth.unwashed)
  "{row_table.heading(item.plan)}\n"
    + "{name}: {in_meters(cloth.unwashed)}, {in_meters(washed)} washed, "
    + "{in_meters(washed - cloth.taken())} left\n"
    + row_table.write(cloth.rows, item.plan.cuts)
}
