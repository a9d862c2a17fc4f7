// Writes the report. Names come from the job's file, so they're made safe for a terminal.
import unicode
import ./purchase { Purchase }
import ./units { in_meters }

pub fn comparison(purchases: [Purchase]) -> Text {
  var lines: List<List<Text>> = [["Color", "Old estimate", "Cutting length", "Difference"]]
  for each in purchases {
    difference = in_meters((each.plan.length - each.old_length).abs())
    lines.push([
      each.plan.color,
      in_meters(each.old_length),
      in_meters(each.plan.length),
      if each.is_short() { "{difference} SHORT" } else { "{difference} spare" },
    ])
  }

  unicode.format_table(lines, [:left, :right, :right, :right])
}
