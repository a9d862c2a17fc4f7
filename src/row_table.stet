// The table of cutting rows, which the report and the shopping list both print. Names come from the
// job's file, so they're made safe for a terminal. In a table's cells, `format_table` does that.
import printf
import unicode
import ./cutting_list { Cut }
import ./cutting_plan { Plan }
import ./cutting_rows { Group, Rows }
import ./units { in_centimeters, in_meters }

pub fn heading(plan: Plan) -> Text {
  "Cutting rows in {printf.replace_control_chars(plan.color)} ({plan.cloth.description()})"
}

pub fn write(layout: [Rows], cuts: [Cut]) -> Text {
  var listing = RowListing.new()
  for rows in layout { listing.add(rows, cuts) }
  listing.table()
}

// One table, with a line of text across it between two runs of rows.
pub fn write_divided(above: [Rows], divider: Str, below: [Rows], cuts: [Cut]) -> Text {
  // Both runs are formatted together, so that their columns line up. As a cell, the divider would
  // widen the first column, so an empty line keeps its place. No other line is empty.
  var listing = RowListing.new()
  for rows in above { listing.add(rows, cuts) }
  listing.lines.push([])
  for rows in below { listing.add(rows, cuts) }
  listing.table().replace("\n\n", "\n{divider}\n")
}

// The cells of a table of rows, with how many rows it has so far and the cloth that they take.
type RowListing { lines: List<List<Text>>, row_count: Int = 0, length: Int = 0 }

fn RowListing.new() -> RowListing {
  RowListing { lines: [["Rows", "Starting at", "Each", "Pieces in each row", "Across x along"]] }
}

fn RowListing.table(self) -> Text { unicode.format_table(@lines, [:right, :right, :right]) }

fn RowListing.add(edit self, rows: Rows, cuts: [Cut]) {
  // A cutter works from these lines, so each group in the rows gets one, and no line is lost.
  claim @lines.size == (old @lines).size + rows.groups.size and (old @lines).is_prefix_of(@lines)
  claim every nth, group in rows.groups {
    @lines[(old @lines).size + nth][3..] == group_cells(group, cuts)
  }

  claim @row_count == old @row_count + rows.count
  claim @length == old @length + rows.count * rows.length

  first = @row_count + 1
  last = @row_count + rows.count
  numbers = if first == last { "{first}" } else { "{first}-{last}" }
  var position: List<Text> = [numbers, in_meters(@length), in_centimeters(rows.length)]
  for group in rows.groups {
    @lines.push(position + group_cells(group, cuts))
    position = ["", "", ""]
  }

  @row_count = last
  @length += rows.count * rows.length
}

fn group_cells(group: Group, cuts: [Cut]) -> List<Text> {
  var cells: List<Text> = ["{group.count} x {cuts[group.cut].label()}"]
  cells.append(placement(group))
  cells
}

// The size of one of a group's pieces as it lies, and how they're turned and stacked.
fn placement(group: Group) -> List<Text> {
  size = units.dimensions(group.first_width(), group.length())
  var notes: List<Text> = match group.facing {
    :sideways => ["sideways"]
    :head_to_tail if group.stack_count() > 1 => [
      "head to tail, every {in_centimeters(group.pitch())}",
    ]
    :head_to_tail | :upright => []
  }

  if group.deepest_stack() > 1 { notes.push("stacked {group.deepest_stack()} deep") }
  if notes.is_empty() { [size] } else { [size, notes.join(", ")] }
}
