// Finds where a length of cloth runs out, if the rows are cut from it in order.
import ./layout { Rows }
import ./units { Length }

// Says how many of these rows have `needed` of cloth from their own start, when there's
// `cloth_left` from the start of the first. That's negative if it ran out earlier.
fn rows_reached(rows: Rows, needed: Length, cloth_left: Int) -> Size {
  if cloth_left < needed { return 0 }
  min(rows.count, 1 + (cloth_left - needed) / rows.length)
}

// `covered` are the rows that end within the cloth, and `beyond` are the rest.
pub data Split { covered: List<Rows>, beyond: List<Rows> }

pub fn split(plan: [Rows], bought: Size) -> Split {
  var covered = List<Rows>(), beyond = List<Rows>(), cloth_left: Int = bought
  for rows in plan {
    whole = rows_reached(rows, rows.length, cloth_left)
    if whole > 0 { covered.push(Rows { ..rows, count: whole }) }
    if whole < rows.count { beyond.push(Rows { ..rows, count: rows.count - whole }) }
    cloth_left -= rows.count * rows.length
  }

  Split { covered, beyond }
}
