// Finds where a length of cloth runs out, if the rows are cut from it in order.
import ./cutting_list { Cut }
import ./layout { Group, Rows, cloth_taken, times_placed }
import ./units { Count, Length }

// Says how many of these rows have `needed` of cloth from their own start, when there's
// `cloth_left` from the start of the first. That's negative if it ran out earlier.
fn rows_reached(rows: Rows, needed: Length, cloth_left: Int) -> Size {
  claim result <= rows.count
  claim if result > 0 { (result - 1) * rows.length + needed <= cloth_left }
  claim if result < rows.count { result * rows.length + needed > cloth_left }

  if cloth_left < needed { return 0 }
  min(rows.count, 1 + (cloth_left - needed) / rows.length)
}

// `covered` are the rows that end within the cloth, and `beyond` are the rest.
pub data Split { covered: List<Rows>, beyond: List<Rows> }

spec data Row { length: Length, groups: List<Group> }

// The rows one by one, however the alike ones are counted together.
spec fn each_row(plan: [Rows]) -> [Row] {
  plan.flat_map(rows => range_list(0, rows.count)
    .map(_ => Row { length: rows.length, groups: rows.groups }))
}

pub fn split(plan: [Rows], bought: Size) -> Split {
  // They're the same rows in the same order, so no piece is lost or doubled.
  claim each_row(result.covered) + each_row(result.beyond) == each_row(plan)
  claim every cut: Int {
    times_placed(result.covered, cut) + times_placed(result.beyond, cut) == times_placed(plan, cut)
  }

  claim cloth_taken(result.covered) + cloth_taken(result.beyond) == cloth_taken(plan)
  claim cloth_taken(result.covered) <= bought
  claim result.beyond.is_empty() == (cloth_taken(plan) <= bought)
  claim if result.beyond.first() is some(next) {
    cloth_taken(result.covered) + next.length > bought
  }

  var covered = List<Rows>(), beyond = List<Rows>(), cloth_left: Int = bought
  for index, rows in plan {
    invariant cloth_left == bought - cloth_taken(plan[..index])
    invariant cloth_taken(covered) + cloth_taken(beyond) == cloth_taken(plan[..index])
    invariant cloth_taken(covered) <= bought and beyond.is_empty() == (cloth_left >= 0)
    invariant if beyond.first() is some(next) { cloth_taken(covered) + next.length > bought }
    invariant each_row(covered) + each_row(beyond) == each_row(plan[..index])
    invariant every cut: Int {
      times_placed(covered, cut) + times_placed(beyond, cut) == times_placed(plan[..index], cut)
    }

    whole = rows_reached(rows, rows.length, cloth_left)
    if whole > 0 { covered.push(Rows { ..rows, count: whole }) }
    if whole < rows.count { beyond.push(Rows { ..rows, count: rows.count - whole }) }
    cloth_left -= rows.count * rows.length
  }

  Split { covered, beyond }
}

// An order would have been `missing` of the pieces that it `needs` from this position in the
// cutting list.
pub data Loss { order: Text, cut: Size, missing: Count, needs: Count }

// Earlier orders get their pieces first, so the last ones bear the loss.
pub fn losses(cuts: [Cut], plan: [Rows], bought: Size) -> List<Loss> {
  var found = List<Loss>()
  for index, pieces in pieces_cut(cuts.size, plan, bought) {
    var left: Int = pieces
    for share in cuts[index].shares {
      given = min(left, share.pieces)
      left -= given
      if given < share.pieces {
        missing = share.pieces - given
        found.push(Loss { order: share.order, cut: index, missing, needs: share.pieces })
      }
    }
  }

  found
}

// How many whole pieces the cloth gives, for each position in the cutting list. In the row where it
// runs out, the shorter pieces may still fit.
fn pieces_cut(cut_count: Size, plan: [Rows], bought: Size) -> List<Int> {
  var pieces = List.filled(cut_count, 0), cloth_left: Int = bought
  for rows in plan {
    for group in rows.groups {
      pieces[group.cut] += group.count * rows_reached(rows, group.length(), cloth_left)
    }

    cloth_left -= rows.count * rows.length
  }

  pieces
}
