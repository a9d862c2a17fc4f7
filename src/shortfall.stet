// Finds where a length of cloth runs out, if the rows are cut from it in order.
part proofs/shortfall

import ./cutting_list { Cut }
import ./cutting_rows {
  Group, Rows, along, cloth_taken, count_in, holds_its_stacks, is_trimmed, times_placed,
}
import ./units { Count, Length }

// Says how many of `count` rows or pieces, laid end to end, end within the `cloth_left` from the
// start of the first. That's negative if it ran out earlier.
fn whole_within(count: Count, length: Length, cloth_left: Int) -> Size {
  claim result <= count
  claim if result > 0 { result * length <= cloth_left }
  claim if result < count { (result + 1) * length > cloth_left }

  if cloth_left < 0 { 0 } else { min(count, cloth_left / length) }
}

// `covered` are the rows that end within the cloth, and `beyond` are the rest.
pub data Split { covered: List<Rows>, beyond: List<Rows> }

spec data Row { length: Length, groups: List<Group> }

// The rows one by one, however the alike ones are counted together.
spec fn each_row(layout: [Rows]) -> [Row] {
  layout.flat_map(rows => range_list(0, rows.count)
    .map(_ => Row { length: rows.length, groups: rows.groups }))
}

pub fn split(layout: [Rows], bought: Size) -> Split {
  // They're the same rows in the same order, so no piece is lost or doubled.
  claim each_row(result.covered) + each_row(result.beyond) == each_row(layout)
  claim every cut: Int {
    times_placed(result.covered, cut) + times_placed(result.beyond, cut)
      == times_placed(layout, cut)
  }

  claim cloth_taken(result.covered) + cloth_taken(result.beyond) == cloth_taken(layout)
  claim cloth_taken(result.covered) <= bought
  claim result.beyond.is_empty() == (cloth_taken(layout) <= bought)
  claim if result.beyond.first() is some(next) {
    cloth_taken(result.covered) + next.length > bought
  }

  var covered = List<Rows>(), beyond = List<Rows>(), cloth_left: Int = bought
  for index, rows in layout {
    invariant cloth_left == bought - cloth_taken(layout[..index])
    invariant cloth_taken(covered) + cloth_taken(beyond) == cloth_taken(layout[..index])
    invariant cloth_taken(covered) <= bought and beyond.is_empty() == (cloth_left >= 0)
    invariant if beyond.first() is some(next) { cloth_taken(covered) + next.length > bought }
    invariant each_row(covered) + each_row(beyond) == each_row(layout[..index])
    invariant every cut: Int {
      times_placed(covered, cut) + times_placed(beyond, cut) == times_placed(layout[..index], cut)
    }

    whole = whole_within(rows.count, rows.length, cloth_left)
    if whole > 0 { covered.push(Rows { ..rows, count: whole }) }
    if whole < rows.count { beyond.push(Rows { ..rows, count: rows.count - whole }) }
    cloth_left -= rows.count * rows.length
  }

  Split { covered, beyond }
}

// An order would have been `missing` of the pieces that it `needs` from this position in the
// cutting list.
pub data Loss { order: Text, cut: Size, missing: Count, needs: Count }

// How many of a group's first `count` pieces end within `cloth_left` of their row's start. Each
// stack is filled before the next is begun.
spec fn within_row(group: Group, count: Int, cloth_left: Int) -> Int {
  range_list(0, count).count(nth => (nth % group.per_stack + 1) * along(group) <= cloth_left)
}

// The same for all of its pieces, in `count` rows of this length.
spec fn within_rows(group: Group, count: Int, length: Int, cloth_left: Int) -> Int {
  range_list(0, count).sum(nth => within_row(group, group.count, cloth_left - nth * length))
}

spec fn pieces_from(rows: Rows, groups: [Group], cut: Int, cloth_left: Int) -> Int {
  groups.sum(group => {
    if group.cut == cut { within_rows(group, rows.count, rows.length, cloth_left) } else { 0 }
  })
}

// How many pieces from this position in the cutting list end within the cloth.
spec fn pieces_within(layout: [Rows], cut: Int, bought: Int) -> Int {
  claim result >= 0

  rows = layout.last() else return 0
  earlier = layout[..layout.size - 1]
  pieces_within(earlier, cut, bought)
    + pieces_from(rows, rows.groups, cut, bought - cloth_taken(earlier))
}

// The rows hold just what the orders want, and are no longer than their pieces.
pub spec fn is_layout_of(layout: [Rows], cuts: [Cut]) -> Bool {
  (every index, cut in cuts {
    times_placed(layout, index) == cut.shares.sum(share => share.pieces)
  })
    and every rows in layout {
      is_trimmed(rows) and every group in rows.groups { group.cut < cuts.size }
    }
}

// How many pieces are wanted by a cut's first `orders` orders.
spec fn wanted_by(cut: Cut, orders: Int) -> Int {
  cut.shares[..orders.clamp(0, cut.shares.size)].sum(share => share.pieces)
}

// This is what a cut's `nth` order lacks, if `pieces` are handed out in turn.
spec fn is_loss_of(loss: Loss, cut: Cut, nth: Int, pieces: Int) -> Bool {
  0 <= nth < cut.shares.size
    and loss.order == cut.shares[nth].order
    and loss.needs == cut.shares[nth].pieces
    and loss.missing == min(loss.needs, wanted_by(cut, nth + 1) - pieces)
}

spec fn missing_from(found: [Loss], cut: Int) -> Int {
  found.sum(loss => if loss.cut == cut { loss.missing } else { 0 })
}

// Every order that would have lost a piece is named.
spec fn names_every_loss(found: [Loss], cuts: [Cut], layout: [Rows], bought: Int) -> Bool {
  every index, cut in cuts {
    every nth in 0..cut.shares.size {
      if wanted_by(cut, nth + 1) > pieces_within(layout, index, bought) {
        any loss in found {
          loss.cut == index and is_loss_of(loss, cut, nth, pieces_within(layout, index, bought))
        }
      }
    }
  }
}

spec fn names_no_other(found: [Loss], cuts: [Cut], layout: [Rows], bought: Int) -> Bool {
  every loss in found {
    loss.cut < cuts.size and any nth in 0..cuts[loss.cut].shares.size {
      is_loss_of(loss, cuts[loss.cut], nth, pieces_within(layout, loss.cut, bought))
    }
  }
}

spec fn counts_each_piece_once(found: [Loss], cuts: [Cut], layout: [Rows], bought: Int) -> Bool {
  every index, cut in cuts {
    missing_from(found, index)
      == max(0, cut.shares.sum(share => share.pieces) - pieces_within(layout, index, bought))
  }
}

pub spec fn are_the_losses(found: [Loss], cuts: [Cut], layout: [Rows], bought: Int) -> Bool {
  names_every_loss(found, cuts, layout, bought)
    and names_no_other(found, cuts, layout, bought)
    and counts_each_piece_once(found, cuts, layout, bought)
}

// Earlier orders get their pieces first, so the last ones bear the loss.
pub fn losses(cuts: [Cut], layout: [Rows], bought: Size) -> List<Loss> {
  proved require every rows in layout { holds_its_stacks(rows) }
  claim are_the_losses(result, cuts, layout, bought)

  // Nobody is told that their skirts are safe when the cloth is short, or alarmed when it isn't.
  claim if is_layout_of(layout, cuts) { result.is_empty() == (cloth_taken(layout) <= bought) }

  var found = List<Loss>()
  for index, pieces in pieces_cut(cuts.size, layout, bought) {
    // The cuts so far have all their missing pieces listed, and the rest have none yet.
    invariant every at in 0..cuts.size {
      missing_from(found, at)
        == if at < index {
          max(0, cuts[at].shares.sum(share => share.pieces) - pieces_within(layout, at, bought))
        } else {
          0
        }
    }

    var left: Int = pieces
    for nth, share in cuts[index].shares {
      invariant left == max(0, pieces - wanted_by(cuts[index], nth))
      invariant missing_from(found, index) == max(0, wanted_by(cuts[index], nth) - pieces)

      given = min(left, share.pieces)
      left -= given
      if given < share.pieces {
        missing = share.pieces - given
        found.push(Loss { order: share.order, cut: index, missing, needs: share.pieces })
      }
    }
  }

  proof if is_layout_of(layout, cuts) { short_cloth_loses_a_piece(cuts, layout, bought) }
  found
}

// How many whole pieces the cloth gives, for each position in the cutting list. In the row where it
// runs out, the shorter pieces may still fit, and so may the first few of a stack.
fn pieces_cut(cut_count: Size, layout: [Rows], bought: Size) -> List<Int> {
  proved require every rows in layout { holds_its_stacks(rows) }
  claim result.size == cut_count
  claim every cut, pieces in result { pieces == pieces_within(layout, cut, bought) }

  var pieces = List.filled(cut_count, 0), cloth_left: Int = bought
  for index, rows in layout {
    invariant cloth_left == bought - cloth_taken(layout[..index])

    for at, group in rows.groups {
      invariant every cut in 0..cut_count {
        pieces[cut]
          == pieces_within(layout[..index], cut, bought)
            + pieces_from(rows, rows.groups[..at], cut, cloth_left)
      }

      pieces[group.cut] += pieces_reached(rows, group, cloth_left)
    }

    cloth_left -= rows.count * rows.length
  }

  pieces
}

// How many of a group's pieces, in all of these rows, end within `cloth_left`.
fn pieces_reached(rows: Rows, group: Group, cloth_left: Int) -> Int {
  proved require group.per_stack * along(group) <= rows.length
  claim result == within_rows(group, rows.count, rows.length, cloth_left)

  whole = whole_within(rows.count, rows.length, cloth_left)
  proof counts_rows(group, rows.count, whole, rows.length, cloth_left)
  if whole == rows.count { return whole * group.count }

  // In the next row, the cloth reaches this many pieces up each stack.
  deep = whole_within(group.per_stack, group.length(), cloth_left - whole * rows.length)
  proof counts_stacks(group, group.count, deep, cloth_left - whole * rows.length)
  full_stacks = group.count / group.per_stack
  whole * group.count + full_stacks * deep + min(group.count % group.per_stack, deep)
}
