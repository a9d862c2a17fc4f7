// Lays pieces in rows across the fabric. The longest pieces go first, and shorter ones fill what's
// left of their rows. Alike rows are counted and not listed, so a large order takes no more work.
import ./cutting_list { Cut, Piece }
import ./units { Count, Length, Total }

// `count` pieces side by side. `cut` is their position in the cutting list.
pub data Group { cut: Size, piece: Piece, count: Count }

// `count` alike rows, one after another, that each take `length` of cloth and hold all of `groups`.
pub data Rows { count: Count, length: Length, groups: List<Group> }

// The piece at this position in the cutting list doesn't fit across the fabric.
pub data TooWide { cut: Size }

pub fn Group.length(self) -> Length { @piece.length }

pub fn Group.width(self) -> Int { @count * @piece.width }

// How many of the group's pieces fit side by side in `room`.
fn Group.fitting(self, room: Size) -> Size { min(@count, room / @piece.width) }

pub fn lay_out(cuts: [Cut], usable_width: Length) -> List<Rows> {
  var waiting = List<Group>()
  for index, cut in cuts {
    if cut.piece.width > usable_width { fail TooWide { cut: index } }
    waiting.push(Group { cut: index, piece: cut.piece, count: cut.count })
  }

  waiting.sort_by(group => (-group.length(), -group.piece.width))
  var plan = List<Rows>()
  while not waiting.is_empty() { plan.push(take_rows(edit waiting, usable_width)) }
  plan
}

// Fills one row from the front of `waiting`, and takes out the pieces for as many like it as it
// can.
fn take_rows(edit waiting: List<Group>, usable_width: Length) -> Rows {
  per_row = fill_row(waiting, usable_width)
  var count: Count = units.largest
  for index, group in waiting {
    if per_row[index] > 0 { count = min(count, group.count / per_row[index]) }
  }

  var groups = List<Group>(), rest = List<Group>()
  for index, group in waiting {
    if per_row[index] > 0 { groups.push(Group { ..group, count: per_row[index] }) }
    left = group.count - count * per_row[index]
    if left > 0 { rest.push(Group { ..group, count: left }) }
  }

  waiting = rest
  length = groups.map(group => group.length()).max() else panic("any one piece fits in a row")
  Rows { count, length, groups }
}

// Returns how many pieces of each group go in the next row.
fn fill_row(waiting: [Group], usable_width: Length) -> List<Size> {
  var per_row = List<Size>(), room: Size = usable_width
  for group in waiting {
    count = group.fitting(room)
    if count > 0 { room -= Group { ..group, count }.width() }
    per_row.push(count)
  }

  per_row
}

// The cloth that the rows take, or none if that's too long to count.
pub fn total_length(plan: [Rows]) -> Total? {
  var total: Total = 0
  for rows in plan { total = try Total.of(total + rows.count * rows.length) }
  total
}
