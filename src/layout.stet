// Lays pieces in rows across the fabric. The longest pieces go first, and shorter ones fill what's
// left of their rows. Alike rows are counted and not listed, so a large order takes no more work.
import ./cutting_list { Cut, Piece }
import ./units { Count, Length, Total, in_centimeters }

pub data Cloth { usable_width: Length, is_one_way: Bool }

pub fn Cloth.description(self) -> Text {
  "{in_centimeters(@usable_width)} usable, {if @is_one_way { "one way" } else { "any way" }}"
}

// Head to tail, the first piece is upright, the second is given a half turn, and so on.
pub type Facing = upright | head_to_tail | sideways

// `count` pieces side by side. `cut` is their position in the cutting list.
pub data Group { cut: Size, piece: Piece, facing: Facing, count: Count }

// `count` alike rows, one after another, that each take `length` of cloth and hold all of `groups`.
pub data Rows { count: Count, length: Length, groups: List<Group> }

// The piece at this position in the cutting list doesn't fit across the fabric in any way that it
// may face.
pub data TooWide { cut: Size }

// What each piece takes along the fabric.
pub fn Group.length(self) -> Length {
  if @facing is :sideways { @piece.width } else { @piece.length }
}

// What the first piece takes across the fabric.
fn Group.first_width(self) -> Length {
  if @facing is :sideways { @piece.length } else { @piece.width }
}

// What each later piece adds to that.
pub fn Group.pitch(self) -> Length {
  if @facing is :head_to_tail and @piece.shape is :segment(pitch) { pitch } else { @first_width() }
}

fn Group.width(self) -> Int { @first_width() + (@count - 1) * @pitch() }

// How many of the group's pieces fit side by side in `room`.
fn Group.fitting(self, room: Size) -> Size {
  if @first_width() > room { return 0 }
  min(@count, 1 + (room - @first_width()) / @pitch())
}

// A turned strip would catch the light differently from the rest of its ruffle.
fn may_turn(piece: Piece, cloth: Cloth) -> Bool {
  not cloth.is_one_way and piece.shape is :segment(_)
}

// Faces a cut's pieces whichever way would take the least cloth in rows of their own. On a tie,
// they aren't turned. Returns none if they don't fit at all.
fn face(index: Size, cut: Cut, cloth: Cloth) -> Group? {
  upright = Group { cut: index, piece: cut.piece, facing: :upright, count: cut.count }
  var choices: List<Group> = [upright]
  if may_turn(cut.piece, cloth) {
    choices.push(Group { ..upright, facing: :head_to_tail })
    choices.push(Group { ..upright, facing: :sideways })
  }

  choices.retain(group => group.first_width() <= cloth.usable_width)
  choices.min_by(group => group.count.ceil_div(group.fitting(cloth.usable_width)) * group.length())
}

pub fn lay_out(cuts: [Cut], cloth: Cloth) -> List<Rows> {
  var waiting = List<Group>()
  for index, cut in cuts {
    waiting.push(face(index, cut, cloth) else fail TooWide { cut: index })
  }

  waiting.sort_by(group => (-group.length(), -group.first_width()))
  var plan = List<Rows>()
  while not waiting.is_empty() { plan.push(take_rows(edit waiting, cloth.usable_width)) }
  plan
}

// Fills one row from the front of `waiting`, and takes out the pieces for as many like it as it
// can.
fn take_rows(edit waiting: List<Group>, usable_width: Length) -> Rows {
  per_row = fill_row(waiting, usable_width)
  var count: Count = units.largest
  for index, group in waiting {
    if per_row[index] > 0 { count = min(count, group.count / per_row[index]) }
  }

  var groups = List<Group>(), rest = List<Group>()
  for index, group in waiting {
    if per_row[index] > 0 { groups.push(Group { ..group, count: per_row[index] }) }
    left = group.count - count * per_row[index]
    if left > 0 { rest.push(Group { ..group, count: left }) }
  }

  waiting = rest
  length = groups.map(group => group.length()).max() else panic("any one piece fits in a row")
  Rows { count, length, groups }
}

// Returns how many pieces of each group go in the next row.
fn fill_row(waiting: [Group], usable_width: Length) -> List<Size> {
  var per_row = List<Size>(), room: Size = usable_width
  for group in waiting {
    count = group.fitting(room)
    if count > 0 { room -= Group { ..group, count }.width() }
    per_row.push(count)
  }

  per_row
}

// The cloth that the rows take, or none if that's too long to count.
pub fn total_length(plan: [Rows]) -> Total? {
  var total: Total = 0
  for rows in plan { total = try Total.of(total + rows.count * rows.length) }
  total
}
