// Fills rows across the fabric, with pieces that have been faced. The longest pieces go first, and
// shorter ones fill what's left of their rows. Alike rows are counted and not listed, so a large
// order takes no more work.
import ./cutting_list { Piece }
import ./units { Count, Length }

// Head to tail, the first stack is upright, the second is given a half turn, and so on.
pub type Facing = upright | head_to_tail | sideways

// `count` pieces, in stacks that lie side by side. A stack is `per_stack` pieces end to end from
// the row's start, and only the last may have fewer. `cut` is their position in the cutting list.
pub data Group { cut: Size, piece: Piece, facing: Facing, count: Count, per_stack: Count = 1 }

// `count` alike rows, one after another, that each take `length` of cloth and hold all of `groups`.
// A list of these, in the order that they're cut, is called a layout.
pub data Rows { count: Count, length: Length, groups: List<Group> }

// What each piece takes along the fabric.
pub fn Group.length(self) -> Length {
  if @facing is :sideways { @piece.width } else { @piece.length }
}

// What the first stack takes across the fabric.
pub fn Group.first_width(self) -> Length {
  if @facing is :sideways { @piece.length } else { @piece.width }
}

// What each later stack adds to that.
pub fn Group.pitch(self) -> Length {
  if @facing is :head_to_tail and @piece.shape is :segment(pitch) { pitch } else { @first_width() }
}

pub fn Group.stack_count(self) -> Count { @count.ceil_div(@per_stack) }

pub fn Group.deepest_stack(self) -> Count { min(@count, @per_stack) }

fn Group.width(self) -> Int { @first_width() + (@stack_count() - 1) * @pitch() }

// The group as it lies in a row that begins with `first`, whose pieces are at least as long.
fn Group.in_row_of(self, first: Group) -> Group {
  claim result.per_stack == 1 or result.per_stack * along(result) <= along(first)

  is_stacked = first.piece.shape is :whole_strip and first.facing is :sideways
  Group { ..self, per_stack: if is_stacked { first.length() / @length() } else { 1 } }
}

// How many of the group's pieces fit in `room` across the fabric.
pub fn Group.fitting(self, room: Size) -> Count {
  require @first_width() <= room

  min(@count, @per_stack * (1 + (room - @first_width()) / @pitch()))
}

// These restate the measurements for the claims, apart from the code that fills the rows.
spec fn across(group: Group) -> Int {
  piece = group.piece
  stacks = (group.count + group.per_stack - 1) / group.per_stack
  if group.facing is :sideways { return stacks * piece.length }
  if group.facing is :head_to_tail and piece.shape is :segment(pitch) {
    return (stacks - 1) * pitch + piece.width
  }

  stacks * piece.width
}

pub spec fn along(group: Group) -> Int {
  if group.facing is :sideways { group.piece.width } else { group.piece.length }
}

pub spec fn count_in(groups: [Group], cut: Int) -> Int {
  groups.sum(group => if group.cut == cut { group.count } else { 0 })
}

pub spec fn times_placed(layout: [Rows], cut: Int) -> Int {
  layout.sum(rows => rows.count * count_in(rows.groups, cut))
}

pub spec fn cloth_taken(layout: [Rows]) -> Int { layout.sum(rows => rows.count * rows.length) }

// No piece runs past the end of its row, even at the top of a stack.
pub spec fn holds_its_stacks(rows: Rows) -> Bool {
  every group in rows.groups { group.per_stack * along(group) <= rows.length }
}

// The rows are just as long as their longest piece.
pub spec fn is_trimmed(rows: Rows) -> Bool {
  holds_its_stacks(rows) and any group in rows.groups { along(group) == rows.length }
}

pub spec fn is_snug(rows: Rows, usable_width: Int) -> Bool {
  rows.groups.sum(group => across(group)) <= usable_width and is_trimmed(rows)
}

spec fn is_alike(part: Group, whole: Group) -> Bool {
  whole.cut == part.cut and whole.piece == part.piece and whole.facing == part.facing
}

spec fn is_part_of(part: Group, groups: [Group]) -> Bool {
  any whole in groups { is_alike(part, whole) }
}

// A group in a row, and the position in the waiting list that its pieces are from.
data Draw { group: Group, source: Size }

spec fn count_drawn(draws: [Draw], cut: Int) -> Int {
  draws.sum(draw => if draw.group.cut == cut { draw.group.count } else { 0 })
}

// Each draw is from a later position in `waiting` than the last, which has enough for `row_count`
// rows.
spec fn are_drawn_from(draws: [Draw], row_count: Int, waiting: [Group]) -> Bool {
  every nth, draw in draws {
    draw.source < waiting.size
      and (every earlier in 0..nth { draws[earlier].source < draw.source })
      and is_alike(draw.group, waiting[draw.source])
      and row_count * draw.group.count <= waiting[draw.source].count
  }
}

pub fn fill_rows(groups: [Group], usable_width: Length) -> List<Rows> {
  require every group in groups { group.first_width() <= usable_width }
  claim every cut: Int { times_placed(result, cut) == count_in(groups, cut) }
  claim every rows in result { is_snug(rows, usable_width) }
  claim every rows in result {
    every group in rows.groups { is_part_of(group, groups) }
  }

  var waiting = groups.sorted_by(group => (-group.length(), -group.first_width()))
  var layout = List<Rows>()
  while not waiting.is_empty() {
    invariant every cut: Int {
      times_placed(layout, cut) + count_in(waiting, cut) == count_in(groups, cut)
    }

    invariant every group in waiting {
      is_part_of(group, groups) and group.first_width() <= usable_width
    }

    layout.push(take_rows(edit waiting, usable_width))
  }

  layout
}

// Fills one row from the front of `waiting`, and takes out the pieces for as many like it as it
// can.
fn take_rows(edit waiting: List<Group>, usable_width: Length) -> Rows {
  proved require every group in waiting { group.first_width() <= usable_width }
  claim is_snug(result, usable_width)
  claim every group in result.groups { is_part_of(group, old waiting) }
  claim every group in waiting { is_part_of(group, old waiting) }
  claim every cut: Int {
    result.count * count_in(result.groups, cut) + count_in(waiting, cut)
      == count_in(old waiting, cut)
  }

  draws = fill_row(waiting, usable_width)
  count = alike_row_count(draws, waiting)
  take_out(edit waiting, draws, count)

  groups = draws.map(draw => draw.group)
  length = groups.map(group => group.length()).max() else panic("any one piece fits in a row")
  Rows { count, length, groups }
}

// Chooses the next row's pieces: as many of each waiting group, in turn, as still fit across it.
fn fill_row(waiting: [Group], usable_width: Length) -> List<Draw> {
  proved require every group in waiting { group.first_width() <= usable_width }
  claim are_drawn_from(result, 1, waiting)
  claim result.sum(draw => across(draw.group)) <= usable_width

  // No stack is longer than the row's first piece.
  claim every draw in result {
    draw.group.per_stack == 1 or draw.group.per_stack * along(draw.group) <= along(result[0].group)
  }

  var draws = List<Draw>(), room: Size = usable_width
  for source, whole in waiting {
    invariant room == usable_width - draws.sum(draw => across(draw.group))
    invariant are_drawn_from(draws, 1, waiting) and every draw in draws { draw.source < source }
    invariant if source > 0 {
      not draws.is_empty() and along(draws[0].group) == along(waiting[0])
    }

    if whole.first_width() > room { continue }
    stacked = whole.in_row_of(waiting[0])
    group = Group { ..stacked, count: stacked.fitting(room) }
    room -= group.width()
    draws.push(Draw { group, source })
  }

  draws
}

// How many rows like this one the waiting pieces are enough for.
fn alike_row_count(draws: [Draw], waiting: [Group]) -> Count {
  proved require are_drawn_from(draws, 1, waiting)
  claim are_drawn_from(draws, result, waiting)

  var count: Count = units.largest
  for draw in draws {
    count = min(count, waiting[draw.source].count / draw.group.count)
  }

  count
}

// Takes the pieces for `row_count` rows out of `waiting`. With many sizes, a row draws on very few
// of the groups, so the list is changed in place.
fn take_out(edit waiting: List<Group>, draws: [Draw], row_count: Count) {
  proved require are_drawn_from(draws, row_count, waiting)
  claim every group in waiting { is_part_of(group, old waiting) }
  claim every cut: Int {
    row_count * count_drawn(draws, cut) + count_in(waiting, cut) == count_in(old waiting, cut)
  }

  // Removing a group moves the later ones up, so going forwards would spoil the later sources.
  for nth, draw in reverse draws {
    invariant every at in 0..nth {
      draws[at].source < waiting.size
        and waiting[draws[at].source] == (old waiting)[draws[at].source]
    }

    invariant every cut: Int {
      row_count * count_drawn(draws[nth..], cut) + count_in(waiting, cut)
        == count_in(old waiting, cut)
    }

    left = waiting[draw.source].count - row_count * draw.group.count
    if left > 0 { waiting[draw.source].count = left } else { _ = waiting.remove(draw.source) }
  }
}

// The cloth that the rows take. It's exact, even where that's too long for a Total.
pub fn total_length(layout: [Rows]) -> i128 {
  claim result == cloth_taken(layout)

  layout.sum(rows => i128(rows.count * rows.length))
}
