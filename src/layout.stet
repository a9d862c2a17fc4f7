// Chooses how each of a color's pieces faces on the cloth, and so which rows they're cut in.
import ./cutting_list { Cut, Piece }
import ./cutting_rows {
  Facing, Group, Rows, cloth_taken, count_in, fill_rows, is_snug, times_placed, total_length,
}
import ./units { Length, in_centimeters }

pub data Cloth { usable_width: Length, is_one_way: Bool }

pub fn Cloth.description(self) -> Text {
  "{in_centimeters(@usable_width)} usable, {if @is_one_way { "one way" } else { "any way" }}"
}

// The piece at this position in the cutting list doesn't fit across the fabric in any way that it
// may face.
pub data TooWide { cut: Size }

spec fn can_fit(piece: Piece, cloth: Cloth) -> Bool {
  piece.width <= cloth.usable_width
    or (not cloth.is_one_way and piece.shape is not :strip and piece.length <= cloth.usable_width)
}

spec fn may_face(piece: Piece, facing: Facing, cloth: Cloth) -> Bool {
  if facing is :upright { return true }
  not cloth.is_one_way and match piece.shape {
    :segment(_) => true
    :whole_strip => facing is :sideways and piece.width > cloth.usable_width
    :strip => false
  }
}

// The group holds the very piece that the cutting list asks for, and faces a way that it may.
pub spec fn is_faithful(group: Group, cuts: [Cut], cloth: Cloth) -> Bool {
  group.cut < cuts.size
    and group.piece == cuts[group.cut].piece
    and may_face(group.piece, group.facing, cloth)
}

spec fn has_pieces_for(groups: [Group], cuts: [Cut]) -> Bool {
  every index, cut in cuts { count_in(groups, index) == cut.count }
}

// Every piece is upright, apart from those that are too wide for that.
spec fn are_kept_upright(groups: [Group], cuts: [Cut], usable_width: Int) -> Bool {
  groups.size == cuts.size and every index, cut in cuts {
    groups[index] == Group {
      cut: index,
      piece: cut.piece,
      count: cut.count,
      facing: if cut.piece.width <= usable_width { :upright } else { :sideways },
    }
  }
}

pub fn lay_out(cuts: [Cut], cloth: Cloth) -> List<Rows> {
  claim succeeds == every cut in cuts { can_fit(cut.piece, cloth) }
  claim if succeeds {
    every index, cut in cuts { times_placed(result, index) == cut.count }
  }

  claim if succeeds {
    every rows in result { is_snug(rows, cloth.usable_width) }
  }

  claim if succeeds {
    every rows in result {
      every group in rows.groups { is_faithful(group, cuts, cloth) }
    }
  }

  // One-way fabric gets the upright rows, and other fabric never gets longer ones.
  claim if succeeds {
    upright = fill_rows(face_all(cuts, cloth, :only_to_fit), cloth.usable_width)
    cloth_taken(result) <= cloth_taken(upright) and if cloth.is_one_way { result == upright }
  }

  upright = face_all(cuts, cloth, :only_to_fit)
  turned = face_all(cuts, cloth, :to_save_cloth)
  upright_rows = fill_rows(upright, cloth.usable_width)
  if turned == upright { return upright_rows }

  // Turning may save cloth in a segment's own rows, but lose more by crowding out other pieces.
  turned_rows = fill_rows(turned, cloth.usable_width)
  if total_length(upright_rows) < total_length(turned_rows) { upright_rows } else { turned_rows }
}

// When to turn a piece that may be turned.
type Turning = only_to_fit | to_save_cloth

fn face_all(cuts: [Cut], cloth: Cloth, turning: Turning) -> List<Group> {
  claim succeeds == every cut in cuts { can_fit(cut.piece, cloth) }
  claim if succeeds {
    has_pieces_for(result, cuts) and every group in result { is_faithful(group, cuts, cloth) }
  }

  claim if succeeds and (cloth.is_one_way or turning is :only_to_fit) {
    are_kept_upright(result, cuts, cloth.usable_width)
  }

  var groups = List<Group>()
  for index, cut in cuts {
    // The cuts so far have all their pieces, and the rest have none yet.
    invariant every at in 0..cuts.size {
      count_in(groups, at) == if at < index { cuts[at].count } else { 0 }
    }

    groups.push(face(index, cut, cloth, turning) else fail TooWide { cut: index })
  }

  groups
}

// Returns none if the cut's pieces don't fit at all. To save cloth, they face whichever way would
// take the least in rows of their own, and on a tie they aren't turned.
fn face(index: Size, cut: Cut, cloth: Cloth, turning: Turning) -> Group? {
  claim (result is not none) == can_fit(cut.piece, cloth)

  upright = Group { cut: index, piece: cut.piece, facing: :upright, count: cut.count }
  if turning is :only_to_fit and cut.piece.width <= cloth.usable_width { return upright }

  var choices: List<Group> = [upright]
  for facing in turns(cut.piece, cloth) { choices.push(Group { ..upright, facing }) }
  choices.retain(group => group.first_width() <= cloth.usable_width)
  choices.min_by(group => group.count.ceil_div(group.fitting(cloth.usable_width)) * group.length())
}

// The ways that a piece may face, besides upright.
fn turns(piece: Piece, cloth: Cloth) -> List<Facing> {
  if cloth.is_one_way { return [] }
  match piece.shape {
    :segment(_) => [:head_to_tail, :sideways]
    :whole_strip => if piece.width > cloth.usable_width { [:sideways] } else { [] }
    :strip => []  // It would catch the light differently from the rest of its ruffle.
  }
}
