// Chooses how each of a color's pieces faces on the cloth, and so which rows they're cut in.
import ./cutting_list { Cut, Piece }
import ./cutting_rows {
  Facing, Group, Rows, cloth_taken, count_in, exact_length, fill_rows, is_snug, times_placed,
}
import ./units { Length, in_centimeters }

pub data Cloth { usable_width: Length, is_one_way: Bool }

pub fn Cloth.description(self) -> Text {
  "{in_centimeters(@usable_width)} usable, {if @is_one_way { "one way" } else { "any way" }}"
}

// The piece at this position in the cutting list doesn't fit across the fabric in any way that it
// may face.
pub data TooWide { cut: Size }

spec fn can_fit(piece: Piece, cloth: Cloth) -> Bool {
  piece.width <= cloth.usable_width
    or (not cloth.is_one_way and piece.shape is not :strip and piece.length <= cloth.usable_width)
}

spec fn may_face(piece: Piece, facing: Facing, cloth: Cloth) -> Bool {
  if facing is :upright { return true }
  not cloth.is_one_way and match piece.shape {
    :segment(_) => true
    :whole_strip => facing is :sideways and piece.width > cloth.usable_width
    :strip => false
  }
}

// The group holds the very piece that the cutting list asks for, and faces a way that it may.
pub spec fn is_faithful(group: Group, cuts: [Cut], cloth: Cloth) -> Bool {
  group.cut < cuts.size
    and group.piece == cuts[group.cut].piece
    and may_face(group.piece, group.facing, cloth)
}

// The ways that a piece may face, besides upright.
fn turns(piece: Piece, cloth: Cloth) -> List<Facing> {
  if cloth.is_one_way { return [] }
  match piece.shape {
    :segment(_) => [:head_to_tail, :sideways]
    :whole_strip => if piece.width > cloth.usable_width { [:sideways] } else { [] }
    :strip => []  // It would catch the light differently from the rest of its ruffle.
  }
}

// Faces a cut's pieces whichever way would take the least cloth in rows of their own. On a tie,
// they aren't turned. Returns none if they don't fit at all.
fn face(index: Size, cut: Cut, cloth: Cloth) -> Group? {
  claim (result is not none) == can_fit(cut.piece, cloth)

  upright = Group { cut: index, piece: cut.piece, facing: :upright, count: cut.count }
  var choices: List<Group> = [upright]
  for facing in turns(cut.piece, cloth) { choices.push(Group { ..upright, facing }) }
  choices.retain(group => group.first_width() <= cloth.usable_width)
  choices.min_by(group => group.count.ceil_div(group.fitting(cloth.usable_width)) * group.length())
}

pub fn lay_out(cuts: [Cut], cloth: Cloth) -> List<Rows> {
  claim succeeds == every cut in cuts { can_fit(cut.piece, cloth) }
  claim if succeeds {
    every index, cut in cuts { times_placed(result, index) == cut.count }
  }

  claim if succeeds {
    every rows in result { is_snug(rows, cloth.usable_width) }
  }

  claim if succeeds {
    every rows in result {
      every group in rows.groups { is_faithful(group, cuts, cloth) }
    }
  }

  // One-way fabric gets the upright rows, and other fabric never gets longer ones.
  claim if succeeds {
    upright = fill_rows(face_upright(cuts, cloth.usable_width), cloth.usable_width)
    cloth_taken(result) <= cloth_taken(upright) and if cloth.is_one_way { result == upright }
  }

  turned = face_thriftily(cuts, cloth)
  upright = face_upright(cuts, cloth.usable_width)
  upright_plan = fill_rows(upright, cloth.usable_width)
  if turned == upright { return upright_plan }

  // Turning may save cloth in a segment's own rows, but lose more by crowding out other pieces.
  turned_plan = fill_rows(turned, cloth.usable_width)
  if exact_length(upright_plan) < exact_length(turned_plan) { upright_plan } else { turned_plan }
}

spec fn has_pieces_for(groups: [Group], cuts: [Cut]) -> Bool {
  every index, cut in cuts { count_in(groups, index) == cut.count }
}

// Faces each cut by what it would take in rows of its own.
fn face_thriftily(cuts: [Cut], cloth: Cloth) -> List<Group> {
  claim succeeds == every cut in cuts { can_fit(cut.piece, cloth) }
  claim if succeeds {
    has_pieces_for(result, cuts) and every group in result { is_faithful(group, cuts, cloth) }
  }

  claim if succeeds and cloth.is_one_way { result == face_upright(cuts, cloth.usable_width) }

  var groups = List<Group>()
  for index, cut in cuts {
    // The cuts so far have all their pieces, and the rest have none yet.
    invariant every at in 0..cuts.size {
      count_in(groups, at) == if at < index { cuts[at].count } else { 0 }
    }

    groups.push(face(index, cut, cloth) else fail TooWide { cut: index })
  }

  groups
}

// Faces every piece upright, apart from those that are too wide for that.
fn face_upright(cuts: [Cut], usable_width: Length) -> List<Group> {
  claim has_pieces_for(result, cuts)
  claim result.size == cuts.size and every index, cut in cuts {
    result[index] == Group {
      cut: index,
      piece: cut.piece,
      count: cut.count,
      facing: if cut.piece.width <= usable_width { :upright } else { :sideways },
    }
  }

  var groups = List<Group>()
  for index, cut in cuts {
    facing: Facing = if cut.piece.width <= usable_width { :upright } else { :sideways }
    groups.push(Group { cut: index, piece: cut.piece, facing, count: cut.count })
  }

  groups
}
