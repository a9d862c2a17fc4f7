part of shortfall

// If the cloth reaches `deep` pieces up each stack, then the full stacks give that many each, and
// the last gives no more than it has.
proof fn counts_stacks(group: Group, count: Int, deep: Int, cloth_left: Int) {
  require count >= 0 and 0 <= deep <= group.per_stack
  require deep == 0 or deep * along(group) <= cloth_left
  require deep == group.per_stack or (deep + 1) * along(group) > cloth_left
  claim within_row(group, count, cloth_left)
    == count / group.per_stack * deep + min(count % group.per_stack, deep)

  if count > 0 { counts_stacks(group, count - 1, deep, cloth_left) }
}

// If the cloth holds `whole` rows, then those give all their pieces, the next may give some, and
// the rest give none.
proof fn counts_rows(group: Group, count: Int, whole: Int, length: Int, cloth_left: Int) {
  require 0 <= whole <= count and group.per_stack * along(group) <= length
  require whole == 0 or whole * length <= cloth_left
  require whole == count or (whole + 1) * length > cloth_left
  claim within_rows(group, count, length, cloth_left)
    == whole * group.count
      + if whole < count { within_row(group, group.count, cloth_left - whole * length) } else { 0 }

  if count > 0 {
    last = count - 1
    counts_rows(group, last, min(whole, last), length, cloth_left)
    if last < whole {
      counts_stacks(group, group.count, group.per_stack, cloth_left - last * length)
    } else if last > whole {
      counts_stacks(group, group.count, 0, cloth_left - last * length)
    }
  }
}

proof fn cloth_gives_all_or_less(layout: [Rows], cut: Int, bought: Int) {
  require every rows in layout { is_trimmed(rows) }
  claim pieces_within(layout, cut, bought) <= times_placed(layout, cut)
  claim if cloth_taken(layout) <= bought {
    pieces_within(layout, cut, bought) == times_placed(layout, cut)
  }

  if layout.last() is some(rows) {
    earlier = layout[..layout.size - 1]
    cloth_gives_all_or_less(earlier, cut, bought)
    rows_give_all_or_less(rows, rows.groups, cut, bought - cloth_taken(earlier))
  }
}

proof fn rows_give_all_or_less(rows: Rows, groups: [Group], cut: Int, cloth_left: Int) {
  require every group in groups { group.per_stack * along(group) <= rows.length }
  claim pieces_from(rows, groups, cut, cloth_left) <= rows.count * count_in(groups, cut)
  claim if rows.count * rows.length <= cloth_left {
    pieces_from(rows, groups, cut, cloth_left) == rows.count * count_in(groups, cut)
  }

  claim if rows.count * rows.length > cloth_left
      and any group in groups { group.cut == cut and along(group) == rows.length } {
    pieces_from(rows, groups, cut, cloth_left) < rows.count * count_in(groups, cut)
  }

  if groups.last() is some(group) {
    rows_give_all_or_less(rows, groups[..groups.size - 1], cut, cloth_left)
    group_gives_all_or_less(rows, group, cloth_left)
  }
}

proof fn group_gives_all_or_less(rows: Rows, group: Group, cloth_left: Int) {
  require group.per_stack * along(group) <= rows.length

  spec reached = within_rows(group, rows.count, rows.length, cloth_left)
  claim reached <= rows.count * group.count
  claim if rows.count * rows.length <= cloth_left { reached == rows.count * group.count }
  claim if rows.count * rows.length > cloth_left and along(group) == rows.length {
    reached < rows.count * group.count
  }

  whole = (cloth_left / rows.length).clamp(0, rows.count)
  counts_rows(group, rows.count, whole, rows.length, cloth_left)
}

// If the cloth is short, the longest piece in the last row is lost.
proof fn short_cloth_loses_a_piece(cuts: [Cut], layout: [Rows], bought: Size) {
  require is_layout_of(layout, cuts)
  claim (cloth_taken(layout) <= bought) == every index, cut in cuts {
    pieces_within(layout, index, bought) >= cut.shares.sum(share => share.pieces)
  }

  prove every index in 0..cuts.size {
    if cloth_taken(layout) <= bought {
      pieces_within(layout, index, bought) == times_placed(layout, index)
    }
  } by {
    cloth_gives_all_or_less(layout, index, bought)
  }

  if cloth_taken(layout) > bought
      and layout.last() is some(rows)
      and rows.groups.first_where(group => along(group) == rows.length) is some(longest) {
    earlier = layout[..layout.size - 1]
    cloth_gives_all_or_less(earlier, longest.cut, bought)
    rows_give_all_or_less(rows, rows.groups, longest.cut, bought - cloth_taken(earlier))
    prove pieces_within(layout, longest.cut, bought) < times_placed(layout, longest.cut)
  }
}
