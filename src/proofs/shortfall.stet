part of shortfall

// If `reached` is where the rows stop having `needed` of cloth, then that's how many have it.
proof fn counts_rows_reached(count: Int, reached: Int, length: Int, needed: Int, cloth_left: Int) {
  require 0 <= reached <= count and length > 0
  require reached == 0 or (reached - 1) * length + needed <= cloth_left
  require reached == count or reached * length + needed > cloth_left
  claim range_list(0, count).count(nth => nth * length + needed <= cloth_left) == reached

  if count > 0 {
    counts_rows_reached(count - 1, min(reached, count - 1), length, needed, cloth_left)
  }
}

proof fn cloth_gives_all_or_less(plan: [Rows], cut: Int, bought: Int) {
  require every rows in plan { is_trimmed(rows) }
  claim pieces_within(plan, cut, bought) <= times_placed(plan, cut)
  claim if cloth_taken(plan) <= bought {
    pieces_within(plan, cut, bought) == times_placed(plan, cut)
  }

  if plan.last() is some(rows) {
    earlier = plan[..plan.size - 1]
    cloth_gives_all_or_less(earlier, cut, bought)
    rows_give_all_or_less(rows, rows.groups, cut, bought - cloth_taken(earlier))
  }
}

proof fn rows_give_all_or_less(rows: Rows, groups: [Group], cut: Int, cloth_left: Int) {
  require every group in groups { along(group) <= rows.length }
  claim pieces_from(rows, groups, cut, cloth_left) <= rows.count * count_in(groups, cut)
  claim if rows.count * rows.length <= cloth_left {
    pieces_from(rows, groups, cut, cloth_left) == rows.count * count_in(groups, cut)
  }

  claim if rows.count * rows.length > cloth_left
      and any group in groups { group.cut == cut and along(group) == rows.length } {
    pieces_from(rows, groups, cut, cloth_left) < rows.count * count_in(groups, cut)
  }

  if groups.last() is some(group) {
    rows_give_all_or_less(rows, groups[..groups.size - 1], cut, cloth_left)
    reached = times_within(rows, group, cloth_left)
    prove reached <= rows.count
    if rows.count * rows.length <= cloth_left {
      counts_rows_reached(rows.count, rows.count, rows.length, along(group), cloth_left)
    } else if along(group) == rows.length {
      prove reached < rows.count
    }
  }
}

// If the cloth is short, the longest piece in the last row is lost.
proof fn short_cloth_loses_a_piece(cuts: [Cut], plan: [Rows], bought: Size) {
  require is_plan_for(plan, cuts)
  claim (cloth_taken(plan) <= bought) == every index, cut in cuts {
    pieces_within(plan, index, bought) >= cut.shares.sum(share => share.pieces)
  }

  prove every index in 0..cuts.size {
    if cloth_taken(plan) <= bought {
      pieces_within(plan, index, bought) == times_placed(plan, index)
    }
  } by {
    cloth_gives_all_or_less(plan, index, bought)
  }

  if cloth_taken(plan) > bought
      and plan.last() is some(rows)
      and rows.groups.first_where(group => along(group) == rows.length) is some(longest) {
    earlier = plan[..plan.size - 1]
    cloth_gives_all_or_less(earlier, longest.cut, bought)
    rows_give_all_or_less(rows, rows.groups, longest.cut, bought - cloth_taken(earlier))
    prove pieces_within(plan, longest.cut, bought) < times_placed(plan, longest.cut)
  }
}
