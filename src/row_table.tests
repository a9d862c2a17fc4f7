import ./cutting_list { Piece }
import ./cutting_rows { Facing }
import ./page { Pieces }
import ./units { Count }

test "a group of any size is printed as it lies" (piece: Piece, count: Count, stack: Count) {
  per_stack: Count = each(1, stack, count)
  cut = Cut { size: "M", tier: "flare", tier_index: 0, piece, per_skirt: 1, count, shares: [] }
  upright = Pieces {
    count,
    label: "M flare",
    across: piece.width,
    along: piece.length,
    turn: :upright,
    deep: min(count, per_stack),
  }

  facing: Facing = match piece.shape {
    :strip => :upright
    :whole_strip => each(Facing.upright, Facing.sideways)
    :segment(_) => each(Facing.all)
  }

  line = page.pieces(group_cells(Group { cut: 0, piece, facing, count, per_stack }, [cut]))
  expect line == match (facing, piece.shape) {
    (:sideways, _) => Pieces {
      ..upright,
      across: piece.length,
      along: piece.width,
      turn: :sideways,
    }
    (:head_to_tail, :segment(pitch)) if count > per_stack => Pieces {
      ..upright,
      turn: :head_to_tail(pitch),
    }
    else => upright
  }
}

test "a divider may go anywhere among the rows, and changes nothing else" {
  piece = Piece { shape: :strip, width: 500, length: 100 }
  cut = Cut { size: "M", tier: "frill", tier_index: 0, piece, per_skirt: 1, count: 1, shares: [] }
  group = Group { cut: 0, piece, facing: :upright, count: 1 }
  layout = List.filled(2, Rows { count: 5000, length: 100, groups: [group, group] })
  above = each(0..=2)
  divider = "--- this is much wider than the first column ---"

  var expected = write(layout, [cut]).lines().map(line => "{line}\n")
  expected.insert(1 + 2 * above, "{divider}\n")
  expect write_divided(layout[..above], divider, layout[above..], [cut]) == expected.join("")
}
