fn strips(count: Count, width: Length, length: Length) -> Cut {
  Cut { size: "M", tier: "frill", piece: Piece { shape: :strip, width, length }, count, shares: [] }
}

// Lists every row, as the cutting list position of each piece in it.
fn each_row(plan: [Rows]) -> List<List<Size>> {
  plan.flat_map(rows => {
    List.filled(rows.count, rows.groups.flat_map(group => List.filled(group.count, group.cut)))
  })
}

test "short pieces fill the gaps beside long ones" {
  plan = lay_out([strips(3, 300, 100), strips(5, 600, 400)], 1500)
  expect each_row(plan) == [[1, 1, 0], [1, 1, 0], [1, 0]]
  expect plan.map(rows => rows.count) == [2, 1]
  expect total_length(plan) == 1200
}

test "a piece may take the whole usable width, but no more" {
  expect each_row(lay_out([strips(2, 1500, 100)], 1500)) == [[0], [0]]
  expect lay_out([strips(2, 1500, 100), strips(1, 1501, 100)], 1500) fails TooWide { cut: 1 }
}

test "no pieces take no cloth" {
  expect lay_out([], 1500) == []
  expect total_length([]) == 0
}

test "a billion pieces are counted, and not listed" {
  plan = lay_out([strips(1_000_000_000, 500, 100)], 1500)
  expect plan.map(rows => rows.count) == [333_333_333, 1]
  expect total_length(plan) == 33_333_333_400
  expect total_length(lay_out([strips(1_000_000_000, 1500, 1_000_000_000)], 1500)) is none
}

type Few = Int where 1 <= it <= 12

// Takes the pieces one at a time, longest and then widest first, and puts each in the first row
// that has room.
fn first_fit(cuts: [Cut], usable_width: Int) -> List<List<Size>> {
  var pieces = List<Size>(), rows = List<List<Size>>()
  for index, cut in cuts { pieces.grow_by(cut.count, index) }
  pieces.sort_by(index => (-cuts[index].piece.length, -cuts[index].piece.width))
  for piece in pieces {
    room_in = rows.find_where(row => {
      row.sum(other => cuts[other].piece.width) + cuts[piece].piece.width <= usable_width
    })

    if room_in is some(at) { rows[at].push(piece) } else { rows.push([piece]) }
  }

  rows
}

test "the rows are those of placing one piece at a time" (kinds: List<(Few, Few, Few)>) {
  cuts = kinds.map(((count, width, length)) => strips(count, width, length))
  plan = lay_out(cuts, 12)
  expected = first_fit(cuts, 12)
  expect each_row(plan) == expected
  expect total_length(plan) == expected.sum(row => cuts[row[0]].piece.length)
}
