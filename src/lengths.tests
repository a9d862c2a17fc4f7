import ./cutting_list { Piece }
import ./cutting_rows { Group }
import ./supply { Shrinkage }

// Rows from their counts and lengths. Each kind has a piece of its own, to tell them apart by.
fn layout_of(kinds: [(Count, Length)]) -> List<Rows> {
  List.filled_by(kinds.size, cut => {
    (count, length) = kinds[cut]
    piece = Piece { shape: :strip, width: 100, length }
    Rows { count, length, groups: [Group { cut, piece, facing: :upright, count: 1 }] }
  })
}

const any_length = Supply { bolt: none, step: 1, shelf: [], shrinkage: 0 }

fn filled(kinds: [(Count, Length)], supply: Supply) -> List<Text> {
  fill(layout_of(kinds), supply).map(each => {
    source = match each.source {
      :shelf(index) => "shelf {index}"
      :bolt => "{each.count} bolts"
      :cut => "cut"
    }

    rows = each.rows.map(rows => "{rows.count}x{rows.length}")
    "{source} of {each.unwashed}: {rows.join(" ")}"
  })
}

test "no rows need no cloth" {
  expect filled([], Supply { ..any_length, bolt: 100, shelf: [100] }) == []
  expect filled([], any_length) == []
}

test "the shelf is filled in its order, and a length that gets no row isn't used" {
  expect filled([(2, 40), (3, 6)], Supply { ..any_length, shelf: [5, 12, 86, 100] })
    == ["shelf 1 of 12: 2x6", "shelf 2 of 86: 2x40 1x6"]
}

test "with no bolt, all that's left goes on one cut length" {
  expect filled([(5, 40), (3, 6)], Supply { ..any_length, step: 25, shelf: [50] })
    == ["shelf 0 of 50: 1x40 1x6", "cut of 175: 4x40 2x6"]
}

test "short rows use up a bolt's end, and only the last bolt is cut" {
  expect filled([(7, 40), (4, 6)], Supply { ..any_length, bolt: 92 })
    == ["2 bolts of 92: 2x40 2x6", "1 bolts of 92: 2x40", "cut of 40: 1x40"]
  expect filled([(6, 40)], Supply { ..any_length, bolt: 92 })
    == ["2 bolts of 92: 2x40", "cut of 80: 2x40"]
}

test "a cut length of a bolt or more is a whole bolt, and is counted with those like it" {
  expect filled([(6, 40)], Supply { ..any_length, bolt: 92, step: each(46, 50, 1000) })
    == ["3 bolts of 92: 2x40"]
}

test "a row that's longer than a washed bolt has to go on the shelf" {
  supply = Supply { ..any_length, bolt: 400, shrinkage: 1 }
  expect filled([(1, 399)], supply) == ["1 bolts of 400: 1x399"]
  expect filled([(1, 400)], Supply { ..supply, shelf: [401] }) == ["shelf 0 of 401: 1x400"]
  expect filled([(1, 500), (1, 400)], Supply { ..supply, shelf: [501] }) fails TooLong {
    row_length: 400,
    first: Group { cut: 1, .. },
    washed_bolt: 399,
  }

  expect filled([(1, 1)], Supply { ..supply, bolt: 1 }) fails TooLong {
    row_length: 1,
    first: Group { cut: 0, .. },
    washed_bolt: 0,
  }
}

test "a billion alike rows are counted, and not gone through" {
  expect filled([(1_000_000_000, 40), (1_000_000_000, 6)], Supply { ..any_length, bolt: 40 })
    == ["1000000000 bolts of 40: 1x40", "166666666 bolts of 40: 6x6", "cut of 24: 4x6"]
}

// The rest of this file checks small, crowded cases against README.md's account of what to buy,
// followed one row and one bolt at a time. The rows come in any order, and may be equally long.

type Few = Int where 1 <= it <= 12
type Short = Int where 1 <= it <= 45

data Choice {
  kinds: [(Few, Few)?; 5],
  bolt: Short?,
  step: Few,
  shelf: [Short?; 3],
  shrinkage: Shrinkage,
}

fn each_row(layout: [Rows]) -> List<Rows> {
  layout.flat_map(rows => List.filled(rows.count, Rows { ..rows, count: 1 }))
}

fn each_length(used: [Lengths]) -> List<Lengths> {
  used.flat_map(each => List.filled(each.count, Lengths {
    ..each,
    count: 1,
    rows: each_row(each.rows),
  }))
}

fn holds(unwashed: Int, rows: [Rows], supply: Supply) -> Bool {
  1000 * rows.sum(row => row.length) <= 1000 * unwashed - supply.shrinkage * unwashed
}

fn fill_slowly(edit left: List<Rows>, unwashed: Int, supply: Supply) -> List<Rows> {
  var taken = List<Rows>(), passed = List<Rows>()
  for row in left {
    if holds(unwashed, taken + [row], supply) { taken.push(row) } else { passed.push(row) }
  }

  left = passed
  taken
}

// Returns none if the job is to be refused.
fn one_by_one(layout: [Rows], supply: Supply) -> List<Lengths>? {
  var left = each_row(layout), used = List<Lengths>()
  for index, unwashed in supply.shelf {
    rows = fill_slowly(edit left, unwashed, supply)
    if rows.size > 0 {
      used.push(Lengths { source: :shelf(index), count: 1, unwashed, rows })
    }
  }

  bolt = supply.bolt else 1_000_000  // That's longer than any cut length here.
  if left.any(row => not holds(bolt, [row], supply)) { return none }
  while left.size > 0 {
    rows = fill_slowly(edit left, bolt, supply)
    var cut = 0
    while not holds(cut, rows, supply) { cut += supply.step }
    is_cut = left.is_empty() and cut < bolt
    used.push(Lengths {
      source: if is_cut { :cut } else { :bolt },
      count: 1,
      unwashed: if is_cut { cut } else { bolt },
      rows,
    })
  }

  used
}

test "the lengths are those of filling them one row at a time" (choice: Choice) {
  kinds = choice.kinds.filter_map(kind => kind)
  layout = layout_of(kinds.map(((count, length)) => (Count(count), Length(length))))
  supply = Supply {
    bolt: choice.bolt.map(length => Length(length)),
    step: choice.step,
    shelf: choice.shelf.filter_map(length => length).map(length => Length(length)),
    shrinkage: choice.shrinkage,
  }

  expected = one_by_one(layout, supply) else {
    expect fill(layout, supply) fails TooLong { .. }
    return
  }

  used = fill(layout, supply)
  expect each_length(used) == expected

  // Whole bolts with the same rows are counted together.
  for next in 1..used.size {
    if used[next - 1].source is :bolt and used[next].source is :bolt {
      expect used[next - 1].rows != used[next].rows
    }
  }
}
