import ./cutting_list { Piece, Share }
import ./cutting_rows { Group }

fn one_strip(cut: Size, length: Length) -> Group {
  Group { cut, piece: Piece { shape: :strip, width: 100, length }, facing: :upright, count: 1 }
}

// Three rows of 40 cm, which each have a 10 cm piece too, and then two rows of 10 cm.
fn sample_rows() -> List<Rows> {
  [
    Rows { count: 3, length: 400, groups: [one_strip(0, 400), one_strip(1, 100)] },
    Rows { count: 2, length: 100, groups: [one_strip(1, 100)] },
  ]
}

fn row_counts(bought: Size) -> (List<Count>, List<Count>) {
  parts = split(sample_rows(), bought)
  (parts.covered.map(rows => rows.count), parts.beyond.map(rows => rows.count))
}

test "rows are split where the cloth ends" {
  expect row_counts(0) == ([], [3, 2])
  expect row_counts(800) == ([2], [1, 2])
  expect row_counts(1200) == ([3], [2])
  expect row_counts(1399) == ([3, 1], [1])
  expect row_counts(1400) == ([3, 2], [])
}

test "a short row doesn't jump ahead into the end of the cloth" {
  expect row_counts(1199) == ([2], [1, 2])
}

// Ana and Bia share the pieces in `sample_rows`.
fn sample_cuts() -> List<Cut> {
  [(400, 2, 1), (100, 2, 3)].map(((length, ana, bia)) => Cut {
    size: "M",
    tier: "frill",
    tier_index: 0,
    piece: Piece { shape: :strip, width: 100, length },
    per_skirt: 1,
    count: ana + bia,
    shares: [Share { order: "Ana", pieces: ana }, Share { order: "Bia", pieces: bia }],
  })
}

fn lost(bought: Size) -> List<Text> {
  losses(sample_cuts(), sample_rows(), bought)
    .map(loss => "{loss.order} {loss.missing}/{loss.needs} of {loss.cut}")
}

test "later orders lose their pieces first" {
  expect lost(1400) == []
  expect lost(1399) == ["Bia 1/3 of 1"]
  expect lost(400) == ["Ana 1/2 of 0", "Bia 1/1 of 0", "Ana 1/2 of 1", "Bia 3/3 of 1"]
  expect lost(0) == ["Ana 2/2 of 0", "Bia 1/1 of 0", "Ana 2/2 of 1", "Bia 3/3 of 1"]
}

test "a short piece can still be cut from the row where the cloth ends" {
  expect lost(899) == ["Bia 1/1 of 0", "Bia 3/3 of 1"]
  expect lost(900) == ["Bia 1/1 of 0", "Bia 2/3 of 1"]
}

test "the losses are the pieces that end past the cloth" {
  var ends = List<Int>(), start = 0
  for rows in sample_rows() {
    for _ in 0..rows.count {
      for group in rows.groups { ends.push(start + group.piece.length) }
      start += rows.length
    }
  }

  for bought in 0..1500 {
    expect losses(sample_cuts(), sample_rows(), bought).sum(loss => loss.missing)
      == ends.count(end => end > bought)
  }
}

// The segments are in a 90 cm row, so neither the row's length nor their upright one will do.
test "a sideways segment needs its width along the cloth" {
  for (width, length) in [(752, 457), (457, 752)] {
    piece = Piece { shape: :segment(width), width, length }
    segments = Cut {
      ..sample_cuts()[0],
      piece,
      count: 2,
      shares: [Share { order: "Ana", pieces: 2 }],
    }

    sideways = Group { cut: 0, piece, facing: :sideways, count: 2 }
    layout = [Rows { count: 1, length: 900, groups: [sideways] }]
    expect losses([segments], layout, width) == []
    expect losses([segments], layout, width - 1)
      == [Loss { order: "Ana", cut: 0, missing: 2, needs: 2 }]
  }
}

test "the losses from stacks are the pieces whose own ends are past the cloth" {
  (count, per_stack) = (Count(each(1..=7)), Count(each(1..=3)))
  pieces = 2 * count
  cut = Cut { ..sample_cuts()[1], count: pieces, shares: [Share { order: "Ana", pieces }] }
  layout = [
    Rows { count: 2, length: 350, groups: [Group { ..one_strip(0, 100), count, per_stack }] },
  ]
  var ends = List<Int>()
  for start in [0, 350] {
    var end = start
    for _ in 0..count {
      if end == start + 100 * per_stack { end = start }
      end += 100
      ends.push(end)
    }
  }

  for bought in 0..=700 {
    expect losses([cut], layout, bought).sum(loss => loss.missing)
      == ends.count(end => end > bought)
  }
}
