import ./cutting_list { Piece }
import ./layout { Group }
import ./units { Count }

fn one_strip(cut: Size, length: Length) -> Group {
  Group { cut, piece: Piece { shape: :strip, width: 100, length }, facing: :upright, count: 1 }
}

// Three rows of 40 cm, which each have a 10 cm piece too, and then two rows of 10 cm.
fn sample_rows() -> List<Rows> {
  [
    Rows { count: 3, length: 400, groups: [one_strip(0, 400), one_strip(1, 100)] },
    Rows { count: 2, length: 100, groups: [one_strip(1, 100)] },
  ]
}

fn row_counts(bought: Size) -> (List<Count>, List<Count>) {
  parts = split(sample_rows(), bought)
  (parts.covered.map(rows => rows.count), parts.beyond.map(rows => rows.count))
}

test "rows are split where the cloth ends" {
  expect row_counts(0) == ([], [3, 2])
  expect row_counts(800) == ([2], [1, 2])
  expect row_counts(1200) == ([3], [2])
  expect row_counts(1399) == ([3, 1], [1])
  expect row_counts(1400) == ([3, 2], [])
}

test "a short row doesn't jump ahead into the end of the cloth" {
  expect row_counts(1199) == ([2], [1, 2])
}
