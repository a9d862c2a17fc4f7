// Lists each strip's width, for 1 cm seams on 148 cm of usable width.
fn widths(full: Length) -> List<Int> {
  cut = strips(full, 10, 1480) else panic("the seams leave room")
  cut.flat_map(each => List.filled(each.count, Int(each.width)))
}

expect full_length(700, 2) == 1400
expect full_length(641, 1.05) == 674  // That's 673.05, rounded up.
expect full_length(1_000_000_000, 1.01) is none

test "a single strip still has a seam to close the ring" {
  expect widths(700) == [720]
  expect widths(1460) == [1480]
}

test "joining seams can call for one more strip" {
  expect widths(2920) == [1480, 1480]
  expect widths(2960) == [1480, 1420, 120]  // Two widths would do if joins took nothing.
}

test "a sliver borrows from the strip before it" {
  expect widths(1461) == [1381, 120]
  expect widths(1559) == [1479, 120]
  expect widths(1560) == [1480, 120]
  expect widths(1561) == [1480, 121]
}

test "fabric that's all seam has no strips" {
  expect strips(700, 10, 20) is none
  expect strips(700, 10, 21) == [Strips { width: 21, count: 700 }]
}

test "sewing the strips together gives the full length" {
  for usable_width in [21, 22, 25, 220, 300] {
    for full in 1..700 {
      cut = strips(full, 10, usable_width) else panic("the seams leave room")
      pieces = cut.flat_map(each => List.filled(each.count, Int(each.width)))
      joins = pieces.size
      expect pieces.sum() - joins * 20 == full
      expect pieces.all(width => width <= usable_width)
    }
  }
}
