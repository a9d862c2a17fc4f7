// Puts a color's rows on real lengths of cloth: the shelf's, then whole bolts, then a cut length.
// Alike bolts are counted and not listed, so a large order takes no more work.
import ./cutting_rows { Group, Rows, cloth_taken, times_placed, total_length }
import ./supply { Supply, Unwashed, after_wash, is_least_cut }
import ./units { Count, Length, Total }

// `index` is a position in the shelf's list.
pub type Source = shelf(index: Size) | bolt | cut

// `count` alike lengths of cloth, that each hold all of `rows`.
pub data Lengths { source: Source, count: Count, unwashed: Unwashed, rows: List<Rows> }

// A row that's left after the shelf, and begins with `first`, doesn't fit on a washed bolt.
pub data TooLong { row_length: Length, first: Group, washed_bolt: Size }

// The washed cloth that the rows take on each of these lengths.
pub fn Lengths.taken(self) -> Total {
  claim result == cloth_taken(@rows)

  taken_by(@rows)
}

fn taken_by(rows: [Rows]) -> Total {
  Total.of(total_length(rows)) else panic("these are part of a Plan whose length was counted")
}

// How many rows are just like one of `row`.
spec fn copies_in(layout: [Rows], row: Rows) -> Int {
  layout.sum(rows => if rows.length == row.length and rows.groups == row.groups {
    rows.count
  } else {
    0
  })
}

pub spec fn pieces_on(used: [Lengths], cut: Int) -> Int {
  used.sum(each => each.count * times_placed(each.rows, cut))
}

spec fn copies_on(used: [Lengths], row: Rows) -> Int {
  used.sum(each => each.count * copies_in(each.rows, row))
}

// Each of the layout's rows, and so each piece, is on one length or in `rest`. Nothing else is.
pub spec fn accounts_for(layout: [Rows], used: [Lengths], rest: [Rows]) -> Bool {
  (every row: Rows {
    copies_on(used, row) + copies_in(rest, row) == copies_in(layout, row)
  })
    and every cut: Int {
      pieces_on(used, cut) + times_placed(rest, cut) == times_placed(layout, cut)
    }
}

// It has a row on it, and no more than it holds once it's washed.
pub spec fn holds_its_rows(cloth: Lengths, supply: Supply) -> Bool {
  not cloth.rows.is_empty() and cloth_taken(cloth.rows) <= after_wash(cloth.unwashed, supply)
}

// It's on the shelf or the shop sells it, and if it's cut, it's no longer than it has to be.
pub spec fn is_supplied(cloth: Lengths, supply: Supply) -> Bool {
  match cloth.source {
    :shelf(index) =>
      cloth.count == 1 and supply.shelf.get(index) is some(owned) and owned == cloth.unwashed
    :bolt => supply.bolt is some(bolt) and bolt == cloth.unwashed
    :cut => cloth.count == 1
      and is_least_cut(cloth.unwashed, cloth_taken(cloth.rows), supply)
      and if supply.bolt is some(bolt) { cloth.unwashed < bolt }
  }
}

spec fn may_follow(earlier: Source, later: Source) -> Bool {
  match earlier {
    :shelf(index) => if later is :shelf(next) { index < next } else { true }
    :bolt => later is not :shelf(_)
    :cut => false
  }
}

// No shelf length is used twice, and only the last length may be cut.
pub spec fn is_in_order(used: [Lengths]) -> Bool {
  every later in 0..used.size {
    every earlier in 0..later { may_follow(used[earlier].source, used[later].source) }
  }
}

// The last bolt is only bought whole if no shorter cut would hold its rows.
pub spec fn spares_last_bolt(used: [Lengths], supply: Supply) -> Bool {
  if used.last() is some(last) and last.source is :bolt {
    every length in 0..last.unwashed {
      if length % supply.step == 0 { after_wash(length, supply) < cloth_taken(last.rows) }
    }
  }
}

// Returns the lengths that are used, in the order that they're filled.
pub fn fill(layout: [Rows], supply: Supply) -> List<Lengths> {
  claim if succeeds { accounts_for(layout, result, []) }
  claim if succeeds {
    every each in result { holds_its_rows(each, supply) and is_supplied(each, supply) }
  }

  claim if succeeds { is_in_order(result) and spares_last_bolt(result, supply) }
  claim if fails {
    supply.bolt is some(bolt) and any rows in layout { rows.length > after_wash(bolt, supply) }
  }

  var waiting = copy layout, used = List<Lengths>()
  for index, unwashed in supply.shelf {
    invariant accounts_for(layout, used, waiting)
    invariant every each in used {
      holds_its_rows(each, supply)
        and is_supplied(each, supply)
        and each.source is :shelf(at)
        and at < index
    }

    (_, rows) = take_alike(edit waiting, supply.washed(unwashed), at_most: 1)
    if not rows.is_empty() {
      used.push(Lengths { source: :shelf(index), count: 1, unwashed, rows })
    }
  }

  if waiting.is_empty() { return used }
  used + buy(waiting, supply)
}

fn buy(layout: [Rows], supply: Supply) -> List<Lengths> {
  require not layout.is_empty()
  claim if succeeds { accounts_for(layout, result, []) }
  claim if succeeds {
    every each in result {
      holds_its_rows(each, supply) and is_supplied(each, supply) and each.source is not :shelf(_)
    }
  }

  claim if succeeds {
    not result.is_empty() and is_in_order(result) and spares_last_bolt(result, supply)
  }

  claim fails
    == (supply.bolt is some(bolt) and any rows in layout { rows.length > after_wash(bolt, supply) })

  bolt = supply.bolt else return [cut_for(layout, supply)]
  var bought = whole_bolts(layout, bolt, supply.washed(bolt))
  last = bought.pop() else panic("there's at least one row")
  cut = cut_for(last.rows, supply)
  if cut.unwashed >= bolt { return bought + [last] }
  if last.count > 1 { bought.push(Lengths { ..last, count: last.count - 1 }) }
  bought + [cut]
}

fn cut_for(rows: [Rows], supply: Supply) -> Lengths {
  Lengths { source: :cut, count: 1, unwashed: supply.cut_length(taken_by(rows)), rows }
}

fn whole_bolts(layout: [Rows], bolt: Length, washed_bolt: Size) -> List<Lengths> {
  claim fails == any rows in layout { rows.length > washed_bolt }
  claim if succeeds { accounts_for(layout, result, []) }
  claim if succeeds {
    every each in result {
      each.source is :bolt
        and each.unwashed == bolt
        and not each.rows.is_empty()
        and cloth_taken(each.rows) <= washed_bolt
    }
  }

  if layout.first_where(rows => rows.length > washed_bolt) is some(rows) {
    fail TooLong { row_length: rows.length, first: rows.groups[0], washed_bolt }
  }

  var waiting = copy layout, bolts = List<Lengths>()
  while not waiting.is_empty() {
    invariant accounts_for(layout, bolts, waiting)
    invariant every rows in waiting { rows.length <= washed_bolt }

    (count, rows) = take_alike(edit waiting, washed_bolt, at_most: units.largest)
    bolts.push(Lengths { source: :bolt, count, unwashed: bolt, rows })
  }

  bolts
}

// Fills one length, and takes out the rows for as many like it as it can. Returns how many lengths
// that is, and the rows on each.
fn take_alike(edit waiting: List<Rows>, washed: Size, at_most: Count) -> (Count, List<Rows>) {
  claim result.0 <= at_most and cloth_taken(result.1) <= washed
  claim result.1.is_empty() == every rows in old waiting { rows.length > washed }
  claim every rows in waiting {
    any whole in old waiting { whole.length == rows.length }
  }

  claim every row: Rows {
    result.0 * copies_in(result.1, row) + copies_in(waiting, row) == copies_in(old waiting, row)
  }

  claim every cut: Int {
    result.0 * times_placed(result.1, cut) + times_placed(waiting, cut)
      == times_placed(old waiting, cut)
  }

  per_length = fill_length(waiting, washed)
  var count = at_most
  for index, rows in waiting {
    invariant every at in 0..index { count * per_length[at] <= waiting[at].count }

    if per_length[index] > 0 { count = min(count, rows.count / per_length[index]) }
  }

  var taken = List<Rows>(), rest = List<Rows>()
  for index, rows in waiting {
    invariant cloth_taken(taken) == cloth_for(waiting, per_length[..index])
    invariant taken.is_empty() == every at in 0..index { per_length[at] == 0 }
    invariant every row: Rows {
      count * copies_in(taken, row) + copies_in(rest, row) == copies_in(waiting[..index], row)
    }

    invariant every cut: Int {
      count * times_placed(taken, cut) + times_placed(rest, cut)
        == times_placed(waiting[..index], cut)
    }

    if per_length[index] > 0 { taken.push(Rows { ..rows, count: per_length[index] }) }
    left = rows.count - count * per_length[index]
    if left > 0 { rest.push(Rows { ..rows, count: left }) }
  }

  waiting = rest
  (count, taken)
}

// The cloth that's taken by `per_length` of each of the rows.
spec fn cloth_for(layout: [Rows], per_length: [Size]) -> Int {
  last = per_length.size - 1
  if last < 0 or last >= layout.size { return 0 }
  cloth_for(layout, per_length[..last]) + per_length[last] * layout[last].length
}

// Returns how many of each of the waiting rows go on the next length.
fn fill_length(waiting: [Rows], washed: Size) -> List<Size> {
  claim result.size == waiting.size
  claim every index, rows in waiting { result[index] <= rows.count }
  claim cloth_for(waiting, result) <= washed
  claim (every count in result { count == 0 }) == every rows in waiting { rows.length > washed }

  var per_length = List<Size>(), room = washed
  for rows in waiting {
    invariant (room == washed) == every each in per_length { each == 0 }

    count = min(rows.count, room / rows.length)
    room -= count * rows.length
    per_length.push(count)
  }

  per_length
}
