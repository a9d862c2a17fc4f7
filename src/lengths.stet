// Puts a color's rows on real lengths of cloth: the shelf's, then whole bolts, then a cut length.
// Alike bolts are counted and not listed, so a large order takes no more work.
import ./layout { Rows }
import ./supply { Supply, Unwashed }
import ./units { Count, Length, Total }

// `index` is a position in the shelf's list.
pub type Source = shelf(index: Size) | bolt | cut

// `count` alike lengths of cloth, that each hold all of `rows`.
pub data Lengths { source: Source, count: Count, unwashed: Unwashed, rows: List<Rows> }

// A row that's left after the shelf doesn't fit on a washed bolt.
pub data TooLong { row_length: Length, washed_bolt: Size }

// The washed cloth that the rows take on each of these lengths.
pub fn Lengths.taken(self) -> Total { taken_by(@rows) }

fn taken_by(rows: [Rows]) -> Total {
  layout.total_length(rows) else panic("these are part of a plan whose length was counted")
}

// Returns the lengths that are used, in the order that they're filled.
pub fn fill(plan: [Rows], supply: Supply) -> List<Lengths> {
  var waiting = copy plan, used = List<Lengths>()
  for index, unwashed in supply.shelf {
    (_, rows) = take_alike(edit waiting, supply.washed(unwashed), at_most: 1)
    if not rows.is_empty() {
      used.push(Lengths { source: :shelf(index), count: 1, unwashed, rows })
    }
  }

  if waiting.is_empty() { return used }
  used + buy(waiting, supply)
}

fn buy(plan: [Rows], supply: Supply) -> List<Lengths> {
  require not plan.is_empty()

  bolt = supply.bolt else return [cut_for(plan, supply)]
  var bought = whole_bolts(plan, bolt, supply.washed(bolt))
  last = bought.pop() else panic("there's at least one row")
  cut = cut_for(last.rows, supply)
  if cut.unwashed >= bolt { return bought + [last] }
  if last.count > 1 { bought.push(Lengths { ..last, count: last.count - 1 }) }
  bought + [cut]
}

fn cut_for(rows: [Rows], supply: Supply) -> Lengths {
  Lengths { source: :cut, count: 1, unwashed: supply.cut_length(taken_by(rows)), rows }
}

fn whole_bolts(plan: [Rows], bolt: Length, washed_bolt: Size) -> List<Lengths> {
  if plan.first_where(rows => rows.length > washed_bolt) is some(rows) {
    fail TooLong { row_length: rows.length, washed_bolt }
  }

  var waiting = copy plan, bolts = List<Lengths>()
  while not waiting.is_empty() {
    (count, rows) = take_alike(edit waiting, washed_bolt, at_most: units.largest)
    bolts.push(Lengths { source: :bolt, count, unwashed: bolt, rows })
  }

  bolts
}

// Fills one length, and takes out the rows for as many like it as it can. Returns how many lengths
// that is, and the rows on each.
fn take_alike(edit waiting: List<Rows>, washed: Size, at_most: Count) -> (Count, List<Rows>) {
  per_length = fill_length(waiting, washed)
  var count = at_most
  for index, rows in waiting {
    if per_length[index] > 0 { count = min(count, rows.count / per_length[index]) }
  }

  var taken = List<Rows>(), rest = List<Rows>()
  for index, rows in waiting {
    if per_length[index] > 0 { taken.push(Rows { ..rows, count: per_length[index] }) }
    left = rows.count - count * per_length[index]
    if left > 0 { rest.push(Rows { ..rows, count: left }) }
  }

  waiting = rest
  (count, taken)
}

// Returns how many of each of the waiting rows go on the next length.
fn fill_length(waiting: [Rows], washed: Size) -> List<Size> {
  var per_length = List<Size>(), room = washed
  for rows in waiting {
    count = min(rows.count, room / rows.length)
    room -= count * rows.length
    per_length.push(count)
  }

  per_length
}
