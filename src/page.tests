// Reads a printed report back, as a cutter would, so that tests can judge what's on the page.
// Names mustn't have two spaces in a row. Lengths come back in millimeters.

pub type Turn = upright | sideways | head_to_tail(pitch: Int)

// `across` and `along` are for one piece as it lies, and `deep` is for the deepest stack.
pub data Pieces { count: Int, label: Text, across: Int, along: Int, turn: Turn, deep: Int = 1 }

// How many pieces are in each stack, once they're filled in turn.
pub fn Pieces.stacks(self) -> List<Int> {
  var stacks = List<Int>(), left = @count
  while left > 0 {
    stacks.push(min(left, @deep))
    left -= @deep
  }

  stacks
}

pub data Rows { first: Int, last: Int, start: Int, length: Int, pieces: List<Pieces> }

// The line that says where the old estimate runs out, and how many rows are above it.
pub data Mark { at: Int, rows_above: Int }

pub data Listing { heading: Text, rows: List<Rows>, mark: Mark? }

pub data Comparison { color: Text, old_length: Int, length: Int, spare: Int, is_short: Bool }

// An order is `missing` some of the pieces that it `needs`, which are measured upright.
pub data Lack {
  order: Text,
  color: Text,
  label: Text,
  width: Int,
  length: Int,
  missing: Int,
  needs: Int,
}

pub data Page {
  colors: List<Comparison>,
  verdict: Text,
  lacks: List<Lack>,
  listings: Map<Text, Listing>,
}

// A line of the table that --buy prints. `bolts` has an entry for each whole bolt.
pub data Amounts { color: Text, shelf: Int, bolts: List<Int>, cut: Int, to_buy: Int }

// A length of cloth, or several alike. Its name is as printed, such as "Bolts 1-3, each".
pub data Cloth { color: Text, name: Text, unwashed: Int, washed: Int, left: Int, listing: Listing }

pub data ShoppingList { colors: List<Amounts>, cloths: List<Cloth> }

pub fn read_shopping_list(text: Str) -> ShoppingList {
  sections = sections_of(text)
  ShoppingList {
    colors: sections[0][1..].map(line => amounts(cells(line))),
    cloths: sections[1..].map(lines => cloth(lines)),
  }
}

fn sections_of(text: Str) -> List<List<Text>> {
  text.trim_end().split_text("\n\n").map(section => section.lines().map(line => copy line))
}

pub fn read(report: Str) -> Page {
  sections = sections_of(report)
  Page {
    colors: sections[0][1..].map(line => comparison(cells(line))),
    verdict: sections[1][0],
    lacks: if sections[1].size > 1 { lacks(sections[1][2..]) } else { [] },
    listings: Map.of(sections[2..], lines => (between(lines[0], " in ", " ("), listing(lines))),
  }
}

fn cells(line: Str) -> List<Text> {
  line.split_text("  ").map(cell => copy cell.trim()).filter(cell => not cell.is_empty())
}

fn halves(text: Str, separator: Str) -> (Text, Text) {
  (before, some(after)) = text.cut_text(separator) else panic("{text} has no {separator}")
  (before, after)
}

fn between(text: Str, opening: Str, closing: Str) -> Text {
  halves(halves(text, opening).1, closing).0
}

fn number(text: Str) -> Int { text.to_int() else panic("{text} isn't a number") }

fn millimeters(text: Str) -> Int {
  (amount, unit) = halves(text, " ")
  (whole, fraction) = halves(amount, ".")
  expect (unit, fraction.size) == ("m", 3) or (unit, fraction.size) == ("cm", 1)
  number(whole + fraction)
}

fn dimensions(text: Str) -> (Int, Int) {
  (across, along) = halves(text, " x ")
  (millimeters("{across} cm"), millimeters(along))
}

fn comparison(row: [Text]) -> Comparison {
  is_short = row[3].ends_with(" SHORT")
  difference = millimeters(halves(row[3], if is_short { " SHORT" } else { " spare" }).0)
  Comparison {
    color: row[0],
    old_length: millimeters(row[1]),
    length: millimeters(row[2]),
    spare: if is_short { -difference } else { difference },
    is_short,
  }
}

fn amounts(row: [Text]) -> Amounts {
  var bolts = List<Int>()
  if row[2] != "none" {
    (count, length) = halves(row[2], " x ")
    bolts.grow_by(number(count), millimeters(length))
    expect not bolts.is_empty()
  }

  Amounts {
    color: row[0],
    shelf: millimeters(row[1]),
    bolts,
    cut: millimeters(row[3]),
    to_buy: millimeters(row[4]),
  }
}

fn cloth(lines: [Text]) -> Cloth {
  Cloth {
    color: between(lines[0], " in ", " ("),
    name: halves(lines[1], ": ").0,
    unwashed: millimeters(between(lines[1], ": ", ", ")),
    washed: millimeters(between(lines[1], " m, ", " washed")),
    left: millimeters(between(lines[1], " washed, ", " left")),
    listing: listing([lines[0]] + lines[2..]),
  }
}

// An order's name is only on its first line.
fn lacks(lines: [Text]) -> List<Lack> {
  var found = List<Lack>(), order = ""
  for line in lines {
    var row = cells(line)
    if not line.starts_with(" ") { order = row.remove(0) }
    (width, length) = dimensions(row[2])
    (missing, needs) = halves(row[3], " of ")
    found.push(Lack {
      order,
      color: row[0],
      label: row[1],
      width,
      length,
      missing: number(missing),
      needs: number(needs),
    })
  }

  found
}

// A line with no row numbers adds pieces to the rows above it.
fn listing(lines: [Text]) -> Listing {
  var rows = List<Rows>(), mark: Mark? = none
  for line in lines[2..] {
    row = cells(line)
    if line.starts_with("---") {
      expect mark is none
      mark = Mark {
        at: millimeters(between(line, " at ", " ---")),
        rows_above: rows.last()?.last else 0,
      }
    } else if row[0].contains(" x ") {
      expect mark?.rows_above != rows[rows.size - 1].last  // The mark doesn't cut a row in two.
      rows[rows.size - 1].pieces.push(pieces(row))
    } else {
      (first, last) = row[0].cut('-')
      rows.push(Rows {
        first: number(first),
        last: number(last else first),
        start: millimeters(row[1]),
        length: millimeters(row[2]),
        pieces: [pieces(row[3..])],
      })
    }
  }

  Listing { heading: lines[0], rows, mark }
}

// Reads the cells for one group of pieces.
pub fn pieces(row: [Text]) -> Pieces {
  (count, label) = halves(row[0], " x ")
  (across, along) = dimensions(row[1])
  var notes = row[2..].flat_map(cell => cell.split_text(", ").map(note => copy note)), deep = 1
  if notes.last() is some(last) and last.starts_with("stacked ") {
    deep = number(between(last, "stacked ", " deep"))
    expect 2 <= deep <= number(count)
    _ = notes.pop()
  }

  turn: Turn = match notes {
    [] => :upright
    ["sideways"] => :sideways
    ["head to tail", pitch] => :head_to_tail(millimeters(halves(pitch, "every ").1))
    else => panic("{notes} doesn't say how pieces lie")
  }

  Pieces { count: number(count), label, across, along, turn, deep }
}
