import ./units { Count }

fn cut_of(count: Count, piece: Piece) -> Cut {
  Cut { size: "M", tier: "frill", tier_index: 0, piece, per_skirt: 1, count, shares: [] }
}

fn strips(count: Count, width: Length, length: Length) -> Cut {
  cut_of(count, Piece { shape: :strip, width, length })
}

fn whole_strips(count: Count, width: Length, length: Length) -> Cut {
  cut_of(count, Piece { shape: :whole_strip, width, length })
}

fn segments(count: Count, width: Length, length: Length, pitch: Length) -> Cut {
  cut_of(count, Piece { shape: :segment(pitch), width, length })
}

fn plain(usable_width: Length) -> Cloth { Cloth { usable_width, is_one_way: false } }

fn one_way(usable_width: Length) -> Cloth { Cloth { usable_width, is_one_way: true } }

fn facings(layout: [Rows]) -> List<Facing> {
  layout.flat_map(rows => rows.groups.map(group => group.facing))
}

// Lists every row, as the cutting list position of each piece in it.
fn each_row(layout: [Rows]) -> List<List<Size>> {
  layout.flat_map(rows => {
    List.filled(rows.count, rows.groups.flat_map(group => List.filled(group.count, group.cut)))
  })
}

test "short pieces fill the gaps beside long ones" {
  layout = lay_out([strips(3, 300, 100), strips(5, 600, 400)], plain(1500))
  expect each_row(layout) == [[1, 1, 0], [1, 1, 0], [1, 0]]
  expect layout.map(rows => rows.count) == [2, 1]
  expect total_length(layout) == 1200
}

test "a piece may take the whole usable width, but no more" {
  expect each_row(lay_out([strips(2, 1500, 100)], plain(1500))) == [[0], [0]]
  expect lay_out([strips(2, 1500, 100), strips(1, 1501, 100)], plain(1500)) fails TooWide { cut: 1 }
}

test "no pieces take no cloth" {
  expect lay_out([], plain(1500)) == []
  expect total_length([]) == 0
}

test "a billion pieces are counted, and not listed" {
  layout = lay_out([strips(1_000_000_000, 500, 100)], plain(1500))
  expect layout.map(rows => rows.count) == [333_333_333, 1]
  expect total_length(layout) == 33_333_333_400
  expect total_length(lay_out([strips(1_000_000_000, 1500, 1_000_000_000)], plain(1500)))
    == 1_000_000_000 * 1_000_000_000
}

test "segments nest head to tail, except on one-way fabric" {
  cuts = [segments(12, 752, 457, 615)]
  expect facings(lay_out(cuts, plain(1367))) == [:head_to_tail]
  expect total_length(lay_out(cuts, plain(1367))) == 6 * 457
  expect facings(lay_out(cuts, one_way(1367))) == [:upright]
  expect total_length(lay_out(cuts, one_way(1367))) == 12 * 457
}

test "a wide segment lies sideways, except on one-way fabric" {
  cuts = [segments(4, 1600, 700, 1600)]
  expect facings(lay_out(cuts, plain(1480))) == [:sideways]
  expect total_length(lay_out(cuts, plain(1480))) == 2 * 1600
  expect lay_out(cuts, one_way(1480)) fails TooWide { cut: 0 }
  expect lay_out(cuts, plain(699)) fails TooWide { cut: 0 }
}

test "segments aren't turned for nothing, and strips aren't turned at all" {
  expect facings(lay_out([segments(4, 700, 700, 600)], plain(1480))) == [:upright]
  expect facings(lay_out([strips(10, 800, 100)], plain(1480))) == [:upright]
}

// Sideways, all thirteen would fit in one row.
test "a whole strip that fits across isn't turned, even to save cloth" {
  layout = lay_out([whole_strips(13, each(600, 1100), 80)], each(plain(1100), one_way(1100)))
  expect facings(layout) == [:upright]
  expect total_length(layout) == 13 * 80
}

test "a whole strip that's too long lies sideways if its depth fits, except on one-way fabric" {
  expect facings(lay_out([whole_strips(2, 1101, each(80, 1100))], plain(1100))) == [:sideways]
  expect lay_out([whole_strips(2, 1101, 1101)], plain(1100)) fails TooWide { cut: 0 }
  expect lay_out([whole_strips(2, 1101, 80)], one_way(1100)) fails TooWide { cut: 0 }
}

test "a billion pieces may be in one stack" {
  layout = lay_out([whole_strips(1, 1_000_000_000, 1), strips(1_000_000_000, 1, 1)], plain(2))
  expect layout.map(rows => rows.groups.map(group => group.deepest_stack())) == [[1, 1_000_000_000]]
}

type Few = Int where 1 <= it <= 12

// Takes the pieces one at a time, longest and then widest first, and puts each in the first row
// that has room.
fn first_fit(cuts: [Cut], usable_width: Int) -> List<List<Size>> {
  var pieces = List<Size>(), rows = List<List<Size>>()
  for index, cut in cuts { pieces.grow_by(cut.count, index) }
  pieces.sort_by(index => (-cuts[index].piece.length, -cuts[index].piece.width))
  for piece in pieces {
    room_in = rows.find_where(row => {
      row.sum(other => cuts[other].piece.width) + cuts[piece].piece.width <= usable_width
    })

    if room_in is some(at) { rows[at].push(piece) } else { rows.push([piece]) }
  }

  rows
}

test "the rows are those of placing one piece at a time" (kinds: List<(Few, Few, Few)>) {
  cuts = kinds.map(((count, width, length)) => strips(count, width, length))
  layout = lay_out(cuts, plain(12))
  expected = first_fit(cuts, 12)
  expect each_row(layout) == expected
  expect total_length(layout) == expected.sum(row => cuts[row[0]].piece.length)
}

// What this many pieces take across the fabric, side by side, and what they take along it.
fn extent(piece: Piece, facing: Facing, count: Int) -> (Int, Int) {
  match (facing, piece.shape) {
    (:sideways, _) => (count * piece.length, piece.width)
    (:head_to_tail, :segment(pitch)) => (piece.width + (count - 1) * pitch, piece.length)
    else => (count * piece.width, piece.length)
  }
}

// Lays one piece at a time in rows of their own. Returns none if even one doesn't fit.
fn cloth_alone(cut: Cut, facing: Facing, usable_width: Int) -> Int? {
  (width, length) = extent(cut.piece, facing, 1)
  if width > usable_width { return none }
  var rows = 1, in_row = 0
  for _ in 0..cut.count {
    in_row += 1
    if extent(cut.piece, facing, in_row).0 > usable_width {
      rows += 1
      in_row = 1
    }
  }

  rows * length
}

test "segments face the way that takes the least cloth, and are turned no further on a tie" {
  for count in 1..=7 {
    for width in 1..=7 {
      for length in 1..=7 {
        for pitch in width.ceil_div(2)..=width {
          cut = segments(count, width, length, pitch)
          fitting = Facing.all.filter(facing => cloth_alone(cut, facing, 6) is not none)
          best = fitting.min_by(facing => cloth_alone(cut, facing, 6) else panic("it fits")) else {
            expect lay_out([cut], plain(6)) fails TooWide { cut: 0 }
            continue
          }

          layout = lay_out([cut], plain(6))
          expect facings(layout).all(facing => facing == best)
          expect total_length(layout) == cloth_alone(cut, best, 6)
        }
      }
    }
  }
}

// Upright, the segment would be the wider one.
test "of two pieces that are equally long as they lie, the wider goes first" {
  layout = lay_out([segments(1, 1600, 500, 1600), strips(1, 900, 1600)], plain(1480))
  expect each_row(layout) == [[1, 0]]
}

// Alone, eight segments take 7 sideways and 8 upright. But only upright is there room for the
// strips.
test "segments go back upright if that's shorter, but not on a tie or if they're too wide" {
  narrow = segments(8, 7, 1, 7)
  expect facings(lay_out([narrow, strips(4, 4, 1)], plain(11))).all(facing => facing is :upright)
  expect facings(lay_out([narrow, strips(2, 4, 1)], plain(11))) == [:sideways, :upright]

  layout = lay_out([narrow, strips(4, 4, 1), segments(1, 12, 11, 12)], plain(11))
  expect facings(layout) == [:sideways, :upright, :upright, :upright]
  expect total_length(layout) == 12 + 8
}

// The rest of this file lays small, crowded cases of every kind of piece one piece at a time.

type Kind = strip | whole_strip | segment
data CutChoice { kind: Kind, count: Few, width: Few, length: Few, nesting: Few }

fn CutChoice.cut(self) -> Cut {
  match @kind {
    :strip => strips(@count, @width, @length)
    :whole_strip => whole_strips(@count, @width, @length)
    :segment => segments(@count, @width, @length, @width - @nesting % (@width / 2 + 1))
  }
}

// How a cut's pieces face on cloth that may be turned, or none if they don't fit.
fn thriftiest(cut: Cut, usable_width: Int) -> Facing? {
  allowed: List<Facing> = match cut.piece.shape {
    :whole_strip if cut.piece.width > usable_width => [:sideways]
    :whole_strip | :strip => [:upright]
    :segment(_) => copy Facing.all
  }

  fitting = allowed.filter(facing => cloth_alone(cut, facing, usable_width) is not none)
  fitting.min_by(facing => cloth_alone(cut, facing, usable_width) else panic("it fits"))
}

// The cuts that fit across the cloth somehow.
fn cuts_from(choices: [CutChoice?], usable_width: Int) -> List<Cut> {
  cuts = choices.filter_map(choice => choice.map(chosen => chosen.cut()))
  cuts.filter(cut => thriftiest(cut, usable_width) is not none)
}

// Each place across the row holds a stack of pieces, as their positions in the cutting list.
data SlowRow { length: Int, may_stack: Bool, width: Int, places: List<List<Size>> }

// Puts each piece in the first row that has room, on the last stack or else beside it.
fn one_by_one(cuts: [Cut], facing: [Facing], usable_width: Int) -> List<SlowRow> {
  var pieces = List<Size>(), rows = List<SlowRow>()
  for index, cut in cuts { pieces.grow_by(cut.count, index) }
  sizes = List.filled_by(cuts.size, index => extent(cuts[index].piece, facing[index], 1))
  pieces.sort_by(index => (-sizes[index].1, -sizes[index].0))
  for index in pieces {
    piece = cuts[index].piece
    (width, length) = sizes[index]
    var is_placed = false
    for edit row in rows {
      edit stack = row.places[row.places.size - 1]
      is_alike = stack[0] == index
      added = if is_alike { extent(piece, facing[index], 2).0 - width } else { width }
      if row.may_stack and is_alike and (stack.size + 1) * length <= row.length {
        stack.push(index)
      } else if row.width + added <= usable_width {
        row.places.push([index])
        row.width += added
      } else {
        continue
      }

      is_placed = true
      break
    }

    if not is_placed {
      may_stack = piece.shape is :whole_strip and facing[index] is :sideways
      rows.push(SlowRow { length, may_stack, width, places: [[index]] })
    }
  }

  rows
}

test "no piece waits for a later row if an earlier one has room for it" (choices: [CutChoice?; 5]) {
  usable_width = each(5, 8, 11)
  cuts = cuts_from(choices, usable_width)
  var facing = cuts.filter_map(cut => thriftiest(cut, usable_width))
  turned = one_by_one(cuts, facing, usable_width)
  for index, cut in cuts {
    if cut.piece.shape is :segment(_) and cut.piece.width <= usable_width {
      facing[index] = :upright
    }
  }

  upright = one_by_one(cuts, facing, usable_width)
  is_shorter = upright.sum(row => row.length) < turned.sum(row => row.length)
  expected = if is_shorter { upright } else { turned }
  layout = lay_out(cuts, plain(usable_width))
  expect each_row(layout) == expected.map(row => row.places.flat_map(stack => copy stack))
  expect total_length(layout) == expected.sum(row => row.length)
  for group in layout.flat_map(rows => copy rows.groups) {
    expect group.facing
      == if is_shorter { facing[group.cut] } else { thriftiest(cuts[group.cut], usable_width) }
  }
}

test "cloth that may be turned never takes more than one-way cloth" (choices: [CutChoice?; 5]) {
  usable_width = each(5, 8, 11)
  cuts = cuts_from(choices, usable_width).filter(cut => cut.piece.width <= usable_width)
  lengths = [plain(usable_width), one_way(usable_width)].map(cloth => {
    lay_out(cuts, cloth).sum(rows => rows.count * rows.length)
  })

  expect lengths[0] <= lengths[1]
}
