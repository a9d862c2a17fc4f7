// A ruffle is a ring of strips, cut across the fabric and joined end to end. A ring has as many
// joins as strips, so each strip loses a seam allowance at both ends.
import ./units { Allowance, Count, Length }
import ./workshop { Fullness }

// A sliver is hard to sew, so a last strip that would show less than this borrows from another.
const shortest_strip = 100

// `count` strips that are each cut `width` across the fabric.
pub data Strips { width: Length, count: Count }

// The length of a ruffle before it's gathered onto `edge`, or none if that's too long to count.
pub fn full_length(edge: Length, fullness: Fullness) -> Length? {
  claim (result is none) == (edge * fullness.units > 100 * units.largest)
  claim if result is some(full) { 100 * (full - 1) < edge * fullness.units <= 100 * full }

  Length.of((edge * fullness.units).ceil_div(100))
}

// Returns none if the seams would take up the whole width of the fabric.
pub fn strips(full: Length, seam: Allowance, usable_width: Length) -> List<Strips>? {
  claim (result is none) == (usable_width <= 2 * seam)
  claim if result is some(cut) {
    cut.sum(each => each.count * (each.width - 2 * seam)) == full
  }

  claim if result is some(cut) {
    every each in cut { 2 * seam < each.width <= usable_width }
  }

  // No cloth goes on a needless strip: one fewer couldn't reach.
  claim if result is some(cut) {
    (cut.sum(each => each.count) - 1) * (usable_width - 2 * seam) < full
  }

  span = usable_width - 2 * seam  // This much of a full-width strip shows once it's joined.
  if span <= 0 { return none }

  whole = full / span
  rest = full % span
  if whole == 0 { return [Strips { width: rest + 2 * seam, count: 1 }] }
  if rest == 0 { return [Strips { width: usable_width, count: whole }] }

  borrowed = min(shortest_strip, span / 2) - rest
  if borrowed <= 0 {
    return [
      Strips { width: usable_width, count: whole },
      Strips { width: rest + 2 * seam, count: 1 },
    ]
  }

  lender = Strips { width: usable_width - borrowed, count: 1 }
  last = Strips { width: rest + borrowed + 2 * seam, count: 1 }
  if whole == 1 { return [lender, last] }
  [Strips { width: usable_width, count: whole - 1 }, lender, last]
}
