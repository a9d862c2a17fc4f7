// Cuts the rows on a page that's been read back, and matches their pieces with the plain model's.
import ./model { Pattern }
import ./page { Listing, Pieces }
import ./workshop { Workshop }

pub fn needs_of(job: Workshop, color: Str) -> List<model.Needs> {
  model.needs(job, color) else panic("the job can be cut")
}

// Finds which of the `needed` pieces a line stands for.
pub fn pattern_of(pieces: Pieces, needed: Map<Pattern, Int>) -> Pattern {
  upright = if pieces.turn is :sideways {
    (pieces.along, pieces.across)
  } else {
    (pieces.across, pieces.along)
  }

  patterns = needed.keys()
  patterns.first_where(each => each.label == pieces.label and (each.width, each.length) == upright)
    else panic("nobody needs {pieces}")
}

pub fn all_needed(job: Workshop, color: Str) -> Map<Pattern, Int> {
  model.tally(needs_of(job, color).flat_map(order => copy order.pieces))
}

// Cuts the rows one by one, and counts the pieces that end within the cloth.
pub fn cut_from(cloth: Int, listing: Listing, needed: Map<Pattern, Int>) -> Map<Pattern, Int> {
  var cut = Map<Pattern, Int>(), start = 0
  for rows in listing.rows {
    for _ in rows.first..=rows.last {
      for pieces in rows.pieces {
        pattern = pattern_of(pieces, needed)
        for stack in pieces.stacks() {
          for nth in 1..=stack {
            if start + nth * pieces.along <= cloth { cut.increment(pattern) }
          }
        }
      }

      start += rows.length
    }
  }

  cut
}
