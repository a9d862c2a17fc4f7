// A slow, plain account of what the skirts need, written from SPEC.md, README.md and NOTES.md. It
// shares only `circle.segment` with the program, which circle.tests checks against an outline.
import math
import ./circle
import ./workshop { Fabric, SkirtSize, Workshop }

// A piece as it's measured upright. Only a segment has a pitch.
pub data Pattern { label: Text, width: Int, length: Int, pitch: Int?, one_piece: Bool = false }

// Every piece that an order needs in one color, one by one.
pub data Needs { order: Text, pieces: List<Pattern> }

// Returns none if the seams leave nothing of some strip.
pub fn needs(job: Workshop, color: Str) -> List<Needs>? {
  var all = List<Needs>()
  for name, order in job.orders {
    var pieces = List<Pattern>()
    for size, skirts in order.skirts {
      for tier, tier_color in order.colors {
        if tier_color != color { continue }
        for _ in 0..skirts {
          pieces.append(try one_tier(job, size, tier, fabric_in(job, color)))
        }
      }
    }

    all.push(Needs { order: name, pieces })
  }

  all
}

pub fn can_cut(job: Workshop, color: Str) -> Bool {
  fabric = fabric_in(job, color)
  orders = needs(job, color) else return false
  orders.all(order => order.pieces.all(piece => {
    piece.width <= between_selvages(fabric)
      or (may_lie_sideways(piece, fabric) and piece.length <= between_selvages(fabric))
  }))
}

pub fn may_lie_sideways(piece: Pattern, fabric: Fabric) -> Bool {
  not fabric.one_way
    and (piece.pitch is not none or (piece.one_piece and piece.width > between_selvages(fabric)))
}

pub fn fabric_in(job: Workshop, color: Str) -> Fabric {
  job.fabrics.get(color) else panic("the job has that color")
}

pub fn between_selvages(fabric: Fabric) -> Int {
  fabric.width_cm.units - fabric.selvage_cm.units - fabric.selvage_cm.units
}

// How many there are of each piece.
pub fn tally(pieces: [Pattern]) -> Map<Pattern, Int> {
  var counts = Map<Pattern, Int>()
  for piece in pieces { counts.increment(piece) }
  counts
}

// The waist, and then the finished lower edge of each tier.
fn edges(job: Workshop, size: SkirtSize) -> List<Int> {
  var found: List<Int> = [size.waist_cm.units]
  for index, tier in job.design.tiers {
    above = found[index]
    found.push(match tier {
      :ruffle(ruffle) => (above * ruffle.fullness.units + 99) / 100
      :circle(ring) => {
        widening = F64(ring.degrees * size.depths_cm[index].units) * math.pi / 180.0
        above + (widening.ceil().to_int() else panic("it's small"))
      }
    })
  }

  found
}

fn one_tier(job: Workshop, size_name: Str, index: Size, fabric: Fabric) -> List<Pattern>? {
  size = job.sizes.get(size_name) else panic("the job has that size")
  seam = job.design.seam_cm.units
  below = if index + 1 == job.design.tiers.size { job.design.hem_cm.units } else { seam }
  depth = size.depths_cm[index].units
  match job.design.tiers[index] {
    :ruffle(ruffle) => {
      full = edges(job, size)[index + 1]
      shown: List<Int> = if ruffle.one_piece {
        [full]
      } else {
        try strips_shown(full, between_selvages(fabric) - 2 * seam)
      }

      shown.map(part => Pattern {
        label: "{size_name} {ruffle.name}",
        width: seam + part + seam,
        length: seam + depth + below,
        pitch: none,
        one_piece: ruffle.one_piece,
      })
    }
    :circle(ring) => {
      box = circle.segment(ring, edges(job, size)[index], depth, seam, below)
        else panic("it's small")
      label = "{size_name} {ring.name}"
      List.filled(ring.segments, Pattern {
        label,
        width: box.width,
        length: box.length,
        pitch: box.pitch,
      })
    }
  }
}

// How much of each strip shows once they're joined, when `span` of a full width would.
fn strips_shown(full: Int, span: Int) -> List<Int>? {
  if span <= 0 { return none }
  var shown = List<Int>(), left = full
  while left > 0 {
    shown.push(min(left, span))
    left -= span
  }

  last = shown.size - 1
  while last > 0 and shown[last] < 100 and shown[last] < span / 2 {
    shown[last - 1] -= 1
    shown[last] += 1
  }

  shown
}
