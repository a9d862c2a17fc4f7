// Lists the pieces that have to be cut from one fabric. Pieces for the same tier of the same size
// are interchangeable, so they're pooled across orders.
import ./circle
import ./ruffle
import ./units { Allowance, Count, Length }
import ./workshop { Design, Fabric, Refusal, SkirtSize, Workshop }

pub type Shape = strip | segment(pitch: Length)

// Measured upright, with its allowances: `width` across the fabric and `length` along it.
pub data Piece { shape: Shape, width: Length, length: Length }

// An order's part of a Cut.
pub data Share { order: Text, pieces: Count }

// `count` pieces that are all alike. `shares` divides them among the orders, in the job's order.
pub data Cut { size: Text, tier: Text, piece: Piece, count: Count, shares: List<Share> }

pub fn Cut.label(self) -> Text { "{@size} {@tier}" }

table Problem | message: Str {
  too_long    | "would be over 1,000 km long"
  too_many    | "would take over a billion pieces"
  all_seam    | "can't be cut, since its joining seams take up the whole usable width"
}

// The skirts of one order that have some tier of some size in this color.
data Wanted { order: Text, skirts: Count }

pub fn for_fabric(job: Workshop, color: Str, fabric: Fabric) -> List<Cut> {
  var cuts = List<Cut>()
  for (size, tier_index), wanted in tiers_in_color(job, color) {
    tier = job.design.tiers[tier_index].title()
    {
      pieces = tier_pieces(job.design, job.size_named(size), tier_index, fabric.usable_width())
      for (piece, per_skirt) in pieces { cuts.push(pool(size, tier, piece, per_skirt, wanted)) }
    } catch problem {
      fail Refusal { message: "the {size} {tier} in {color} {problem.message}" }
    }
  }

  cuts
}

// Says who wants this color, for each size's name and tier's index.
fn tiers_in_color(job: Workshop, color: Str) -> Map<(Text, Size), List<Wanted>> {
  var wanted = Map<(Text, Size), List<Wanted>>()
  for name, order in job.orders {
    for tier_index, tier_color in order.colors {
      if tier_color != color { continue }
      for size, skirts in order.skirts {
        wanted.get_or_insert((size, tier_index), []).push(Wanted { order: name, skirts })
      }
    }
  }

  wanted
}

fn pool(size: Str, tier: Str, piece: Piece, per_skirt: Count, wanted: [Wanted]) -> Cut {
  require not wanted.is_empty()

  var shares = List<Share>()
  for each in wanted {
    pieces = Count.of(each.skirts * per_skirt) else fail Problem.too_many
    shares.push(Share { order: each.order, pieces })
  }

  count = Count.of(shares.sum(share => share.pieces)) else fail Problem.too_many
  Cut { size, tier, piece, count, shares }
}

// The waist, or the lower edge once `tier_count` tiers are sewn on. It's none if that's too long.
spec fn finished_edge(design: Design, size: SkirtSize, tier_count: Int) -> Length? {
  if tier_count <= 0 { return size.waist_cm.units }
  above = try finished_edge(design, size, tier_count - 1)
  depth = try size.depths_cm.get(tier_count - 1)
  match try design.tiers.get(tier_count - 1) {
    :ruffle(gathered) => Length.of((above * gathered.fullness.units + 99) / 100)
    :circle(ring) => circle.lower_edge(ring, above, depth.units)
  }
}

// These pieces are the whole of this tier for one skirt, with nothing over.
spec fn makes_tier(
  pieces: [(Piece, Count)],
  design: Design,
  size: SkirtSize,
  tier_index: Int,
) -> Bool {
  tier = design.tiers.get(tier_index) else return false
  depth = size.depths_cm.get(tier_index) else return false
  seam = design.seam_cm.units
  below = if tier_index + 1 < design.tiers.size { seam } else { design.hem_cm.units }
  match tier {
    :ruffle(_) => {
      full_length = finished_edge(design, size, tier_index + 1) else return false
      pieces.sum(((strip, count)) => count * (strip.width - 2 * seam)) == full_length
        and every (strip, _) in pieces {
          strip.shape is :strip
            and strip.width > 2 * seam
            and strip.length == seam + depth.units + below
        }
    }
    :circle(ring) => {
      upper_edge = finished_edge(design, size, tier_index) else return false
      box = circle.segment(ring, upper_edge, depth.units, seam, below) else return false
      pieces == [
        (Piece { shape: :segment(box.pitch), width: box.width, length: box.length }, ring.segments),
      ]
    }
  }
}

// The pieces in one tier of one skirt, each with how many there are of it.
fn tier_pieces(
  design: Design,
  size: SkirtSize,
  tier_index: Size,
  usable_width: Length,
) -> List<(Piece, Count)> {
  require size.depths_cm.size == design.tiers.size
  claim if succeeds { makes_tier(result, design, size, tier_index) }

  // A strip is never the reason that a job doesn't fit its fabric.
  claim if succeeds {
    every (piece, _) in result { piece.shape is :segment(_) or piece.width <= usable_width }
  }

  seam: Allowance = design.seam_cm.units
  below: Allowance = if tier_index == design.tiers.size - 1 { design.hem_cm.units } else { seam }
  depth: Length = size.depths_cm[tier_index].units
  match design.tiers[tier_index] {
    :ruffle(_) => {
      full_length = edge_below(design, size, tier_index + 1)
      length = Length.of(seam + depth + below) else fail Problem.too_long
      strips = ruffle.strips(full_length, seam, usable_width) else fail Problem.all_seam
      strips.map(each => (Piece { shape: :strip, width: each.width, length }, each.count))
    }
    :circle(ring) => {
      upper_edge = edge_below(design, size, tier_index)
      box = circle.segment(ring, upper_edge, depth, seam, below) else fail Problem.too_long
      [(Piece { shape: :segment(box.pitch), width: box.width, length: box.length }, ring.segments)]
    }
  }
}

// The finished length of the skirt's lower edge, once its first `tier_count` tiers are sewn on.
fn edge_below(design: Design, size: SkirtSize, tier_count: Size) -> Length {
  require size.depths_cm.size == design.tiers.size
  claim if succeeds { finished_edge(design, size, tier_count) == result }

  var edge: Length = size.waist_cm.units
  for index, tier in design.tiers[..tier_count] {
    invariant finished_edge(design, size, index) == edge

    lower_edge = match tier {
      :ruffle(gathered) => ruffle.full_length(edge, gathered.fullness)
      :circle(ring) => circle.lower_edge(ring, edge, size.depths_cm[index].units)
    }

    edge = lower_edge else fail Problem.too_long
  }

  edge
}
