// Lists the pieces that have to be cut from one fabric. Pieces for the same tier of the same size
// are interchangeable, so they're pooled across orders.
import ./circle
import ./labels
import ./names { Name }
import ./ruffle
import ./units { Allowance, Count, Length }
import ./workshop { Design, Fabric, Order, Refusal, SkirtSize, Workshop }

// A whole strip is all of a `one_piece` tier, so it may be longer than the fabric is wide.
pub type Shape = strip | whole_strip | segment(pitch: Length)

// Measured upright, with its allowances: `width` across the fabric and `length` along it.
pub data Piece { shape: Shape, width: Length, length: Length }

// An order's part of a Cut.
pub data Share { order: Text, pieces: Count }

// `count` pieces that are all alike, of which each skirt takes `per_skirt`. `shares` divides them
// among the orders, in the job's order. `tier_index` is their tier's place in the design.
pub data Cut {
  size: Text,
  tier: Text,
  tier_index: Size,
  piece: Piece,
  per_skirt: Count,
  count: Count,
  shares: List<Share>,
}

pub fn Cut.label(self) -> Text { labels.label(@size, @tier) }

table Problem | message: Str {
  too_long    | "would be over 1,000 km long"
  too_many    | "would take over a billion pieces"
  all_seam    | "can't be cut, since its joining seams take up the whole usable width"
}

// The skirts of one order that have some tier of some size in this color.
data Wanted { order: Text, skirts: Count }

// An order's skirts of this size, if it has any and asks for that tier in this color.
spec fn asked_for(name: Text, order: Order, color: Str, size: Text, tier_index: Int) -> [Wanted] {
  if order.colors.get(tier_index) is some(tier_color)
      and tier_color == color
      and order.skirts.get(size) is some(skirts) {
    [Wanted { order: name, skirts }]
  } else {
    []
  }
}

spec fn who_wants(
  orders: [MapEntry<Name, Order>],
  color: Str,
  size: Text,
  tier_index: Int,
) -> [Wanted] {
  orders.flat_map(entry => asked_for(entry.key, entry.value, color, size, tier_index))
}

// Each of these orders gets `per_skirt` pieces for each of its skirts, and there are no others.
spec fn is_shared_among(cut: Cut, wanted: [Wanted]) -> Bool {
  cut.count == cut.shares.sum(share => share.pieces)
    and cut.shares.size == wanted.size
    and every nth, share in cut.shares {
      share.order == wanted[nth].order and share.pieces == wanted[nth].skirts * cut.per_skirt
    }
}

// What one skirt of this size takes from the list for this tier.
spec fn one_skirt(cuts: [Cut], size: Text, tier_index: Int) -> [(Piece, Count)] {
  cuts
    .filter(cut => cut.size == size and cut.tier_index == tier_index)
    .map(cut => (cut.piece, cut.per_skirt))
}

// The cut is named for its tier, and is shared among just the orders that want it.
spec fn is_ordered(cut: Cut, job: Workshop, color: Str) -> Bool {
  is_shared_among(cut, who_wants(job.orders.entry_list(), color, cut.size, cut.tier_index))
    and job.design.tiers.get(cut.tier_index) is some(tier)
    and cut.tier == tier.title()
}

spec fn has_whole_tier(
  cuts: [Cut],
  job: Workshop,
  size: Text,
  tier_index: Int,
  usable_width: Int,
) -> Bool {
  job.sizes.get(size) is some(measured)
    and makes_tier(
      one_skirt(cuts, size, tier_index),
      job.design,
      measured,
      tier_index,
      usable_width,
    )
}

// The list has all that the orders need in this color, and nothing else.
pub spec fn is_list_for(cuts: [Cut], job: Workshop, color: Str, usable_width: Int) -> Bool {
  (every cut in cuts { is_ordered(cut, job, color) }) and every size: Text {
    every tier_index: Size {
      who_wants(job.orders.entry_list(), color, size, tier_index).is_empty()
        or has_whole_tier(cuts, job, size, tier_index, usable_width)
    }
  }
}

pub fn for_fabric(job: Workshop, color: Str, fabric: Fabric) -> List<Cut> {
  claim if succeeds { is_list_for(result, job, color, fabric.usable_width()) }

  var cuts = List<Cut>()
  tiers = tiers_in_color(job, color)
  for (size, tier_index), wanted in tiers {
    invariant every cut in cuts { is_ordered(cut, job, color) }
    invariant every name: Text {
      every index: Size {
        if tiers.has((name, index)) and not _rest.has((name, index)) {
          has_whole_tier(cuts, job, name, index, fabric.usable_width())
        } else {
          one_skirt(cuts, name, index).is_empty()
        }
      }
    }

    more = tier_cuts(job, size, tier_index, wanted, fabric.usable_width()) catch problem {
      label = labels.label(size, job.design.tiers[tier_index].title())
      fail Refusal { message: "the {label} in {color} {problem.message}" }
    }

    // The new cuts are all for this size and tier, so they leave the others as they were.
    prove every name: Text {
      every index: Size {
        one_skirt(cuts + more, name, index)
          == if name == size and index == tier_index {
            one_skirt(more, name, index)
          } else {
            one_skirt(cuts, name, index)
          }
      }
    }

    cuts.append(more)
  }

  cuts
}

spec fn listed(wanted: Map<(Text, Size), List<Wanted>>, size: Text, tier_index: Size) -> [Wanted] {
  if wanted.get((size, tier_index)) is some(orders) { orders } else { [] }
}

// Says who wants this color, for each size's name and tier's index.
fn tiers_in_color(job: Workshop, color: Str) -> Map<(Text, Size), List<Wanted>> {
  claim every size: Text {
    every tier_index: Size {
      listed(result, size, tier_index)
        == who_wants(job.orders.entry_list(), color, size, tier_index)
    }
  }

  var wanted = Map<(Text, Size), List<Wanted>>()
  for name, order in job.orders {
    invariant every size: Text {
      every tier_index: Size {
        listed(wanted, size, tier_index) == who_wants(
          job.orders.entry_list()[..job.orders.size - _rest.size()],
          color,
          size,
          tier_index,
        )
      }
    }

    add_order(edit wanted, name, order, color)
  }

  wanted
}

fn add_order(edit wanted: Map<(Text, Size), List<Wanted>>, name: Text, order: Order, color: Str) {
  claim every size: Text {
    every tier_index: Size {
      listed(wanted, size, tier_index)
        == listed(old wanted, size, tier_index) + asked_for(name, order, color, size, tier_index)
    }
  }

  for tier_index, tier_color in order.colors {
    invariant every size: Text {
      every index: Size {
        listed(wanted, size, index)
          == listed(old wanted, size, index)
            + if index < tier_index { asked_for(name, order, color, size, index) } else { [] }
      }
    }

    if tier_color != color { continue }
    for size, skirts in order.skirts {
      invariant every other: Text {
        every index: Size {
          listed(wanted, other, index)
            == listed(old wanted, other, index)
              + if index < tier_index or (index == tier_index and not _rest.has(other)) {
                asked_for(name, order, color, other, index)
              } else {
                []
              }
        }
      }

      wanted.get_or_insert((size, tier_index), []).push(Wanted { order: name, skirts })
    }
  }
}

// The pieces in one tier of one size, pooled across the orders that want it.
fn tier_cuts(
  job: Workshop,
  size: Text,
  tier_index: Size,
  wanted: [Wanted],
  usable_width: Length,
) -> List<Cut> {
  require not wanted.is_empty()
  claim if succeeds { has_whole_tier(result, job, size, tier_index, usable_width) }
  claim if succeeds {
    every cut in result {
      cut.size == size
        and cut.tier_index == tier_index
        and cut.tier == job.design.tiers[tier_index].title()
        and is_shared_among(cut, wanted)
    }
  }

  tier = job.design.tiers[tier_index].title()
  pieces = tier_pieces(job.design, job.size_named(size), tier_index, usable_width)
  var cuts = List<Cut>()
  for nth, (piece, per_skirt) in pieces {
    invariant one_skirt(cuts, size, tier_index) == pieces[..nth]

    shares = share_out(per_skirt, wanted)
    count = Count.of(shares.sum(share => share.pieces)) else fail Problem.too_many
    cuts.push(Cut { size, tier, tier_index, piece, per_skirt, count, shares })
  }

  cuts
}

fn share_out(per_skirt: Count, wanted: [Wanted]) -> List<Share> {
  claim if succeeds {
    result.size == wanted.size and every nth, share in result {
      share.order == wanted[nth].order and share.pieces == wanted[nth].skirts * per_skirt
    }
  }

  wanted.map(each => Share {
    order: each.order,
    pieces: Count.of(each.skirts * per_skirt) else fail Problem.too_many,
  })
}

// The waist, or the lower edge once `tier_count` tiers are sewn on. It's none if that's too long.
spec fn finished_edge(design: Design, size: SkirtSize, tier_count: Int) -> Length? {
  if tier_count <= 0 { return size.waist_cm.units }
  above = try finished_edge(design, size, tier_count - 1)
  depth = try size.depths_cm.get(tier_count - 1)
  match try design.tiers.get(tier_count - 1) {
    :ruffle(gathered) => Length.of((above * gathered.fullness.units + 99) / 100)
    :circle(ring) => circle.lower_edge(ring, above, depth.units)
  }
}

// These pieces are the whole of this tier for one skirt, with nothing over and no needless strip.
spec fn makes_tier(
  pieces: [(Piece, Count)],
  design: Design,
  size: SkirtSize,
  tier_index: Int,
  usable_width: Int,
) -> Bool {
  tier = design.tiers.get(tier_index) else return false
  depth = size.depths_cm.get(tier_index) else return false
  seam = design.seam_cm.units
  below = if tier_index + 1 < design.tiers.size { seam } else { design.hem_cm.units }
  match tier {
    :ruffle(gathered) => {
      full_length = finished_edge(design, size, tier_index + 1) else return false
      pieces.sum(((strip, count)) => count * (strip.width - 2 * seam)) == full_length
        and (pieces.sum(((_, count)) => count) - 1) * (usable_width - 2 * seam) < full_length
        and (not gathered.one_piece or pieces.sum(((_, count)) => count) == 1)
        and every (strip, _) in pieces {
          (if gathered.one_piece { strip.shape is :whole_strip } else { strip.shape is :strip })
            and strip.width > 2 * seam
            and strip.length == seam + depth.units + below
        }
    }
    :circle(ring) => {
      upper_edge = finished_edge(design, size, tier_index) else return false
      box = circle.segment(ring, upper_edge, depth.units, seam, below) else return false
      pieces == [
        (Piece { shape: :segment(box.pitch), width: box.width, length: box.length }, ring.segments),
      ]
    }
  }
}

// The pieces in one tier of one skirt, each with how many there are of it.
fn tier_pieces(
  design: Design,
  size: SkirtSize,
  tier_index: Size,
  usable_width: Length,
) -> List<(Piece, Count)> {
  require size.depths_cm.size == design.tiers.size
  claim if succeeds { makes_tier(result, design, size, tier_index, usable_width) }

  // A strip is never the reason that a job doesn't fit its fabric, unless it has to be whole.
  claim if succeeds {
    every (piece, _) in result { piece.shape is not :strip or piece.width <= usable_width }
  }

  seam: Allowance = design.seam_cm.units
  below: Allowance = if tier_index == design.tiers.size - 1 { design.hem_cm.units } else { seam }
  depth: Length = size.depths_cm[tier_index].units
  match design.tiers[tier_index] {
    :ruffle(gathered) => {
      full_length = edge_below(design, size, tier_index + 1)
      length = Length.of(seam + depth + below) else fail Problem.too_long
      if gathered.one_piece {
        width = Length.of(full_length + 2 * seam) else fail Problem.too_long
        return [(Piece { shape: :whole_strip, width, length }, 1)]
      }

      strips = ruffle.strips(full_length, seam, usable_width) else fail Problem.all_seam
      strips.map(each => (Piece { shape: :strip, width: each.width, length }, each.count))
    }
    :circle(ring) => {
      upper_edge = edge_below(design, size, tier_index)
      box = circle.segment(ring, upper_edge, depth, seam, below) else fail Problem.too_long
      [(Piece { shape: :segment(box.pitch), width: box.width, length: box.length }, ring.segments)]
    }
  }
}

// The finished length of the skirt's lower edge, once its first `tier_count` tiers are sewn on.
fn edge_below(design: Design, size: SkirtSize, tier_count: Size) -> Length {
  require size.depths_cm.size == design.tiers.size
  claim if succeeds { finished_edge(design, size, tier_count) == result }

  var edge: Length = size.waist_cm.units
  for index, tier in design.tiers[..tier_count] {
    invariant finished_edge(design, size, index) == edge

    lower_edge = match tier {
      :ruffle(gathered) => ruffle.full_length(edge, gathered.fullness)
      :circle(ring) => circle.lower_edge(ring, edge, size.depths_cm[index].units)
    }

    edge = lower_edge else fail Problem.too_long
  }

  edge
}
