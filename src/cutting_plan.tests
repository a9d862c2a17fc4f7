import math
import ./circle
import ./jobs { JobChoice }
import ./model
import ./old_estimate
import ./samples { changed, one_piece_job, small_job }

fn plan_red(source: Str) -> Plan {
  job = workshop.read(source)
  plan_color(job, "red", model.fabric_in(job, "red"))
}

test "a segment that doesn't fit is refused" {
  source = changed(small_job, [("fabrics.red.width_cm", "79.1")])
  expect plan_red(source) fails Refusal {
    message: "the M flare is 75.2 x 45.7 cm, and doesn't fit on red (75.1 cm usable, one way): "
      + "use more segments or wider fabric",
  }
}

test "a band that can't be cut in one piece is refused, with what would let it lie sideways" {
  (depth, one_way, message) = each(
    (
      "107.1",
      "false",
      "the XL band is 122.0 x 110.1 cm, and doesn't fit on red (110.0 cm usable, any way): "
        + "set one_piece to false, or use wider fabric or a shallower tier",
    ),
    (
      "107",
      "true",
      "the XL band is 122.0 x 110.0 cm, and doesn't fit on red (110.0 cm usable, one way): "
        + "set one_piece to false, or use wider fabric or fabric that isn't one-way",
    ),
    (
      "107.1",
      "true",
      "the XL band is 122.0 x 110.1 cm, and doesn't fit on red (110.0 cm usable, one way): "
        + "set one_piece to false, or use wider fabric or a shallower tier on fabric that isn't "
        + "one-way",
    ),
  )
  source = changed(one_piece_job, [
    ("sizes.M.depths_cm.0", depth),
    ("sizes.XL.depths_cm.0", depth),
    ("fabrics.red.one_way", one_way),
  ])
  expect plan_red(source) fails Refusal { message: refusal } and refusal == message
}

// The rest of this file makes up whole jobs, and checks their rows against the spec's own words.

test "a color is refused exactly when one of its pieces can't be cut" (choice: JobChoice) {
  job = choice.job()
  for color, fabric in job.fabrics {
    if model.can_cut(job, color) {
      expect plan_color(job, color, fabric) succeeds
    } else {
      expect plan_color(job, color, fabric) fails Refusal { .. }
    }
  }
}

// Every piece in a plan's rows that's labeled with this size and tier.
fn pieces_for(plan: Plan, size: Str, tier: Str) -> List<Piece> {
  var pieces = List<Piece>()
  for rows in plan.rows {
    for group in rows.groups {
      cut = plan.cuts[group.cut]
      if cut.size == size and cut.tier == tier {
        pieces.grow_by(rows.count * group.count, group.piece)
      }
    }
  }

  pieces
}

test "the rows make exactly the skirts that were ordered" (choice: JobChoice) {
  job = choice.job()
  seam = job.design.seam_cm.units
  for color, fabric in job.fabrics {
    if not model.can_cut(job, color) { continue }
    plan = plan_color(job, color, fabric)
    for size, measurements in job.sizes {
      var edge: Int = measurements.waist_cm.units
      for index, tier in job.design.tiers {
        orders = job.orders.values().filter(order => order.colors[index] == color)
        skirts = orders.sum(order => order.skirts.get(size) else 0)
        pieces = pieces_for(plan, size, tier.title())
        depth = measurements.depths_cm[index].units
        below = if index + 1 == job.design.tiers.size { job.design.hem_cm.units } else { seam }
        match tier {
          :ruffle(ruffle) => {
            edge = (edge * ruffle.fullness.units + 99) / 100
            expect pieces.sum(piece => piece.width) - pieces.size * 2 * seam == skirts * edge
            expect pieces.all(piece => piece.length == seam + depth + below)
            if ruffle.one_piece { expect pieces.size == skirts }
          }
          :circle(ring) => {
            box = circle.segment(ring, edge, depth, seam, below) else panic("it's small")
            segment = Piece { shape: :segment(box.pitch), width: box.width, length: box.length }
            expect pieces == List.filled(skirts * ring.segments, segment)
            widening = F64(ring.degrees * depth) * math.pi / 180.0
            edge += widening.ceil().to_int() else panic("it's small")
          }
        }
      }
    }
  }
}

test "rows stay within the selvages, and nothing is turned on one-way fabric" (choice: JobChoice) {
  job = choice.job()
  for color, fabric in job.fabrics {
    if not model.can_cut(job, color) { continue }
    for rows in plan_color(job, color, fabric).rows {
      var across: Int = fabric.selvage_cm.units
      for group in rows.groups {
        expect group.facing == :upright or not fabric.one_way
        piece = group.piece
        for nth in 0..group.count by group.per_stack {
          across += match (group.facing, piece.shape) {
            (:sideways, _) => piece.length
            (:head_to_tail, :segment(pitch)) if nth > 0 => pitch
            else => piece.width
          }
        }
      }

      expect across <= fabric.width_cm.units - fabric.selvage_cm.units
    }
  }
}

test "one_piece changes neither the old estimate nor the pieces of other tiers" (
  choice: JobChoice,
) {
  job = choice.job()
  var joined = job, whole_tiers = Set<Int>()
  for index, edit tier in joined.design.tiers {
    if edit tier is :ruffle(ruffle) and ruffle.one_piece {
      ruffle.one_piece = false
      whole_tiers.add(index)
    }
  }

  expect old_estimate.purchases(job) == old_estimate.purchases(joined)
  for color, fabric in job.fabrics {
    if model.needs(joined, color) is none { continue }
    others = [job, joined].map(each => {
      cutting_list.for_fabric(each, color, fabric)
        .filter(cut => not whole_tiers.has(cut.tier_index))
    })

    expect others[0] == others[1]
  }
}
