import math
import ./circle
import ./cutting_list { Piece }
import ./old_estimate { OldEstimator }
import ./samples { small_job, small_job_with }
import ./shortfall
import ./units { Centimeters, Count, LengthCm }
import ./workshop { Circle, Design, Order, Ratio, Ruffle, SkirtSize, Tier }

// Red has twelve segments in rows of their own. Gold has twelve full strips, and three short ones
// that take two more rows.
test "each color's rows are set beside its old estimate" {
  purchases = compare(workshop.read(small_job))
  expect purchases.map(each => (each.plan.color, each.old_length, each.plan.length))
    == [("red", 1940, 12 * 457), ("gold", 2550, 14 * 180)]
  expect purchases.map(each => each.is_short()) == [true, false]
}

test "exactly enough isn't short, and a millimeter less is" {
  OldEstimator.estimate.answer_next(:ok(Map.of_pairs([("red", 5484), ("gold", 2519)])))
  expect compare(workshop.read(small_job)).map(each => each.is_short()) == [false, true]
}

test "a segment that doesn't fit is refused" {
  job = workshop.read(small_job_with(`"width_cm": 140`, `"width_cm": 79.1`))
  expect compare(job) fails Refusal {
    message: "the M flare is 75.2 x 45.7 cm, and doesn't fit on red (75.1 cm usable, one way): "
      + "use more segments or wider fabric",
  }
}

test "a total that's too long to count is refused before Python sees it" {
  source = small_job_with("[40, 15]", "[40, 99000000]").replace(`"M": 2`, `"M": 2000000`)
  expect compare(workshop.read(source)) fails Refusal { message: "there's too much gold to count" }
  expect OldEstimator.estimate never called
}

// The rest of this file makes up whole jobs, and checks their rows against the spec's own words.
type Few = Int where 0 <= it <= 3
type TierCount = Int where 1 <= it <= 3
type Stretch = Int where 0 <= it <= 400

data TierChoice { is_circle: Bool, amount: Few, depth: Stretch }
data OrderChoice { is_red: [Bool; 3], small: Few, large: Few }
data FabricChoice { extra_width: Stretch, selvage: Few, one_way: Bool }

data JobChoice {
  tiers: [TierChoice; 3],
  tier_count: TierCount,
  seam: Few,
  hem: Few,
  waist: Stretch,
  red: FabricChoice,
  gold: FabricChoice,
  orders: [OrderChoice; 3],
}

fn cm(millimeters: Int) -> Centimeters { Centimeters.units(millimeters) }

fn TierChoice.tier(self, name: Text) -> Tier {
  if @is_circle {
    return :circle(Circle { name, degrees: 90 + 90 * @amount, segments: 8 + @amount })
  }

  :ruffle(Ruffle { name, fullness: Ratio.units(100 + 17 * @amount) })
}

fn FabricChoice.fabric(self) -> Fabric {
  Fabric { width_cm: cm(1500 + @extra_width), selvage_cm: cm(7 * @selvage), one_way: @one_way }
}

fn JobChoice.job(self) -> Workshop {
  count = @tier_count
  depths_cm: List<LengthCm> = List.filled_by(count, index => cm(1 + @tiers[index].depth))
  var orders = Map<Text, Order>()
  for index, order in @orders {
    var skirts = Map<Text, Count>()
    if order.small > 0 { skirts["S"] = order.small }
    if order.large > 0 { skirts["L"] = order.large }
    colors: List<Text> = order.is_red[..count].map(is_red => if is_red { "red" } else { "gold" })
    orders["order {index}"] = Order { colors, skirts }
  }

  Workshop {
    design: Design {
      seam_cm: cm(5 * @seam),
      hem_cm: cm(9 * @hem),
      tiers: List.filled_by(count, index => @tiers[index].tier("tier {index}")),
    },
    sizes: Map.of_pairs([
      ("S", SkirtSize { waist_cm: cm(400 + @waist), depths_cm }),
      ("L", SkirtSize { waist_cm: cm(900 + @waist), depths_cm }),
    ]),
    fabrics: Map.of_pairs([("red", @red.fabric()), ("gold", @gold.fabric())]),
    orders,
  }
}

// Every piece in a plan's rows that's labeled with this size and tier.
fn pieces_for(plan: Plan, size: Str, tier: Str) -> List<Piece> {
  var pieces = List<Piece>()
  for rows in plan.rows {
    for group in rows.groups {
      cut = plan.cuts[group.cut]
      if cut.size == size and cut.tier == tier {
        pieces.grow_by(rows.count * group.count, group.piece)
      }
    }
  }

  pieces
}

test "the rows make exactly the skirts that were ordered" (choice: JobChoice) {
  job = choice.job()
  seam = job.design.seam_cm.units
  for color, fabric in job.fabrics {
    plan = plan_color(job, color, fabric)
    for size, measurements in job.sizes {
      var edge: Int = measurements.waist_cm.units
      for index, tier in job.design.tiers {
        orders = job.orders.values().filter(order => order.colors[index] == color)
        skirts = orders.sum(order => order.skirts.get(size) else 0)
        pieces = pieces_for(plan, size, tier.title())
        depth = measurements.depths_cm[index].units
        below = if index + 1 == job.design.tiers.size { job.design.hem_cm.units } else { seam }
        match tier {
          :ruffle(ruffle) => {
            edge = (edge * ruffle.fullness.units + 99) / 100
            expect pieces.sum(piece => piece.width) - pieces.size * 2 * seam == skirts * edge
            expect pieces.all(piece => piece.length == seam + depth + below)
          }
          :circle(ring) => {
            box = circle.segment(ring, edge, depth, seam, below) else panic("it's small")
            segment = Piece { shape: :segment(box.pitch), width: box.width, length: box.length }
            expect pieces == List.filled(skirts * ring.segments, segment)
            widening = F64(ring.degrees * depth) * math.pi / 180.0
            edge += widening.ceil().to_int() else panic("it's small")
          }
        }
      }
    }
  }
}

test "rows stay within the selvages, and nothing is turned on one-way fabric" (choice: JobChoice) {
  job = choice.job()
  for color, fabric in job.fabrics {
    for rows in plan_color(job, color, fabric).rows {
      var across: Int = fabric.selvage_cm.units
      for group in rows.groups {
        expect group.facing == :upright or not fabric.one_way
        piece = group.piece
        for nth in 0..group.count {
          across += match (group.facing, piece.shape) {
            (:sideways, _) => piece.length
            (:head_to_tail, :segment(pitch)) if nth > 0 => pitch
            else => piece.width
          }
        }
      }

      expect across <= fabric.width_cm.units - fabric.selvage_cm.units
    }
  }
}

test "the cloth holds the area that Python counted, and orders are short when it is" (
  choice: JobChoice,
) {
  job = choice.job()
  for each in compare(job) {
    plan = each.plan
    width = (job.fabrics.get(plan.color) else panic("the job has that color")).width_cm.units

    // This undoes the old estimate's rounding to a centimeter, and its tenth.
    expect 11 * plan.length * plan.cloth.usable_width >= 10 * (each.old_length - 10) * width
    expect each.is_short() == not shortfall.losses(plan.cuts, plan.rows, each.old_length).is_empty()
    expect shortfall.losses(plan.cuts, plan.rows, plan.length) == []
  }
}
