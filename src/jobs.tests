// Makes up whole jobs for the generated tests. They're small, but they have narrow fabric and few
// segments too, so some have to be refused.
import ./names { Name }
import ./units { Centimeters, Count, LengthCm }
import ./workshop {
  Circle, Design, Fabric, Order, Ratio, Ruffle, ShrinkPercent, SkirtSize, Tier, Workshop,
}

type Few = Int where 0 <= it <= 3
type Several = Int where 0 <= it <= 10
type TierCount = Int where 1 <= it <= 3
type Stretch = Int where 0 <= it <= 400

table Sweep   | degrees: Count {
  full        | 360
  half        | 180
  quarter     | 90
  three_parts | 270
  double      | 720
  past_half   | 181
  slight      | 25
}

// The least width of each kind, in millimeters. Seams can take up the whole of a ribbon.
table Bolt | width: Int {
  wide     | 1500
  sheeting | 2600
  ordinary | 900
  narrow   | 450
  ribbon   | 50
}

// Most ruffles are joined, since a long one in one piece refuses any job on one-way fabric.
table Joining | one_piece: Bool {
  joined      | false
  also_joined | false
  unjoined    | true
}

data TierChoice {
  is_circle: Bool,
  gathering: Few,
  joining: Joining,
  sweep: Sweep,
  spare_segments: Several,
  small_depth: Stretch,
  large_depth: Stretch,
}

data OrderChoice { is_red: [Bool; 3], small: Few, large: Few }
data FabricChoice { bolt: Bolt, extra_width: Stretch, selvage: Few, one_way: Bool }

pub data JobChoice {
  tiers: [TierChoice; 3],
  tier_count: TierCount,
  seam: Few,
  hem: Few,
  waist: Stretch,
  red: FabricChoice,
  gold: FabricChoice,
  orders: [OrderChoice; 3],
}

fn cm(millimeters: Int) -> Centimeters { Centimeters.units(millimeters) }

fn TierChoice.tier(self, name: Text) -> Tier {
  if @is_circle {
    degrees = @sweep.degrees
    return :circle(Circle { name, degrees, segments: degrees.ceil_div(180) + @spare_segments })
  }

  :ruffle(Ruffle {
    name,
    fullness: Ratio.units(100 + 17 * @gathering),
    one_piece: @joining.one_piece,
  })
}

fn FabricChoice.fabric(self) -> Fabric {
  Fabric {
    width_cm: cm(@bolt.width + @extra_width),
    selvage_cm: cm(7 * @selvage),
    one_way: @one_way,
  }
}

pub fn JobChoice.job(self) -> Workshop {
  count = @tier_count
  small_depths: List<LengthCm> = List.filled_by(count, index => cm(1 + @tiers[index].small_depth))
  large_depths: List<LengthCm> = List.filled_by(count, index => cm(1 + @tiers[index].large_depth))
  var orders = Map<Name, Order>()
  for index, order in @orders {
    var skirts = Map<Text, Count>()
    if order.small > 0 { skirts["S"] = order.small }
    if order.large > 0 { skirts["L"] = order.large }
    colors: List<Text> = order.is_red[..count].map(is_red => if is_red { "red" } else { "gold" })

    // These aren't in alphabetical order, since it's their order in the file that matters.
    orders[["Cleo", "Ana", "Bia"][index]] = Order { colors, skirts }
  }

  Workshop {
    design: Design {
      seam_cm: cm(5 * @seam),
      hem_cm: cm(9 * @hem),
      tiers: List.filled_by(count, index => @tiers[index].tier("tier {index}")),
    },
    sizes: Map.of_pairs([
      ("S", SkirtSize { waist_cm: cm(400 + @waist), depths_cm: small_depths }),
      ("L", SkirtSize { waist_cm: cm(900 + @waist), depths_cm: large_depths }),
    ]),
    fabrics: Map.of_pairs([("red", @red.fabric()), ("gold", @gold.fabric())]),
    orders,
  }
}

type Remnant = Int where 1 <= it <= 2500
type BoltLength = Int where 600 <= it <= 6000
type Step = Int where 1 <= it <= 1000

pub data SupplyChoice {
  bolt: BoltLength?,
  step: Step?,
  shelf: [Remnant?; 3],
  shrink_percent: ShrinkPercent?,
}

// The job, with the fields for --buy on each of its fabrics.
pub fn JobChoice.job_with(self, supplies: [SupplyChoice; 2]) -> Workshop {
  var job = @job()
  for index, color in job.fabrics.keys() {
    edit fabric = job.fabrics.get(color) else panic("the job has that color")
    supply = supplies[index]
    if supply.bolt is some(bolt) { fabric.bolt_cm = cm(bolt) }
    if supply.step is some(step) { fabric.step_cm = cm(step) }
    shelf: List<LengthCm> = supply.shelf.filter_map(length => length).map(length => cm(length))
    fabric.shelf_cm = shelf
    fabric.shrink_percent = supply.shrink_percent
  }

  job
}
