// The file that describes a job: one design, its sizes, the fabrics and the customers' orders.
import json { Json }
import ./names { Name }
import ./units { AllowanceCm, Count, Length, LengthCm }

// How many times longer a ruffle is than the edge that it's gathered onto.
pub type Ratio = Decimal(2)
pub type Fullness = Ratio where 1 <= it <= 10_000_000

// With `one_piece`, each skirt gets a single strip, however long.
pub data Ruffle { name: Name, fullness: Fullness, one_piece: Bool = false }

// A ring, or part of one. 360 degrees is a full circle skirt, and 720 a double one.
pub data Circle { name: Name, degrees: Count, segments: Count }
  where degrees <= 180 * segments, "needs a segment for every 180 degrees"

pub type Tier = ruffle(Ruffle) | circle(Circle)
pub Tier is Json { tag = :member("shape") }

// The tiers go from the waist down, and each is sewn to the lower edge of the one above.
pub data Design { seam_cm: AllowanceCm, hem_cm: AllowanceCm, tiers: List<Tier> }
  where not tiers.is_empty(), "needs at least one tier"

// Finished measurements, with a depth for each tier.
pub data SkirtSize { waist_cm: LengthCm, depths_cm: List<LengthCm> }

pub type Percent = Decimal(1)
pub type ShrinkPercent = Percent where 0 <= it <= 50

// There's a selvage on each edge. `one_way` has no default, since a wrong guess would spoil cloth.
// The optional fields get their defaults later, since the report has to know if they were written.
pub data Fabric {
  width_cm: LengthCm,
  selvage_cm: AllowanceCm,
  one_way: Bool,
  bolt_cm: LengthCm? = none,
  step_cm: LengthCm? = none,
  shelf_cm: List<LengthCm>? = none,
  shrink_percent: ShrinkPercent? = none,
} where 2 * selvage_cm.units < width_cm.units, "has nothing left between its selvages"

pub Fabric is Json { null_is_none = false }

// A color for each tier, and how many skirts of each size.
pub data Order { colors: List<Text>, skirts: Map<Text, Count> }

// Sizes and orders are listed by name, and fabrics by color.
pub data Workshop {
  design: Design,
  sizes: Map<Name, SkirtSize>,
  fabrics: Map<Name, Fabric>,
  orders: Map<Name, Order>,
}

pub Workshop is Json

// The job can't be planned as it's written. The message tells its author what to change.
pub data Refusal { message: Text }

// Pieces are listed a fabric at a time, so a tier with no listed color would never be cut.
spec fn is_complete(order: Order, job: Workshop) -> Bool {
  order.colors.size == job.design.tiers.size
    and (every color in order.colors { job.fabrics.has(color) })
    and every size, _ in order.skirts { job.sizes.has(size) }
}

// Returns the job just as it's written, or refuses it.
pub fn read(source: [u8]) -> Workshop {
  claim if succeeds {
    every _, size in result.sizes { size.depths_cm.size == result.design.tiers.size }
  }

  claim if succeeds {
    every _, order in result.orders { is_complete(order, result) }
  }

  workshop = json.decode_strict<Workshop>(source) catch e {
    fail Refusal { message: if e.path.is_empty() { "{e}" } else { "{e.path}: {e.reason}" } }
  }

  refuse_alike_names("sizes", workshop.sizes.keys())
  refuse_alike_names("fabrics", workshop.fabrics.keys())
  refuse_alike_names("orders", workshop.orders.keys())

  tier_count = workshop.design.tiers.size
  for name, size in workshop.sizes {
    if size.depths_cm.size != tier_count {
      fail Refusal {
        message: "size {name} needs {tier_count.with_noun("depth")}, one for each tier",
      }
    }
  }

  for name, order in workshop.orders {
    if workshop.fault_in(order) is some(fault) { fail Refusal { message: "order {name} {fault}" } }
  }

  workshop
}

fn refuse_alike_names(section: Str, listed: [Name]) {
  if names.first_clash(listed) is some(clash) { fail Refusal { message: "{section}: {clash}" } }
}

fn Workshop.fault_in(self, order: Order) -> Text? {
  claim (result is none) == is_complete(order, self)

  tier_count = @design.tiers.size
  if order.colors.size != tier_count {
    return "needs {tier_count.with_noun("color")}, one for each tier"
  }

  for color in order.colors {
    if not @fabrics.has(color) { return "uses the color {color}, which isn't in fabrics" }
  }

  for size, _ in order.skirts {
    if not @sizes.has(size) { return "uses the size {size}, which isn't in sizes" }
  }

  none
}

pub fn Workshop.size_named(self, name: Str) -> read SkirtSize {
  @sizes.get(name) else panic("`read` refuses an order for a size that isn't listed")
}

// This is the name in the file, unless `labels.make_distinct` has added the tier's number to it.
pub fn Tier.title(self) -> Str {
  match self {
    :ruffle(ruffle) => ruffle.name
    :circle(circle) => circle.name
  }
}

pub fn Fabric.usable_width(self) -> Length { @width_cm.units - 2 * @selvage_cm.units }

// Whether it has any of the fields that only --buy counts.
pub fn Fabric.describes_supply(self) -> Bool {
  @bolt_cm is not none
    or @step_cm is not none
    or @shelf_cm is not none
    or @shrink_percent is not none
}
