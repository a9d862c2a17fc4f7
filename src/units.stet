// People write centimeters, to one place. All the arithmetic is in whole millimeters.

// No length or count may pass this, so that the product of two is exact. As a length it's 1,000 km.
pub const largest = 1_000_000_000

pub type Length = Int where 1 <= it <= largest
pub type Allowance = Int where 0 <= it <= largest
pub type Count = Int where 1 <= it <= largest

// All the cloth of one color. Up to here, the old estimator's floats still count every millimeter.
pub type Total = Int where 0 <= it <= 1_000_000_000_000_000

pub type Centimeters = Decimal(1)
pub type LengthCm = Centimeters where 0.1 <= it <= 100_000_000
pub type AllowanceCm = Centimeters where 0 <= it <= 100_000_000

type Meters = Decimal(3)

pub fn in_meters(millimeters: Int) -> Text { "{Meters.units(millimeters)} m" }

pub fn in_centimeters(millimeters: Int) -> Text { "{Centimeters.units(millimeters)} cm" }

pub fn dimensions(across: Int, along: Int) -> Text {
  "{Centimeters.units(across)} x {in_centimeters(along)}"
}
