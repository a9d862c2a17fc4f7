// How one fabric is sold, how much of it is on the shelf, and what the wash leaves of a length.
import ./units { Length, Total }
import ./workshop { Fabric }

// In thousandths of a length.
pub type Shrinkage = Int where 0 <= it <= 500

// Cloth before the wash. It may take twice the longest Total to hold that, and part of a step more.
pub type Unwashed = Int where 0 <= it <= 2_000_000_000_000_000 + units.largest

// The lengths are unwashed. With no `bolt`, the shop sells any length unbroken.
pub data Supply { bolt: Length?, step: Length, shelf: List<Length>, shrinkage: Shrinkage }

// What's left of a length, restated for the claims: the loss is rounded up.
pub spec fn after_wash(length: Int, supply: Supply) -> Int {
  length - (length * supply.shrinkage + 999) / 1000
}

pub spec fn is_least_cut(length: Int, needed: Int, supply: Supply) -> Bool {
  length % supply.step == 0
    and after_wash(length, supply) >= needed
    and (length == 0 or after_wash(length - supply.step, supply) < needed)
}

pub spec fn is_supply_of(supply: Supply, fabric: Fabric) -> Bool {
  supply.bolt == fabric.bolt_cm?.units
    and supply.step == (fabric.step_cm?.units else 1)
    and supply.shrinkage == (fabric.shrink_percent?.units else 0)
    and if fabric.shelf_cm is some(shelf) {
      supply.shelf.size == shelf.size
        and every index, length in shelf { supply.shelf[index] == length.units }
    } else {
      supply.shelf.is_empty()
    }
}

pub fn of(fabric: Fabric) -> Supply {
  claim is_supply_of(result, fabric)

  var supply = Supply { bolt: none, step: 1, shelf: [], shrinkage: 0 }
  if fabric.bolt_cm is some(bolt) { supply.bolt = bolt.units }
  if fabric.step_cm is some(step) { supply.step = step.units }
  if fabric.shelf_cm is some(shelf) { supply.shelf = shelf.map(length => Length(length.units)) }
  if fabric.shrink_percent is some(percent) { supply.shrinkage = percent.units }
  supply
}

pub fn Supply.washed(self, length: Unwashed) -> Size {
  claim result == after_wash(length, self)

  length * (1000 - @shrinkage) / 1000
}

// The shortest length that the shop cuts which still has `needed` once it's washed.
pub fn Supply.cut_length(self, needed: Total) -> Unwashed {
  claim is_least_cut(result, needed, self)

  (needed * 1000).ceil_div(1000 - @shrinkage).round_up(@step)
}
