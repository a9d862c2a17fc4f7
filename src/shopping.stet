// For each color, says what to take from the shelf and what to buy.
import ./cutting_plan { Plan }
import ./lengths { Lengths, TooLong }
import ./supply { Supply }
import ./units { in_centimeters }
import ./workshop { Fabric, Refusal, Workshop }

pub type Item {
  pub readonly plan: Plan,
  pub readonly supply: Supply,
  pub readonly used: List<Lengths>,
}
  // Every row lies whole on exactly one length, which holds it once washed.
  claim lengths.accounts_for(@plan.rows, @used, [])
  claim every each in @used { lengths.holds_its_rows(each, @supply) }
  // The lengths can be had, and none is longer than it needs to be.
  claim every each in @used { lengths.is_supplied(each, @supply) }
  claim lengths.is_in_order(@used) and lengths.spares_last_bolt(@used, @supply)

// All but `bolt_count` are unwashed lengths.
pub data Totals { shelf: Int = 0, bolt_count: Int = 0, cut: Int = 0, to_buy: Int = 0 }

spec fn cloth_from(used: [Lengths], from_shelf: Bool) -> Int {
  used.sum(each => if (each.source is :shelf(_)) == from_shelf {
    each.count * each.unwashed
  } else {
    0
  })
}

pub fn Item.totals(self) -> Totals {
  claim result.shelf == cloth_from(@used, from_shelf: true)
  claim result.bolt_count == @used.sum(each => if each.source is :bolt { each.count } else { 0 })
  claim result.cut == @used.sum(each => if each.source is :cut { each.unwashed } else { 0 })

  // Whoever buys this much has every length that isn't on the shelf, with nothing over.
  claim result.to_buy == cloth_from(@used, from_shelf: false)

  var totals = Totals {}
  for index, each in @used {
    invariant totals.bolt_count * (@supply.bolt else 0) + totals.cut
      == cloth_from(@used[..index], from_shelf: false)

    match each.source {
      :shelf(_) => totals.shelf += each.unwashed
      :bolt => totals.bolt_count += each.count
      :cut => totals.cut += each.unwashed
    }
  }

  totals.to_buy = totals.cut
  if @supply.bolt is some(bolt) { totals.to_buy += totals.bolt_count * bolt }
  totals
}

// The item is for this fabric, and its lengths have each piece that the orders need exactly once.
spec fn is_for(item: Item, job: Workshop, color: Str, fabric: Fabric) -> Bool {
  cutting_plan.is_for(item.plan, job, color, fabric)
    and supply.is_supply_of(item.supply, fabric)
    and every index, cut in item.plan.cuts { lengths.pieces_on(item.used, index) == cut.count }
}

pub fn list(job: Workshop) -> List<Item> {
  claim if succeeds {
    result.size == job.fabrics.size and every index, entry in job.fabrics.entry_list() {
      is_for(result[index], job, entry.key, entry.value)
    }
  }

  var items = List<Item>()
  for color, fabric in job.fabrics { items.push(item_for(job, color, fabric)) }
  items
}

fn item_for(job: Workshop, color: Str, fabric: Fabric) -> Item {
  claim if succeeds { is_for(result, job, color, fabric) }

  plan = cutting_plan.plan_color(job, color, fabric)
  available = supply.of(fabric)
  used = lengths.fill(plan.rows, available) catch too_long {
    label = plan.cuts[too_long.first.cut].label()
    turn = if too_long.first.facing is :sideways { ", cut sideways" } else { "" }
    fail Refusal {
      message: "a row of {color} is {in_centimeters(too_long.row_length)} long, and doesn't fit on "
        + "a bolt ({in_centimeters(too_long.washed_bolt)} once washed). "
        + "Its first piece is the {label}{turn}: {remedy(too_long, plan)}",
    }
  }

  Item { plan, supply: available, used }
}

// What could be changed, when a row's first piece is longer than a washed bolt.
fn remedy(too_long: TooLong, plan: Plan) -> Str {
  piece = too_long.first.piece
  could_be_one_way = plan.cuts.all(cut => cut.piece.width <= plan.cloth.usable_width)
  match (piece.shape, too_long.first.facing) {
    (:segment(_), :sideways) if could_be_one_way and piece.length <= too_long.washed_bolt =>
      "use longer bolts or more segments, or set one_way to true"
    (:segment(_), :sideways) => "use longer bolts or more segments"
    (:segment(_), _) => "use longer bolts, a shallower tier or more segments"
    (:whole_strip, :sideways) =>
      "use longer bolts, set one_piece to false, or use fabric that's wide enough to cut it across"
    (:whole_strip | :strip, _) => "use longer bolts or a shallower tier"
  }
}
