// For each color, says what to take from the shelf and what to buy.
import ./lengths { Lengths }
import ./purchase { Plan }
import ./supply { Supply }
import ./units { in_centimeters }
import ./workshop { Fabric, Refusal, Workshop }

pub type Item {
  pub readonly plan: Plan,
  pub readonly supply: Supply,
  pub readonly used: List<Lengths>,
}

// All but `bolt_count` are unwashed lengths.
pub data Totals { shelf: Int = 0, bolt_count: Int = 0, cut: Int = 0, to_buy: Int = 0 }

pub fn Item.totals(self) -> Totals {
  var totals = Totals {}
  for each in @used {
    match each.source {
      :shelf(_) => totals.shelf += each.unwashed
      :bolt => totals.bolt_count += each.count
      :cut => totals.cut += each.unwashed
    }
  }

  totals.to_buy = totals.cut
  if @supply.bolt is some(bolt) { totals.to_buy += totals.bolt_count * bolt }
  totals
}

pub fn list(job: Workshop) -> List<Item> {
  var items = List<Item>()
  for color, fabric in job.fabrics { items.push(item_for(job, color, fabric)) }
  items
}

fn item_for(job: Workshop, color: Str, fabric: Fabric) -> Item {
  plan = purchase.plan_color(job, color, fabric)
  available = supply.of(fabric)
  used = lengths.fill(plan.rows, available) catch too_long {
    fail Refusal {
      message: "a row of {color} is {in_centimeters(too_long.row_length)} long, and doesn't fit on "
        + "a bolt ({in_centimeters(too_long.washed_bolt)} once washed)",
    }
  }

  Item { plan, supply: available, used }
}
