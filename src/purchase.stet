// For each color, sets the cloth that its rows take beside what the old estimator would have
// bought.
import ./cutting_list { Cut }
import ./layout { Cloth, Rows }
import ./old_estimate
import ./units { Total }
import ./workshop { Fabric, Refusal, Workshop }

pub data Plan { color: Text, cloth: Cloth, cuts: List<Cut>, rows: List<Rows>, length: Total }

pub data Purchase { plan: Plan, old_length: Size }

pub fn Purchase.is_short(self) -> Bool { @old_length < @plan.length }

pub fn compare(job: Workshop) -> List<Purchase> {
  // The plans come first, so that Python never sees a job that's too large to count.
  var plans = List<Plan>()
  for color, fabric in job.fabrics { plans.push(plan_color(job, color, fabric)) }

  old_lengths = old_estimate.purchases(job)
  var purchases = List<Purchase>()
  for index, plan in take plans {
    purchases.push(Purchase { plan, old_length: old_lengths[index] })
  }

  purchases
}

fn plan_color(job: Workshop, color: Str, fabric: Fabric) -> Plan {
  // Each piece on the cutting list is placed once, between the selvages.
  claim if succeeds {
    every index, cut in result.cuts { layout.times_placed(result.rows, index) == cut.count }
  }

  claim if succeeds {
    every rows in result.rows {
      layout.is_snug(rows, fabric.width_cm.units - 2 * fabric.selvage_cm.units)
    }
  }

  // No skirt has a panel whose nap runs the wrong way.
  claim if succeeds and fabric.one_way {
    every rows in result.rows {
      every group in rows.groups { group.facing is :upright }
    }
  }

  // Whoever buys this length can cut every row, with nothing over.
  claim if succeeds { result.length == layout.cloth_taken(result.rows) }

  cloth = Cloth { usable_width: fabric.usable_width(), is_one_way: fabric.one_way }
  cuts = cutting_list.for_fabric(job, color, fabric)
  rows = layout.lay_out(cuts, cloth) catch too_wide {
    cut = cuts[too_wide.cut]
    dimensions = units.dimensions(cut.piece.width, cut.piece.length)
    fail Refusal {
      message: "the {cut.label()} is {dimensions}, and doesn't fit on {color} "
        + "({cloth.description()}): use more segments or wider fabric",
    }
  }

  length = layout.total_length(rows)
    else fail Refusal { message: "there's too much {color} to count" }
  Plan { color, cloth, cuts, rows, length }
}
