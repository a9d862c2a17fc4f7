// Plans the cutting of one color: its pieces, their rows and the cloth that those take. Both the
// report and --buy start from this.
import ./cutting_list { Cut, Piece }
import ./cutting_rows { Rows }
import ./layout { Cloth }
import ./shortfall
import ./units { Total }
import ./workshop { Fabric, Refusal, Workshop }

pub type Plan {
  pub readonly color: Text,
  pub readonly cloth: Cloth,
  pub readonly cuts: List<Cut>,
  pub readonly rows: List<Rows>,
  pub readonly length: Total,
}
  // The rows have each order's pieces exactly once, in the measurements that the list gives.
  claim shortfall.is_layout_of(@rows, @cuts)
  claim every rows in @rows {
    cutting_rows.is_snug(rows, @cloth.usable_width)
      and every group in rows.groups { layout.is_faithful(group, @cuts, @cloth) }
  }
  // Whoever buys this length can cut every row, with nothing over.
  claim @length == cutting_rows.cloth_taken(@rows)

// The plan is for this fabric, and for all that the job's orders need of it.
pub spec fn is_for(plan: Plan, job: Workshop, color: Str, fabric: Fabric) -> Bool {
  plan.color == color
    and plan.cloth.usable_width == fabric.width_cm.units - 2 * fabric.selvage_cm.units
    and plan.cloth.is_one_way == fabric.one_way
    and cutting_list.is_list_for(plan.cuts, job, color, plan.cloth.usable_width)
}

pub fn plan_color(job: Workshop, color: Str, fabric: Fabric) -> Plan {
  claim if succeeds { is_for(result, job, color, fabric) }

  // No skirt has a panel whose nap runs the wrong way.
  claim if succeeds and fabric.one_way {
    every rows in result.rows {
      every group in rows.groups { group.facing is :upright }
    }
  }

  cloth = Cloth { usable_width: fabric.usable_width(), is_one_way: fabric.one_way }
  cuts = cutting_list.for_fabric(job, color, fabric)
  rows = layout.lay_out(cuts, cloth) catch too_wide {
    cut = cuts[too_wide.cut]
    dimensions = units.dimensions(cut.piece.width, cut.piece.length)
    fail Refusal {
      message: "the {cut.label()} is {dimensions}, and doesn't fit on {color} "
        + "({cloth.description()}): {remedy(cut.piece, cloth)}",
    }
  }

  length = Total.of(cutting_rows.total_length(rows))
    else fail Refusal { message: "there's too much {color} to count" }
  Plan { color, cloth, cuts, rows, length }
}

// Nobody needs more cloth because their fabric may be turned.
pub proof fn turning_never_costs_cloth(job: Workshop, color: Str, fabric: Fabric) {
  spec any_way = Fabric { ..fabric, one_way: false }
  spec one_way = Fabric { ..fabric, one_way: true }
  claim if plan_color(job, color, any_way) succeeds and plan_color(job, color, one_way) succeeds {
    plan_color(job, color, any_way).length <= plan_color(job, color, one_way).length
  }
}

// What could be changed, when a piece doesn't fit across the cloth in any way that it may face.
fn remedy(piece: Piece, cloth: Cloth) -> Text {
  if piece.shape is not :whole_strip { return "use more segments or wider fabric" }

  to_turn_it = match (cloth.is_one_way, piece.length > cloth.usable_width) {
    (true, true) => "a shallower tier on fabric that isn't one-way"
    (true, false) => "fabric that isn't one-way"
    (false, _) => "a shallower tier"
  }

  "set one_piece to false, or use wider fabric or {to_turn_it}"
}
