import ./banded
import ./jobs { JobChoice }
import ./model
import ./old_estimate { OldEstimator }
import ./units { Centimeters }

// Twelve skirts take 24 rows of 40 cm and twelve of 6 cm, which come to 10.32 m.
fn totals_with(fields: Str) -> Totals {
  job = banded.job(
    [banded.fabric("red", fields)],
    [banded.order("Ana", band: "red", frill: "red", skirts: 12)],
  )
  list(workshop.read(job))[0].totals()
}

test "what's to buy is the whole bolts and the cut length" {
  expect totals_with(`"step_cm": 25`) == Totals { cut: 10_500, to_buy: 10_500 }
  expect totals_with(`"bolt_cm": 300, "step_cm": 25`)
    == Totals { bolt_count: 3, cut: 1500, to_buy: 10_500 }
  expect totals_with(`"bolt_cm": 300, "step_cm": 300`) == Totals { bolt_count: 4, to_buy: 12_000 }
}

test "the shelf's used lengths are counted in full, and aren't bought" {
  expect totals_with(`"shelf_cm": [5, 41, 7]`) == Totals { shelf: 480, cut: 9860, to_buy: 9860 }
  expect totals_with(`"shelf_cm": [2000, 100], "bolt_cm": 1`) == Totals { shelf: 20_000 }
}

test "a row that's longer than a washed bolt is refused, with its color, length and piece" {
  expect totals_with(`"bolt_cm": 40, "shrink_percent": 0.1`) fails Refusal {
    message: "a row of red is 40.0 cm long, and doesn't fit on a bolt (39.9 cm once washed). "
      + "Its first piece is the M frill: use longer bolts or a shallower tier",
  }
}

test "the old estimator isn't asked" {
  _ = totals_with(`"bolt_cm": 300`)
  expect OldEstimator.estimate never called
}

type ShortBolt = Int where 1 <= it <= 1500

fn refusal_of(job: Workshop, color: Str, sold: Fabric) -> Text? {
  _ = item_for(job, color, sold) catch refusal { return refusal.message }
  none
}

test "a refusal names the piece to blame, and for a bolt, only changes that suit that piece" (
  choice: JobChoice,
  bolt: ShortBolt,
) {
  job = choice.job()
  for color, unbroken in job.fabrics {
    sold = Fabric { ..unbroken, bolt_cm: Centimeters.units(bolt) }
    message = refusal_of(job, color, sold) else continue
    named = job.sizes.keys()
      .flat_map(size => job.design.tiers.map(tier => "{size} {tier.title()}"))
      .filter(label => message.contains("the {label}"))
    expect named.size == 1 and message.contains(color)
    if not model.can_cut(job, color) { continue }

    plan = cutting_plan.plan_color(job, color, sold)
    row = plan.rows.first_where(rows => rows.length > bolt) else panic("every row fits a bolt")
    first = row.groups[0]
    expect named == [plan.cuts[first.cut].label()] and first.length() == row.length

    is_sideways = first.facing is :sideways
    is_segment = first.piece.shape is :segment(_)
    expect message.contains("longer bolts")
    expect message.contains("sideways") == is_sideways
    expect message.contains("shallower tier") == not is_sideways
    expect message.contains("more segments") == is_segment
    expect message.contains("one_piece") == (is_sideways and not is_segment)

    // Marking the fabric one-way is suggested just when it would get this piece onto a bolt.
    one_way = cutting_plan.plan_color(job, color, Fabric { ..sold, one_way: true }).rows catch _ {
      []
    }

    upright =
      one_way.flat_map(rows => copy rows.groups).first_where(group => group.cut == first.cut)
    expect message.contains("one_way") == (upright is some(group) and group.length() <= bolt)
  }
}
