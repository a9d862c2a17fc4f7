import ./old_estimate { OldEstimator }
import ./samples { banded_job, fabric, order }

// Twelve skirts take 24 rows of 40 cm and twelve of 6 cm, which come to 10.32 m.
fn totals_with(fields: Str) -> Totals {
  job = banded_job([fabric("red", fields)], [order("Ana", "red", "red", 12)])
  list(workshop.read(job))[0].totals()
}

test "what's to buy is the whole bolts and the cut length" {
  expect totals_with(`"step_cm": 25`) == Totals { cut: 10_500, to_buy: 10_500 }
  expect totals_with(`"bolt_cm": 300, "step_cm": 25`)
    == Totals { bolt_count: 3, cut: 1500, to_buy: 10_500 }
  expect totals_with(`"bolt_cm": 300, "step_cm": 300`) == Totals { bolt_count: 4, to_buy: 12_000 }
}

test "the shelf's used lengths are counted in full, and aren't bought" {
  expect totals_with(`"shelf_cm": [5, 41, 7]`) == Totals { shelf: 480, cut: 9860, to_buy: 9860 }
  expect totals_with(`"shelf_cm": [2000, 100], "bolt_cm": 1`) == Totals { shelf: 20_000 }
}

test "a row that's longer than a washed bolt is refused, with its color and length" {
  expect totals_with(`"bolt_cm": 40, "shrink_percent": 0.1`) fails Refusal {
    message: "a row of red is 40.0 cm long, and doesn't fit on a bolt (39.9 cm once washed)",
  }
}

test "the old estimator isn't asked" {
  _ = totals_with(`"bolt_cm": 300`)
  expect OldEstimator.estimate never called
}
