import ./samples { small_job_with_red }

fn red_with(fields: Str) -> Supply {
  of(workshop.read(small_job_with_red(fields)).fabrics.values()[0])
}

test "a supply is in millimeters, and has defaults" {
  expect red_with(`"bolt_cm": 2500, "step_cm": 50, "shelf_cm": [90.5, 6], "shrink_percent": 2.5`)
    == Supply { bolt: 25_000, step: 500, shelf: [905, 60], shrinkage: 25 }
  expect red_with(`"shelf_cm": []`) == Supply { bolt: none, step: 1, shelf: [], shrinkage: 0 }
}

test "what the wash leaves is rounded down to a millimeter" {
  expect red_with(`"shrink_percent": 3`).washed(25_000) == 24_250
  expect red_with(`"shrink_percent": 5`).washed(905) == 859
  expect red_with(`"shrink_percent": 0.1`).washed(1) == 0
  expect red_with(`"shrink_percent": 0`).washed(905) == 905
}

test "a cut length allows for the wash, and then for the step" {
  expect red_with(`"shrink_percent": 2.5`).cut_length(360) == 370
  expect red_with(`"step_cm": 10`).cut_length(1200) == 1200
  expect red_with(`"step_cm": 10`).cut_length(1201) == 1300
  expect red_with(`"step_cm": 10, "shrink_percent": 5`).cut_length(1200) == 1300
}

test "the most cloth that can be counted can still be bought" {
  supply = red_with(`"step_cm": 99999999.9, "shrink_percent": 50`)
  length = supply.cut_length(1_000_000_000_000_000)
  expect (length, supply.washed(length)) == (2_000_001 * 999_999_999, 1_000_000_498_999_999)
}

test "a cut length is the least multiple of the step that's enough" (
  supply: Supply,
  needed: Total,
) {
  length = supply.cut_length(needed)
  expect length % supply.step == 0 and supply.washed(length) >= needed
  expect length == 0 or supply.washed(length - supply.step) < needed
}
