import ./samples { changed, renamed, small_job, small_job_with_red, without }

fn refusal(source: Str) -> Text {
  _ = read(source) catch e { return e.message }
  "accepted"
}

// What's said of the small job, when one of its fields has this value.
fn refusal_for(path: Str, value: Str) -> Text { refusal(changed(small_job, [(path, value)])) }

test "a job is read in the order that it's written" {
  workshop = read(small_job)
  expect workshop.fabrics.keys() == ["red", "gold"]
  expect workshop.orders.keys() == ["Ana", "Bia"]
  expect workshop.design.tiers[1] == :ruffle(Ruffle { name: "frill", fullness: 2 })
  expect workshop.size_named("M").waist_cm.units == 700
}

test "tiers that share a name are read as they're written" {
  tiers = read(renamed(small_job, "flare", "frill")).design.tiers
  expect tiers.map(tier => copy tier.title()) == ["frill", "frill"]
}

test "sizes and orders have to match the rest of the job" {
  expect refusal_for("sizes.M.depths_cm", "[40]") == "size M needs 2 depths, one for each tier"
  expect refusal_for("orders.Ana.colors", `["red"]`)
    == "order Ana needs 2 colors, one for each tier"
  expect refusal_for("orders.Ana.colors.1", `"Gold"`)
    == "order Ana uses the color Gold, which isn't in fabrics"
  expect refusal_for("orders.Bia.skirts", `{"XL": 1}`)
    == "order Bia uses the size XL, which isn't in sizes"
}

test "an order has to spell its sizes and colors exactly, even their spaces" {
  expect refusal_for("orders.Ana.colors.1", `"gold "`)
    == "order Ana uses the color gold , which isn't in fabrics"
  expect refusal_for("orders.Bia.skirts", `{" M": 1}`)
    == "order Bia uses the size  M, which isn't in sizes"
}

test "the message for names that read alike shows where they differ" {
  expect refusal(renamed(small_job, "Bia", `A\u00a0n\ta\udb40\udc01`))
    == `orders: "Ana" and "A<U+00A0>n<U+0009>a<U+E0001>" are both Ana, `
      + "once spaces and invisible characters are left out"
}

test "no other look-alikes are refused, and sections may share a name" {
  expect refusal(renamed(small_job, "Bia", each("ana", "An\u{430}", "red", "M"))) == "accepted"
  expect read(renamed(renamed(small_job, "Ana", "Zo\u{eb}"), "Bia", "Zoe\u{308}")) succeeds
}

test "impossible measurements are refused" {
  expect refusal_for("fabrics.red.selvage_cm", "70")
    == "fabrics.red: has nothing left between its selvages"
  expect refusal_for("design.tiers.0.segments", "1")
    == "design.tiers[0]: needs a segment for every 180 degrees"
  expect refusal_for("design.tiers.1.fullness", "0.9")
    == "design.tiers[1].fullness: must be 1 to 10000000"
  expect refusal_for("sizes.M.waist_cm", "0") == "sizes.M.waist_cm: must be 0.1 to 100000000"
  expect refusal_for("sizes.M.waist_cm", "70.25")
    == "sizes.M.waist_cm: must have at most 1 digits after the point"
  expect refusal_for("orders.Bia.skirts.M", "-1") == "orders.Bia.skirts.M: must be 1 to 1000000000"
}

test "a blank name is refused, with where it is" {
  expect refusal(renamed(small_job, "Bia", "")) == "orders.: its name can't be blank"
  expect refusal(renamed(small_job, "frill", " ")) == "design.tiers[1].name: can't be blank"
}

test "nothing is guessed or silently dropped" {
  expect refusal(without(small_job, "fabrics.red.one_way")) == "fabrics.red.one_way: is needed"
  expect refusal(small_job_with_red(`"nap": true`))
    == "fabrics.red.nap: line 8: the name at column 64 isn't allowed here"
  expect refusal(renamed(small_job, "Bia", "Ana")) == "orders.Ana: appears twice"
}

fn red_with(fields: Str) -> Fabric {
  read(small_job_with_red(fields)).fabrics.get("red") else panic("the job has that color")
}

test "a fabric may have a bolt, a step, a shelf and shrinkage" {
  red = red_with(`"bolt_cm": 2500, "step_cm": 12.5, "shelf_cm": [90.5, 6], "shrink_percent": 2.5`)
  expect (red.bolt_cm?.units, red.step_cm?.units, red.shrink_percent?.units) == (25_000, 125, 25)
  expect red.shelf_cm.map(shelf => shelf.map(length => length.units)) == [905, 60]
  expect red_with(`"bolt_cm": 100000000, "step_cm": 0.1, "shrink_percent": 50`) succeeds
  expect red_with(`"shelf_cm": [], "shrink_percent": 0`) succeeds
}

test "a bad bolt, step, shelf or shrinkage is refused by name" {
  not_lengths: List<Text> = ["0", "-1", "100000000.1", "2.25", "null", "true", `"wide"`]
  for (field, values) in [
    ("bolt_cm", not_lengths),
    ("step_cm", not_lengths),
    ("shelf_cm", not_lengths + not_lengths.map(value => "[30, {value}]")),
    ("shrink_percent", ["-0.1", "50.1", "2.25", "null", "true", `"3%"`]),
  ] {
    for value in values {
      message = refusal_for("fabrics.red.{field}", value)
      expect message.starts_with("fabrics.red.{field}")
    }
  }
}

test "a ruffle may be in one piece, and by default it isn't" {
  (source, one_piece) = each(
    (copy small_job, false),
    (changed(small_job, [("design.tiers.1.one_piece", "false")]), false),
    (changed(small_job, [("design.tiers.1.one_piece", "true")]), true),
  )
  expect read(source).design.tiers[1] == :ruffle(Ruffle { name: "frill", fullness: 2, one_piece })
}

test "a one_piece that isn't true or false is refused by name" {
  value = each(`"yes"`, `"true"`, `"false"`, `""`, "1", "0", "null", "[true]", "\{}")
  message = refusal_for("design.tiers.1.one_piece", value)
  expect message.starts_with("design.tiers[1].one_piece: ")
}

test "one_piece on a circle is refused by name, before or after its shape" {
  field = `"one_piece": ` + each("true", "false", "null")
  flare = each(
    `{` + field + `, "name": "flare", "shape": "circle", "degrees": 360, "segments": 4}`,
    `{"name": "flare", "shape": "circle", "degrees": 360, ` + field + `, "segments": 4}`,
  )
  expect refusal_for("design.tiers.0", flare).starts_with("design.tiers[0].one_piece: ")
}
