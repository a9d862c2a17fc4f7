import json
import ./page
import ./report { report_on }
import ./samples { small_job }
import ./workshop { Order, Ruffle, SkirtSize, Tier }

// The labels in the rows for a skirt of each size, whose tiers are all red ruffles of one depth.
fn printed_labels(sizes: [Text], tiers: [Text]) -> Set<Text> {
  var job = workshop.read(small_job)
  job.design.tiers = tiers.map(name => Tier.ruffle(Ruffle { name, fullness: 2 }))
  job.sizes.clear()
  var order = Order { colors: List.filled(tiers.size, "red"), skirts: Map() }
  for size in sizes {
    job.sizes[size] = SkirtSize { waist_cm: 70, depths_cm: List.filled(tiers.size, 20) }
    order.skirts[size] = 1
  }

  job.orders = Map.of_pairs([("Ana", order)])
  listings = page.read(report_on(json.encode(job))).listings.values()
  Set.of(listings[0].rows.flat_map(rows => rows.pieces.map(pieces => copy pieces.label)))
}

test "tiers that would be labeled alike are numbered" {
  expect printed_labels(["M"], ["frill", "frill"])
    == Set.of(["M frill (tier 1)", "M frill (tier 2)"])
  expect printed_labels(["M"], ["frill", "Frill "])
    == Set.of(["M frill (tier 1)", "M Frill (tier 2)"])
  expect printed_labels(["M", "M long"], ["frill", "long frill"]) == Set.of([
    "M frill (tier 1)",
    "M long frill (tier 1)",
    "M long frill (tier 2)",
    "M long long frill (tier 2)",
  ])
}

// Names that can run together, look alike, or look like a tier that's been numbered.
table SizeName | text: Str {
  medium       | "M"
  tall         | "M long"
  large        | "L"
}

table TierName | text: Str {
  frill        | "frill"
  long_frill   | "long frill"
  padded       | "frill "
  pasted       | "fri\u{200b}ll"
  numbered     | "frill (tier 1)"
  band         | "band"
}

test "each tier of each size has a label of its own" (
  size_names: [SizeName; 3],
  tier_names: [TierName; 4],
) {
  sizes = Set.of(size_names.map(name => copy name.text)).keys()
  tiers = tier_names[..each(1..=4)].map(name => copy name.text)
  as_seen = printed_labels(sizes, tiers).map(label => label.replace("\u{200b}", ""))
  expect Set.of(as_seen).size == sizes.size * tiers.size
}
