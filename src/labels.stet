// What the pages and messages call a piece: its size and its tier, as in "M frill".
import unicode
import ./names { Name, visible_part }
import ./workshop { Workshop }

pub fn label(size: Str, tier: Str) -> Text { "{size} {tier}" }

// If two labels would read alike, this renames every tier with its number, as in "frill (tier 2)".
pub fn make_distinct(edit job: Workshop) {
  // What `workshop.read` has checked still holds.
  claim identical(job, Workshop { ..old job, design: job.design })
  claim job.design.tiers.size == (old job).design.tiers.size

  if not has_alike_labels(job) { return }
  for index, edit tier in job.design.tiers {
    name = numbered(tier.title(), index + 1)
    match edit tier {
      :ruffle(ruffle) => ruffle.name = name
      :circle(circle) => circle.name = name
    }
  }
}

// Tiers may share a name, and names may run together, as "M long" "frill" and "M" "long frill" do.
fn has_alike_labels(job: Workshop) -> Bool {
  var seen = Set<Text>()
  for size, _ in job.sizes {
    for tier in job.design.tiers {
      if not seen.add(unicode.name_key(visible_part(label(size, tier.title())))) { return true }
    }
  }

  false
}

fn numbered(title: Str, number: Int) -> Name {
  Name.of("{unicode.trim(title)} (tier {number})") else panic("a name with a number isn't blank")
}
