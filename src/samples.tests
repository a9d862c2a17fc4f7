// Jobs that are small enough to work out by hand, and ways for the other tests to vary them.
import json

// Two orders for skirts with a flare in one-way red, and a frill in gold.
pub const small_job = """
  \{
    "design": \{"seam_cm": 1, "hem_cm": 2, "tiers": [
      \{"name": "flare", "shape": "circle", "degrees": 360, "segments": 4},
      \{"name": "frill", "shape": "ruffle", "fullness": 2}
    ]},
    "sizes": \{"M": \{"waist_cm": 70, "depths_cm": [40, 15]}},
    "fabrics": \{
      "red": \{"width_cm": 140, "selvage_cm": 2, "one_way": true},
      "gold": \{"width_cm": 150, "selvage_cm": 1, "one_way": false}
    },
    "orders": \{
      "Ana": \{"colors": ["red", "gold"], "skirts": \{"M": 2}},
      "Bia": \{"colors": ["red", "gold"], "skirts": \{"M": 1}}
    }
  }
  """

// The small job, with more fields on its red fabric. They go in as written, even if they aren't
// JSON.
pub fn small_job_with_red(fields: Str) -> Text {
  small_job.replace(`"one_way": true`, `"one_way": true, ` + fields)
}

// The small job, with its frills in red too.
pub fn all_red_job() -> Text {
  changed(small_job, [("orders.Ana.colors.1", `"red"`), ("orders.Bia.colors.1", `"red"`)])
}

// The skirts are just a band in one piece, on fabric that has 110 cm between its selvages.
pub const one_piece_job = """
  \{
    "design": \{"seam_cm": 1, "hem_cm": 2, "tiers": [
      \{"name": "band", "shape": "ruffle", "fullness": 1, "one_piece": true}
    ]},
    "sizes": \{
      "M": \{"waist_cm": 76, "depths_cm": [5]},
      "XL": \{"waist_cm": 120, "depths_cm": [5]}
    },
    "fabrics": \{"red": \{"width_cm": 112, "selvage_cm": 1, "one_way": false}},
    "orders": \{"Ana": \{"colors": ["red"], "skirts": \{"M": 2, "XL": 3}}}
  }
  """

// Sets or adds each field, given its path and its JSON, as in `("sizes.M.depths_cm.0", "4.5")`.
pub fn changed(job: Str, fields: [(Text, Text)]) -> Text {
  var tree = parsed(job)
  for (path, value) in fields {
    steps = path.split('.').list()

    // Only the last step may be new, so that a misspelled size or color is noticed.
    expect tree.edit_at(steps[..steps.size - 1], _ => true) is not none
    expect tree.put_at(steps, parsed(value))
  }

  tree.json()
}

pub fn without(job: Str, path: Str) -> Text {
  var tree = parsed(job)
  expect tree.remove_at(path.split('.').list()) is not none
  tree.json()
}

// Renames a tier, size, color or order wherever it's used. `new_name` may have JSON's escapes.
pub fn renamed(job: Str, name: Str, new_name: Str) -> Text {
  expect job.contains("\"{name}\"")
  job.replace("\"{name}\"", "\"{new_name}\"")
}

fn parsed(text: Str) -> json.Tree { json.Tree.read_json(text) else panic("{text} isn't JSON") }
