// A job that's small enough to work out by hand, for the other tests to vary.

pub const small_job = """
  \{
    "design": \{"seam_cm": 1, "hem_cm": 2, "tiers": [
      \{"name": "flare", "shape": "circle", "degrees": 360, "segments": 4},
      \{"name": "frill", "shape": "ruffle", "fullness": 2}
    ]},
    "sizes": \{"M": \{"waist_cm": 70, "depths_cm": [40, 15]}},
    "fabrics": \{
      "red": \{"width_cm": 140, "selvage_cm": 2, "one_way": true},
      "gold": \{"width_cm": 150, "selvage_cm": 1, "one_way": false}
    },
    "orders": \{
      "Ana": \{"colors": ["red", "gold"], "skirts": \{"M": 2}},
      "Bia": \{"colors": ["red", "gold"], "skirts": \{"M": 1}}
    }
  }
  """

pub fn small_job_with(part: Str, replacement: Str) -> Text {
  expect small_job.contains(part)
  small_job.replace(part, replacement)
}

// The small job, with more fields on its red fabric.
pub fn small_job_with_red(fields: Str) -> Text {
  small_job_with(`"one_way": true`, `"one_way": true, ` + fields)
}

// The skirts are just a band in one piece, on fabric that has 110 cm between its selvages.
pub const one_piece_job = """
  \{
    "design": \{"seam_cm": 1, "hem_cm": 2, "tiers": [
      \{"name": "band", "shape": "ruffle", "fullness": 1, "one_piece": true}
    ]},
    "sizes": \{
      "M": \{"waist_cm": 76, "depths_cm": [5]},
      "XL": \{"waist_cm": 120, "depths_cm": [5]}
    },
    "fabrics": \{"red": \{"width_cm": 112, "selvage_cm": 1, "one_way": false}},
    "orders": \{"Ana": \{"colors": ["red"], "skirts": \{"M": 2, "XL": 3}}}
  }
  """

pub fn one_piece_job_with(changes: [(Str, Str)]) -> Text {
  var job: Text = one_piece_job
  for (part, replacement) in changes {
    expect job.contains(part)
    job = job.replace(part, replacement)
  }

  job
}
