{
  "design": {
    "seam_cm": 1,
    "hem_cm": 1,
    "tiers": [
      {"name": "band", "shape": "ruffle", "fullness": 1, "one_piece": true}
    ]
  },
  "sizes": {
    "XS": {"waist_cm": 48, "depths_cm": [4]},
    "XL": {"waist_cm": 118, "depths_cm": [4]}
  },
  "fabrics": {
    "red": {"width_cm": 112, "selvage_cm": 1, "one_way": false}
  },
  "orders": {
    "Ladybirds": {"colors": ["red"], "skirts": {"XS": 25, "XL": 1}}
  }
}
