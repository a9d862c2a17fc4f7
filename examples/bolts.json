{
  "design": {
    "seam_cm": 1,
    "hem_cm": 2,
    "tiers": [
      {"name": "waistband", "shape": "ruffle", "fullness": 1.05},
      {"name": "flare", "shape": "circle", "degrees": 360, "segments": 4},
      {"name": "flounce", "shape": "ruffle", "fullness": 1.5},
      {"name": "frill", "shape": "ruffle", "fullness": 2}
    ]
  },
  "sizes": {
    "S": {"waist_cm": 64, "depths_cm": [4, 42, 20, 10]},
    "M": {"waist_cm": 76, "depths_cm": [4, 46, 22, 11]},
    "L": {"waist_cm": 92, "depths_cm": [4, 50, 24, 12]}
  },
  "fabrics": {
    "crimson": {
      "width_cm": 140, "selvage_cm": 2, "one_way": true,
      "bolt_cm": 2500, "shrink_percent": 3
    },
    "turquoise": {
      "width_cm": 150, "selvage_cm": 1, "one_way": false,
      "bolt_cm": 2500, "step_cm": 50, "shrink_percent": 3
    },
    "gold": {
      "width_cm": 150, "selvage_cm": 1, "one_way": false,
      "bolt_cm": 2500, "step_cm": 50, "shelf_cm": [420, 90.5], "shrink_percent": 3
    }
  },
  "orders": {
    "Firebirds": {
      "colors": ["crimson", "crimson", "gold", "gold"],
      "skirts": {"S": 10, "M": 22, "L": 8}
    },
    "Mermaids": {
      "colors": ["turquoise", "turquoise", "turquoise", "gold"],
      "skirts": {"S": 14, "M": 20, "L": 11}
    },
    "Flag bearers": {
      "colors": ["crimson", "crimson", "turquoise", "gold"],
      "skirts": {"M": 9, "L": 6}
    }
  }
}
