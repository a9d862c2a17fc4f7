// Builds jobs for --buy whose rows are easy to count. On these fabrics, each skirt takes a row of
// 6 cm for its band, and two rows of 40 cm for its frill.

pub fn job(fabrics: [Text], orders: [Text]) -> Text {
  """
    \{
      "design": \{"seam_cm": 1, "hem_cm": 2, "tiers": [
        \{"name": "band", "shape": "ruffle", "fullness": 1},
        \{"name": "frill", "shape": "ruffle", "fullness": 2}
      ]},
      "sizes": \{"M": \{"waist_cm": 100, "depths_cm": [4, 37]}},
      "fabrics": \{{fabrics.join(", ")}},
      "orders": \{{orders.join(", ")}}
    }
    """
}

// `fields` are added to its width, selvage and `one_way`.
pub fn fabric(color: Str, fields: Str) -> Text {
  "\"{color}\": " + `{"width_cm": 104, "selvage_cm": 1, "one_way": false, ` + fields + "}"
}

// `band` and `frill` are those tiers' colors.
pub fn order(name: Str, band: Str, frill: Str, skirts: Int) -> Text {
  "\"{name}\": \{\"colors\": [\"{band}\", \"{frill}\"], \"skirts\": \{\"M\": {skirts}}}"
}
