// Names that are blank, read alike or hold control codes, and how tiers are told apart.
import ../banded
import ../main { run_on }
import ../samples { changed, one_piece_job, renamed, small_job, without }

with main

test "a name can't send control codes to the terminal" {
  job = renamed(renamed(small_job, "red", `re\u001bd`), "M", `M\n`)
  expect run_on(job) == 0
  expect Stdout.out.contains("Cutting rows in re\u{fffd}d")
  expect Stdout.out.contains("1 x M\u{fffd} flare")
  expect not Stdout.out.has(0x1b)
}

test "a name can't send control codes to the terminal through --buy" {
  job = renamed(renamed(small_job, "red", `re\u001bd`), "M", `M\u001b`)
  expect run_on(job, ["--buy"]) == 0
  expect Stdout.out.contains("Cutting rows in re\u{fffd}d")
  expect not Stdout.out.has(0x1b)
}

// A line with no name continues the order above it, so this order's losses would read as Ana's.
test "an order with no name is refused" {
  expect run_on(renamed(small_job, "Bia", "")) == 1
  expect Stdout.out == ""
}

test "two sizes that only differ by a zero-width space are refused" {
  joined = without(one_piece_job, "design.tiers.0.one_piece")
  job = renamed(renamed(joined, "M", "Medium"), "XL", `Medium\u200b`)
  expect run_on(job, each(["--all-rows"], ["--buy"])) == 1
  expect Log.lines == [
    `skirts: sizes: "Medium" and "Medium<U+200B>" are both Medium, `
      + "once spaces and invisible characters are left out",
  ]
  expect Stdout.out == ""
}

test "two colors that only differ by a space are refused, even if one isn't ordered" {
  job = banded.job(
    [banded.fabric("scarlet", `"step_cm": 1`), banded.fabric("scarlet ", `"step_cm": 1`)],
    [banded.order("Ana", band: "scarlet", frill: "scarlet", skirts: 3)],
  )
  expect run_on(job, each(["--all-rows"], ["--buy"])) == 1
  expect Log.lines == [
    `skirts: fabrics: "scarlet" and "scarlet " are both scarlet, `
      + "once spaces and invisible characters are left out",
  ]
  expect Stdout.out == ""
}

test "two orders that only differ by the kind of space in them are refused" {
  job = """
    \{
      "design": \{"seam_cm": 1, "hem_cm": 2, "tiers": [
        \{"name": "band", "shape": "ruffle", "fullness": 1}
      ]},
      "sizes": \{"M": \{"waist_cm": 76, "depths_cm": [4]}},
      "fabrics": \{"red": \{"width_cm": 112, "selvage_cm": 1, "one_way": false}},
      "orders": \{
        "Ana Lu": \{"colors": ["red"], "skirts": \{"M": 1}},
        "Ana\\u00a0Lu": \{"colors": ["red"], "skirts": \{"M": 2}}
      }
    }
    """
  expect run_on(job) == 1
  expect Log.lines == [
    `skirts: orders: "Ana Lu" and "Ana<U+00A0>Lu" are both AnaLu, `
      + "once spaces and invisible characters are left out",
  ]
  expect Stdout.out == ""
}

test "when two tiers share a name, every tier is numbered on the page" {
  job = """
    \{
      "design": \{"seam_cm": 1, "hem_cm": 2, "tiers": [
        \{"name": "band", "shape": "ruffle", "fullness": 1},
        \{"name": "frill", "shape": "ruffle", "fullness": 1.5},
        \{"name": "frill", "shape": "ruffle", "fullness": 1.5}
      ]},
      "sizes": \{"M": \{"waist_cm": 76, "depths_cm": [4, 20, 15]}},
      "fabrics": \{"red": \{"width_cm": 112, "selvage_cm": 1, "one_way": false}},
      "orders": \{"Ana": \{"colors": ["red", "red", "red"], "skirts": \{"M": 2}}}
    }
    """
  expect run_on(job, ["--all-rows"]) == 0
  expect Stdout.out == """
    Color  Old estimate  Cutting length     Difference
    red         1.190 m         1.320 m  0.130 m SHORT

    1 of 1 order would have run short
    Order  Color  Piece                   Cut size  Missing
    Ana    red    M band (tier 1)    78.0 x 6.0 cm   2 of 2
           red    M frill (tier 3)  65.0 x 18.0 cm   1 of 2

    Cutting rows in red (110.0 cm usable, any way)
    Rows  Starting at     Each  Pieces in each row    Across x along
     1-2      0.000 m  22.0 cm  1 x M frill (tier 2)  106.0 x 22.0 cm
       3      0.440 m  22.0 cm  2 x M frill (tier 2)  12.0 x 22.0 cm
                                1 x M frill (tier 3)  65.0 x 18.0 cm
     4-5      0.660 m  18.0 cm  1 x M frill (tier 3)  110.0 x 18.0 cm
    --- the old estimate runs out at 1.190 m ---
       6      1.020 m  18.0 cm  1 x M frill (tier 3)  65.0 x 18.0 cm
     7-8      1.200 m   6.0 cm  1 x M band (tier 1)   78.0 x 6.0 cm

    """
}

// What a name may be made of, such as one that's pasted from a spreadsheet or a web page.
table Mark         | text: Str  | shows: Bool {
  letter           | "Q"        | true
  ideograph        | "紅"       | true
  symbol           | "#"        | true
  space            | " "        | false
  no_break_space   | "\u{a0}"   | false
  wide_space       | "\u{3000}" | false
  soft_hyphen      | "\u{ad}"   | false
  zero_width_space | "\u{200b}" | false
  direction_mark   | "\u{200e}" | false
  byte_order_mark  | "\u{feff}" | false
}

test "a name is refused unless it shows on the line for its loss" (marks: [Mark?; 3]) {
  used = marks.filter_map(mark => mark)
  name = used.map(mark => mark.text).join("")
  exit_code = run_on(renamed(small_job, each("Bia", "red", "M", "flare"), name))
  shown = used.first_where(mark => mark.shows) else {
    expect (exit_code, Stdout.out) == (1, "")
    return
  }

  expect exit_code == 0
  expect Stdout.out.lines().any(line => line.ends_with("4 of 4") and line.contains(shown.text))
}

test "two names in a section are refused exactly when what shows of them is the same" (
  marks: [[Mark?; 3]; 2],
) {
  // The first name is QQ and the second is QQ or Qq, with any marks around and between the letters.
  letters = ["Q", each("Q", "q")]
  var names = List<Text>(), seen = List<Text>()
  for index, around in marks {
    all = around.map(mark => mark?.text else "")
    shown = around.map(mark => if mark is some(used) and used.shows { used.text } else { "" })
    names.push("{all[0]}Q{all[1]}{letters[index]}{all[2]}")
    seen.push("{shown[0]}Q{shown[1]}{letters[index]}{shown[2]}")
  }

  if names[0] == names[1] { return }  // A name that's repeated exactly has its own message.
  (section, entry) = each(
    ("sizes", `{"waist_cm": 70, "depths_cm": [40, 15]}`),
    ("fabrics", `{"width_cm": 140, "selvage_cm": 2, "one_way": true}`),
    ("orders", `{"colors": ["red", "gold"], "skirts": {}}`),
  )
  job = changed(small_job, names.map(name => ("{section}.{name}", copy entry)))
  exit_code = run_on(job, ["--buy"])
  expect exit_code == if seen[0] == seen[1] { 1 } else { 0 }
  if exit_code == 1 {
    expect Log.lines[0].starts_with("skirts: {section}: ")
    expect Log.lines[0].contains(" are both {seen[0]}, ")
  }
}
