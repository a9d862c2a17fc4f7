#!/bin/sh
# Runs the built program, with its real Python half, on the README's example and on larger jobs.
set -eu
example="$(dirname "$0")/../examples/carnival.json"

"$PROGRAM" "$example" > report
cat > expected <<'END'
Color      Old estimate  Cutting length      Difference
crimson        49.750 m       118.988 m  69.238 m SHORT
turquoise      96.440 m       127.234 m  30.794 m SHORT
gold          153.390 m       148.570 m   4.820 m spare

3 of 3 orders would have run short
END
head -n 6 report | diff expected -
test "$(grep -c '^Cutting rows in' report)" = 2
test "$("$PROGRAM" --all-rows "$example" | grep -c '^Cutting rows in')" = 3

# A million more medium Firebirds each take four rows of 52.2 cm and one of 6 cm in crimson.
sed 's/"M": 22/"M": 1000022/' "$example" > million.json
"$PROGRAM" million.json > report
grep -q '^crimson .* 2148118.988 m .* SHORT$' report

# It's the number of sizes that takes time, so here 3,000 customers are each measured separately.
python3 - "$example" > bespoke.json <<'END'
import json, sys

with open(sys.argv[1]) as file:
    job = json.load(file)
colors = ["crimson", "crimson", "turquoise", "gold"]
job["sizes"] = {
    f"size {n}": {"waist_cm": (550 + n % 601) / 10, "depths_cm": [4, 30 + n % 23, 15 + n % 11, 8 + n % 7]}
    for n in range(3000)
}
job["orders"] = {f"order {n}": {"colors": colors, "skirts": {f"size {n}": 1}} for n in range(3000)}
print(json.dumps(job))
END
"$PROGRAM" bespoke.json > report
grep -q ' of 3,000 orders would have run short$' report

# Its printed rows have each customer's four segments, and add up to the cutting lengths.
"$PROGRAM" --all-rows bespoke.json > report
python3 - report <<'END'
import collections, re, sys

with open(sys.argv[1]) as file:
    colors, _, *listings = file.read().split("\n\n")
segments, lengths = collections.Counter(), {}
for listing in listings:
    color = listing.split()[3]
    lengths[color] = 0
    for line in listing.splitlines():
        if start := re.match(r" *(\d+)(?:-(\d+))? +[\d.]+ m +(\d+)\.(\d) cm", line):
            rows = int(start[2] or start[1]) - int(start[1]) + 1
            lengths[color] += rows * int(start[3] + start[4])
        if pieces := re.search(r"(\d+) x size (\d+) flare", line):
            segments[int(pieces[2])] += rows * int(pieces[1])
assert segments == dict.fromkeys(range(3000), 4)
table = [line.split() for line in colors.splitlines()[1:]]
assert lengths == {cells[0]: int(cells[3].replace(".", "")) for cells in table}
END

# The README's example of --buy.
bolts="$(dirname "$0")/../examples/bolts.json"
"$PROGRAM" --buy "$bolts" > list
cat > expected <<'END'
Color      From shelf   Whole bolts  Cut length     To buy
crimson       0.000 m  4 x 25.000 m    22.827 m  122.827 m
turquoise     0.000 m  5 x 25.000 m     6.500 m  131.500 m
gold          5.105 m  5 x 25.000 m    23.500 m  148.500 m

Cutting rows in crimson (136.0 cm usable, one way)
Bolt 1: 25.000 m, 24.250 m washed, 0.010 m left
 Rows  Starting at     Each  Pieces in each row  Across x along
 1-42      0.000 m  57.0 cm  1 x L flare         95.3 x 57.0 cm
43-47     23.940 m   6.0 cm  1 x L waistband     98.6 x 6.0 cm
END
head -n 10 list | diff expected -

# The report gains a last line, and Python isn't troubled by the new fields.
{ "$PROGRAM" "$example"; printf "\nBolts, shelf and shrinkage aren't counted here: see --buy.\n"; } > expected
"$PROGRAM" "$bolts" | diff expected -

# The README's advice for gold that narrows by 4 cm gives narrower strips, and the same old estimate.
widest_gold() { "$PROGRAM" --buy "$1" | sed -n '/^Cutting rows in gold/,$p' | grep -o '[0-9.]* x [0-9.]* cm' | sort -n | tail -n 1; }
sed '/"gold": {/,/}/s/"selvage_cm": 1,/"selvage_cm": 3,/' "$bolts" > narrowing.json
widest_gold "$bolts" | grep -q '^148.0 x'
widest_gold narrowing.json | grep -q '^144.0 x'
"$PROGRAM" narrowing.json > report
grep -q '^gold  *153.390 m ' report

# A billion rows of 40 cm, on a bolt each, are answered at once.
cat > billion.json <<'END'
{
  "design": {"seam_cm": 1, "hem_cm": 2, "tiers": [{"name": "frill", "shape": "ruffle", "fullness": 1}]},
  "sizes": {"M": {"waist_cm": 100, "depths_cm": [37]}},
  "fabrics": {"red": {"width_cm": 104, "selvage_cm": 1, "one_way": false, "bolt_cm": 50}},
  "orders": {"Ana": {"colors": ["red"], "skirts": {"M": 1000000000}}}
}
END
timeout 10 "$PROGRAM" --buy billion.json > list
grep -q '^red .* 999999999 x 0.500 m  *0.400 m  499999999.900 m$' list
grep -q '^Bolts 1-999999999, each: ' list

# The 3,000 customers' segments are all on the bolts, once each.
sed 's/"one_way"/"bolt_cm": 2500, "shrink_percent": 3, "one_way"/g' bespoke.json > bolts.json
"$PROGRAM" --buy bolts.json > list
python3 - list <<'END'
import collections, re, sys

segments = collections.Counter()
with open(sys.argv[1]) as file:
    for line in file:
        if length := re.match(r"(?:Bolts (\d+)-(\d+), each|Bolt \d+|Cut length):", line):
            alike = int(length[2]) - int(length[1]) + 1 if length[1] else 1
        if start := re.match(r" *(\d+)(?:-(\d+))? +[\d.]+ m ", line):
            rows = int(start[2] or start[1]) - int(start[1]) + 1
        if pieces := re.search(r"(\d+) x size (\d+) flare", line):
            segments[int(pieces[2])] += alike * rows * int(pieces[1])
assert segments == dict.fromkeys(range(3000), 4)
END

# With waistbands in one piece on 90 cm cloth, each customer gets one, sideways only if it has to be.
python3 - bespoke.json > bands.json <<'END'
import json, sys

with open(sys.argv[1]) as file:
    job = json.load(file)
job["design"]["tiers"][0]["one_piece"] = True
job["fabrics"]["black"] = {"width_cm": 90, "selvage_cm": 1, "one_way": False}
for order in job["orders"].values():
    order["colors"][0] = "black"
print(json.dumps(job))
END
"$PROGRAM" --all-rows bands.json > report
python3 - report <<'END'
import re, sys

bands = []
with open(sys.argv[1]) as file:
    for line in file:
        if start := re.match(r" *(\d+)(?:-(\d+))? +[\d.]+ m ", line):
            rows = int(start[2] or start[1]) - int(start[1]) + 1
        if pieces := re.search(r"(\d+) x size (\d+) waistband +(.*)", line):
            bands += rows * int(pieces[1]) * [(int(pieces[2]), " ".join(pieces[3].split()))]
assert len(bands) == 3000
for n, (size, placement) in enumerate(sorted(bands)):
    cut = (((550 + n % 601) * 105 + 99) // 100 + 20) / 10
    assert (size, placement) == (n, f"{cut} x 6.0 cm" if cut <= 88 else f"6.0 x {cut} cm sideways")
END

# A billion sideways bands, two to a row and a row to a bolt, are answered at once.
sed 's/"fullness": 1/&, "one_piece": true/; s/"waist_cm": 100/"waist_cm": 120/; s/"bolt_cm": 50/"bolt_cm": 200/' \
  billion.json > billion_bands.json
timeout 10 "$PROGRAM" --buy billion_bands.json > list
grep -q '^red .* 499999999 x 2.000 m  *1.220 m  999999999.220 m$' list

# A billion pieces are stacked beside one sideways band, and those past the old estimate are counted.
cat > stacks.json <<'END'
{
  "design": {"seam_cm": 0, "hem_cm": 0, "tiers": [{"name": "band", "shape": "ruffle", "fullness": 1, "one_piece": true}]},
  "sizes": {"XL": {"waist_cm": 100000000, "depths_cm": [0.1]}, "S": {"waist_cm": 50, "depths_cm": [0.1]}},
  "fabrics": {"red": {"width_cm": 110, "selvage_cm": 0, "one_way": false}},
  "orders": {"Ana": {"colors": ["red"], "skirts": {"XL": 1, "S": 1000000000}}}
}
END
timeout 10 "$PROGRAM" stacks.json > report
grep -q '^red  *501000.000 m  *1000000.000 m  *499000.000 m SHORT$' report
grep -q ' S band .* 499000000 of 1000000000$' report
grep -q ' 1000000000 x S band .* stacked 1000000000 deep$' report
