#!/bin/sh
# Runs the built program, with its real Python half, on the README's example and on larger jobs.
set -eu
example="$(dirname "$0")/../examples/carnival.json"

"$PROGRAM" "$example" > report
cat > expected <<'END'
Color      Old estimate  Cutting length      Difference
crimson        49.750 m       118.988 m  69.238 m SHORT
turquoise      96.440 m       127.234 m  30.794 m SHORT
gold          153.390 m       148.570 m   4.820 m spare

3 of 3 orders would have run short
END
head -n 6 report | diff expected -
test "$(grep -c '^Cutting rows in' report)" = 2
test "$("$PROGRAM" --all-rows "$example" | grep -c '^Cutting rows in')" = 3

# A million more medium Firebirds each take four rows of 52.2 cm and one of 6 cm in crimson.
sed 's/"M": 22/"M": 1000022/' "$example" > million.json
"$PROGRAM" million.json > report
grep -q '^crimson .* 2148118.988 m .* SHORT$' report

# It's the number of sizes that takes time, so here 3,000 customers are each measured separately.
python3 - "$example" > bespoke.json <<'END'
import json, sys

with open(sys.argv[1]) as file:
    job = json.load(file)
colors = ["crimson", "crimson", "turquoise", "gold"]
job["sizes"] = {
    f"size {n}": {"waist_cm": (550 + n % 601) / 10, "depths_cm": [4, 30 + n % 23, 15 + n % 11, 8 + n % 7]}
    for n in range(3000)
}
job["orders"] = {f"order {n}": {"colors": colors, "skirts": {f"size {n}": 1}} for n in range(3000)}
print(json.dumps(job))
END
"$PROGRAM" bespoke.json > report
grep -q ' of 3,000 orders would have run short$' report

# Its printed rows have each customer's four segments, and add up to the cutting lengths.
"$PROGRAM" --all-rows bespoke.json > report
python3 - report <<'END'
import collections, re, sys

with open(sys.argv[1]) as file:
    colors, _, *listings = file.read().split("\n\n")
segments, lengths = collections.Counter(), {}
for listing in listings:
    color = listing.split()[3]
    lengths[color] = 0
    for line in listing.splitlines():
        if start := re.match(r" *(\d+)(?:-(\d+))? +[\d.]+ m +(\d+)\.(\d) cm", line):
            rows = int(start[2] or start[1]) - int(start[1]) + 1
            lengths[color] += rows * int(start[3] + start[4])
        if pieces := re.search(r"(\d+) x size (\d+) flare", line):
            segments[int(pieces[2])] += rows * int(pieces[1])
assert segments == dict.fromkeys(range(3000), 4)
table = [line.split() for line in colors.splitlines()[1:]]
assert lengths == {cells[0]: int(cells[3].replace(".", "")) for cells in table}
END
