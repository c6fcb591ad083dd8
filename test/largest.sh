#!/bin/sh
# Runs the largest grid, with the most thresholds and places, through the built program.
set -eu

key='"thresholds": [0.1, 0.2, 0.5, 1, 2, 5, 10, 20, 50, 100, 200, 500], "limit": 150'
places='{"name": "School", "x": 814, "y": 0}'
for n in $(seq 2 50); do places="$places, {\"name\": \"House $n\", \"x\": $((n * 20)), \"y\": 50}"; done

cat > site.json <<END
{
  "wind": {"speed": 5, "from": 270, "stability": "D"},
  "grid": {"cell_size": 1, "upwind": 2000, "downwind": 2000, "crosswind": 2000},
  "pollutants": [{"name": "a", $key}, {"name": "b", $key}, {"name": "c", $key}],
  "stacks": [{"x": 0, "y": 0, "height": 50, "rates": [100, 50, 1]}],
  "places": [$places]
}
END
"$PROGRAM" site.json map.ppm > out

# The peak and the first spot off the map were worked out separately.
expected='a: peak 968.7 µg/m³ in column 2814, row 2000 (x 814 m, y 0 m), over the limit of 150'
expected="$expected; off the map it reaches 486.1 µg/m³ (x 2100 m, y 0 m), over the limit of 150"
[ "$(head -n 1 out)" = "$expected" ] || { cat out; exit 1; }

# The school is on the peak.
expected='  a at worst: 968.7 µg/m³ in a wind from 270°, over the limit of 150 (stack 1 100%)'
[ "$(sed -n 6p out)" = "$expected" ] || { cat out; exit 1; }
[ "$(wc -l < out)" -eq $((3 + 50 * 7)) ]

size=$(head -n 2 map.ppm | tail -n 1)
width=${size% *}
height=${size#* }
[ "$width" -gt 4001 ]
[ "$height" -gt $((3 * 4001)) ]
[ "$(wc -c < map.ppm)" -eq $(($(head -n 3 map.ppm | wc -c) + 3 * width * height)) ]
