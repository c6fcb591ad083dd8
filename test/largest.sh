#!/bin/sh
# Runs the largest grid, with the most thresholds, through the built program.
set -eu

key='"thresholds": [0.1, 0.2, 0.5, 1, 2, 5, 10, 20, 50, 100, 200, 500], "limit": 150'
cat > site.json <<END
{
  "wind": {"speed": 5, "from": 270, "stability": "D"},
  "grid": {"cell_size": 1, "upwind": 2000, "downwind": 2000, "crosswind": 2000},
  "pollutants": [{"name": "a", $key}, {"name": "b", $key}, {"name": "c", $key}],
  "stacks": [{"x": 0, "y": 0, "height": 50, "rates": [100, 50, 1]}]
}
END
"$PROGRAM" site.json map.ppm > out

# The peak was worked out separately.
expected='a: peak 968.7 µg/m³ in column 2814, row 2000 (x 814 m, y 0 m), over the limit of 150'
[ "$(head -n 1 out)" = "$expected" ] || { cat out; exit 1; }

size=$(head -n 2 map.ppm | tail -n 1)
width=${size% *}
height=${size#* }
[ "$width" -gt 4001 ]
[ "$height" -gt $((3 * 4001)) ]
[ "$(wc -c < map.ppm)" -eq $(($(head -n 3 map.ppm | wc -c) + 3 * width * height)) ]
