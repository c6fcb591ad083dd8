#!/bin/sh
# Runs 400 stacks and 50 places through the built program. The spots' work grows with the square of
# the number of stacks.
set -eu

# Together they make one stack of 100 g/s, whose highest spot was worked out separately.
stack='{"x": 0, "y": 9000, "height": 50, "rates": [0.25, 0, 0]}'
stacks=$stack
for _ in $(seq 399); do stacks="$stacks, $stack"; done

place='{"name": "Farm", "x": 0, "y": 9810}'
places=$place
for _ in $(seq 49); do places="$places, $place"; done

cat > site.json <<END
{
  "wind": {"speed": 5, "from": 270, "stability": "D"},
  "grid": {"cell_size": 100, "downwind": 0},
  "stacks": [$stacks],
  "places": [$places]
}
END
"$PROGRAM" site.json map.ppm > out

expected='SO₂: zero in every cell; but the grid misses 968.7 µg/m³ (x 810 m, y 9000 m)'
[ "$(head -n 1 out)" = "$expected" ] || { cat out; exit 1; }

# Each stack's share is a quarter of a point, so the first 100 get a point each.
shares=$(seq -f 'stack %g 1%%' -s ', ' 100)
expected="  SO₂ at worst: 968.7 µg/m³ in a wind from 180° ($shares)"
[ "$(grep -cxF "$expected" out)" -eq 50 ] || { cat out; exit 1; }
