#!/bin/sh
# Runs 400 stacks through the built program. The spots' work grows with the square of that number.
set -eu

# Together they make one stack of 100 g/s, whose highest spot was worked out separately.
stack='{"x": 0, "y": 9000, "height": 50, "rates": [0.25, 0, 0]}'
stacks=$stack
for _ in $(seq 399); do stacks="$stacks, $stack"; done

cat > site.json <<END
{
  "wind": {"speed": 5, "from": 270, "stability": "D"},
  "grid": {"cell_size": 100, "downwind": 0},
  "stacks": [$stacks]
}
END
"$PROGRAM" site.json map.ppm > out

expected='SO₂: zero in every cell; but the grid misses 968.7 µg/m³ (x 810 m, y 9000 m)'
[ "$(head -n 1 out)" = "$expected" ] || { cat out; exit 1; }
