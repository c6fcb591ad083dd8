# Gaussian Plume Air Map

`plume` draws where the smoke from several chimneys goes. It works out the ground-level concentration of three pollutants over a grid that's turned to match the wind, saves one PPM picture with a banded map, contour lines and a legend for each, and prints each one's peak cell.

    stet build -o tmp/plume
    tmp/plume examples/riverside.json tmp/riverside.ppm

That prints:

    SO₂: peak 269.9 µg/m³ in column 231, row 140 (x 615 m, y 224 m), over the limit of 196
    NO₂: peak 164.8 µg/m³ in column 239, row 80 (x 550 m, y 520 m), within the limit of 188
    PM₁₀: peak 201.7 µg/m³ in column 255, row 199 (x 829 m, y -12 m), over the limit of 150

In the picture, the wind blows from left to right, and a compass shows north. Columns and rows count from 0 at a map's top left, and x and y are on your site plan. The exit code is 2 for a mistake in the command or the scenario, and 3 if the output couldn't be written.

## The scenario
Only the wind and the stacks are needed:

    {
      "wind": {"speed": 5, "from": 270, "stability": "D"},
      "stacks": [{"x": 0, "y": 0, "height": 50, "rates": [100, 50, 5]}]
    }

| Field | Meaning | Default |
|-|-|-|
| `wind.speed` | meters a second | |
| `wind.from` | where it comes from, in degrees clockwise from north | |
| `wind.stability` | `A` (very unstable) to `F` (stable) | |
| `stacks[].x`, `y` | meters on the site plan: east and north, unless the plan is rotated | |
| `stacks[].height` | meters, including any rise of the plume | |
| `stacks[].rates` | grams a second of each of the three pollutants | |
| `stacks[].name` | its label on the map | none |
| `title` | the picture's title | Air quality at ground level |
| `pollutants` | three of them, in the order of `rates` | SO₂, NO₂, PM₁₀ |
| `pollutants[].name` | its heading, which is needed if you list `pollutants` | |
| `pollutants[].thresholds` | the rising µg/m³ at which bands change and contours are drawn | 1, 2, 5, 10, 20, 50, 100, 200 |
| `pollutants[].limit` | the µg/m³ of a bold blue contour, which the peak is compared with | none |
| `grid.x`, `y` | the point on the plan that the grid is pinned to, and swings around | 0, 0 |
| `grid.upwind`, `downwind`, `crosswind` | whole meters that it reaches from there, with `crosswind` on each side | 500, 4500, 700 |
| `grid.cell_size` | whole meters | 5 |
| `grid.rotation` | turns the plan, with its grid and stacks, by degrees clockwise: it's the bearing of the plan's y axis | 0 |

The model is the steady Gaussian plume over flat, open country, with Briggs's spreads. It knows nothing of buildings, hills, inversions or background pollution. A peak is the highest of the cells' centers, so a coarse grid can miss a narrow plume, and a short one a distant peak. "Within the limit" speaks only of those centers, even where there's no warning about the grid's edge.

## What's proved and what's tested
Proved, for every scenario, of any run that doesn't stop at one of the run-time checks below:
- The map for all stacks is the sum of each stack's own map, pollutant by pollutant. It's exact to the last bit when they're added in the order listed.
- Adding the same angle to `wind.from` and `grid.rotation` changes no cell, to the last bit.
- A cell that's upwind of every stack reads zero. Placing the stacks, and the cells between the grid's corners, in the wind's frame is only tested.
- Every concentration is a finite number, and none is negative. This rests on the run-time checks of `exp`, sine and cosine.
- A cell's band never falls as its concentration rises, and the concentration lies between that band's thresholds. Painting the cell in its band's color is only tested.
- Every cell is at most the peak, and every cell before it in reading order is lower. That highest amount is the one that's rounded for showing, and the one that's compared with the limit. A pollutant is called "zero in every cell" just when it is. The rounding, the peak's printed place and putting each line together are only tested.
- A grid's first and last cells, at opposite corners, are as far out as each reach asks, and less than a cell farther. It's never larger than 4001 by 4001 cells.
- The saved picture and the printed peaks are both made from the map of all the stacks, the wind and the grid that were read from SCENARIO. A run that exits with 0 has saved the one and printed the other, unless it only gave help. Reading the JSON, and what's drawn from that map, are only tested.
- A saved file is a PPM header followed by exactly three bytes for each pixel that it declares. It's only saved to MAP, after a check has found that MAP isn't the scenario's file.

Only tested:
- The concentrations themselves, against worked examples, a separate version of the textbook formula and the conservation of mass.
- Each map's pixels, against its cells: the bands' colors, and a line for each threshold and the limit, where the cells cross it and nowhere else. No mark or name covers the limit's line in the finished picture.
- The legend, compass, axes, marks and lettering, both alone and in the whole picture, where each map has to have its own pollutant's heading, legend and peak. Each letter in the font has a shape of its own, but no test can tell that it looks right.
- That an older map is replaced whole or not at all, through a kill, a power loss or a failing disk, and that the map can't go to standard output.
- The largest grid. With three stacks it takes about 7 seconds and 700 MB.

Checked at run time:
- Each number's range, as the scenario is read.
- That `exp` gives a number from 0 to 1, and sine and cosine one from -1 to 1, since the prover can't follow them. The argument of `exp` is proved to be a number that isn't positive, and a test tries every angle that can be given.
- That a peak, as it's shown, is in the same band and on the same side of its limit as the exact one.
- Indexes and whole-number arithmetic that aren't proved safe.
