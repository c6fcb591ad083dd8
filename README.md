# Gaussian Plume Air Map

`plume` shows where the smoke from several chimneys goes, in one picture that you can take to a town meeting. You describe the weather and the chimneys, which it calls stacks, and it maps the concentration of three pollutants at ground level. It prints the peak of each pollutant, and says whether that's over your limit. For each place that you list, such as a school, it also says how much gets there and from which stacks.

## Running it
The input is a *scenario*, which is a JSON file. This one is examples/riverside.json:

    {
      "title": "Riverside Works on a summer afternoon",
      "wind": {"speed": 4, "from": 250, "stability": "C"},
      "pollutants": [
        {"name": "SO₂", "thresholds": [5, 10, 20, 50, 100, 150, 250], "limit": 196},
        {"name": "NO₂", "thresholds": [5, 10, 20, 50, 100, 150, 250], "limit": 188},
        {"name": "PM₁₀", "thresholds": [1, 2, 5, 10, 20, 50, 100], "limit": 150}
      ],
      "stacks": [
        {"name": "Boilers", "x": 0, "y": 0, "height": 70, "rates": [32, 12, 1.5]},
        {"name": "Lime kiln", "x": 160, "y": 380, "height": 45, "rates": [5, 8, 2.5]},
        {"name": "Dryer", "x": 620, "y": -90, "height": 25, "rates": [0, 1.2, 3]}
      ],
      "places": [
        {"name": "School", "x": 420, "y": 820},
        {"name": "Mill Lane", "x": 1500, "y": 600},
        {"name": "Care home", "x": -650, "y": -200}
      ]
    }

From the project's folder, build the program, and give it the scenario and the name of the picture to save:

    stet build -o tmp/plume
    tmp/plume examples/riverside.json tmp/riverside.ppm

It saves the picture in the PPM format, and prints:

    SO₂: peak 269.9 µg/m³ in column 231, row 140 (x 615 m, y 224 m), over the limit of 196
    NO₂: peak 164.8 µg/m³ in column 239, row 80 (x 550 m, y 520 m), within the limit of 188
    PM₁₀: peak 201.7 µg/m³ in column 255, row 199 (x 829 m, y -12 m), over the limit of 150
    1. School (x 420 m, y 820 m)
      SO₂: under 0.001 µg/m³
      SO₂ at worst: 312.5 µg/m³ in a wind from 208°, over the limit of 196 (Boilers 72%, Lime kiln 28%)
      NO₂: under 0.001 µg/m³
      NO₂ at worst: 229.2 µg/m³ in a wind from 209°, over the limit of 188 (Lime kiln 65%, Boilers 35%)
      PM₁₀: under 0.001 µg/m³
      PM₁₀ at worst: 57.09 µg/m³ in a wind from 210°, within the limit of 150 (Lime kiln 83%, Boilers 17%)
    2. Mill Lane (x 1500 m, y 600 m)
      SO₂: 113.2 µg/m³, within the limit of 196 (Boilers 95%, Lime kiln 5%)
      SO₂ at worst: 115.9 µg/m³ in a wind from 249°, within the limit of 196 (Boilers 97%, Lime kiln 3%)
      NO₂: 48.82 µg/m³, within the limit of 188 (Boilers 83%, Lime kiln 17%)
      NO₂ at worst: 49.04 µg/m³ in a wind from 251°, within the limit of 188 (Boilers 77%, Lime kiln 23%)
      PM₁₀: 7.836 µg/m³, within the limit of 150 (Boilers 65%, Lime kiln 33%, Dryer 2%)
      PM₁₀ at worst: 24.22 µg/m³ in a wind from 232°, within the limit of 150 (Dryer 100%)
    3. Care home (x -650 m, y -200 m)
      SO₂: zero
      SO₂ at worst: 269.4 µg/m³ in a wind from 73°, over the limit of 196 (Boilers 100%)
      NO₂: zero
      NO₂ at worst: 102.3 µg/m³ in a wind from 73°, within the limit of 188 (Boilers 99%, Dryer 1%)
      PM₁₀: zero
      PM₁₀ at worst: 21.63 µg/m³ in a wind from 54°, within the limit of 150 (Lime kiln 100%)

The first three lines give each pollutant's *peak*, which is the highest cell of its map. Columns and rows count from 0 at the map's top left, and x and y are on your site plan. Each place then has two lines for each pollutant, one for the given wind and one for the worst wind direction.

The exit code is 0 if all went well, even if the air is over a limit. It's 2 for a mistake in the command or the scenario, and 3 if the output couldn't be written. An existing file is only replaced if it's empty or begins with "P6", as a PPM does. Any other file is kept, and the exit code is 2, or 3 if the file can't be read.

## The picture
The picture has the title and the weather at the top, then a map for each pollutant, and then a table of the places.

- Each map is a grid of cells that's turned so that the wind blows from left to right. A compass shows north.
- The cells are colored in bands, darker where the air is worse, and the legend beside the map gives each band's range. A thin contour line runs between two bands, and a bold blue one shows the limit.
- A ring marks each stack, a cross marks the peak, and a numbered box marks each place. A box that has had to move aside points to a dot on its place.
- The heading above a map gives its peak. Each [warning](#warnings) is on a red banner under the heading.
- The table lists every place, on the map or off it. An amount that's over its limit is white on red, and is followed by "(over)".

## The scenario
Only `wind` and `stacks` have to be given.

| Field | Meaning | Default |
|-|-|-|
| `wind.speed` | meters a second | |
| `wind.from` | where it comes from, in degrees clockwise from north | |
| `wind.stability` | `A` (very unstable) to `F` (stable) | |
| `stacks[].x`, `y` | meters on the site plan: east and north, unless the plan is rotated | |
| `stacks[].height` | meters, including any rise of the plume | |
| `stacks[].rates` | grams a second of each of the three pollutants | |
| `stacks[].name` | its label on the map and in a place's shares | with a blank name or none, the second stack is "stack 2" in shares, and has no label |
| `places` | up to 50 | none |
| `places[].name` | its name, which can't be blank | |
| `places[].x`, `y` | meters on the site plan, as for a stack | |
| `title` | the picture's title | Air quality at ground level |
| `pollutants` | three of them, in the order of `rates` | SO₂, NO₂, PM₁₀ |
| `pollutants[].name` | its heading, which is needed if you list `pollutants` | |
| `pollutants[].thresholds` | the rising µg/m³ at which bands change and contours are drawn | 1, 2, 5, 10, 20, 50, 100, 200 |
| `pollutants[].limit` | the µg/m³ of a bold blue contour, which the peak and the places are compared with | none |
| `grid.x`, `y` | the point on the plan that the grid is pinned to, and swings around | 0, 0 |
| `grid.upwind`, `downwind`, `crosswind` | whole meters that it reaches from there, with `crosswind` on each side | 500, 4500, 700 |
| `grid.cell_size` | whole meters | 5 |
| `grid.rotation` | turns the plan, with its grid, stacks and places, by degrees clockwise: it's the bearing of the plan's y axis | 0 |

## Places
A place's amount is what a cell centered on it would read, on the grid or off it. Unless it's zero or a [trace](#traces), it's split into the stacks' shares. Those are whole percents that add up to 100, with the largest first and any of 0% left out.

"At worst" is the most that the place gets in 360 winds: the given one, turned clockwise by 0 to 359 whole degrees. To see the map in the worst wind, run again with its bearing as `wind.from`, and leave `grid.rotation` as it is.

## Warnings
A cell reads the air at its center, so a coarse grid can miss a narrow plume, and a short grid can miss a distant peak. To catch that, `plume` also works out the air, from all the stacks together, at 311 *spots* straight downwind of each stack. They're a meter apart from 10 m, 10 m apart from 100 m, 100 m apart from 1 km, and a kilometer apart from 10 km to 50 km. Each place is a spot too. Only the given wind can cause a warning.

**"The grid misses"** names a pollutant's highest spot, if that's more than 1.1 times the peak, or is over the limit when the peak isn't. A spot that's only a trace causes no warning.

    SO₂: peak 166.9 µg/m³ in column 199, row 60 (x 495 m, y 400 m), within the limit of 196; but the grid misses 467.3 µg/m³ (x 16000 m, y 0 m), over the limit of 196

**"Off the map it reaches"** names the highest spot that's outside every cell's square, if that's over the limit, however high the peak is. It's left out if the first warning already names that spot, and otherwise comes after it.

    SO₂: peak 556.4 µg/m³ in column 199, row 60 (x 495 m, y 400 m), over the limit of 196; off the map it reaches 472.3 µg/m³ (x 16000 m, y 0 m), over the limit of 196

If there's no warning and the peak is on the grid's edge, the line says that it may be higher outside.

## Traces
A *trace* is an amount that's above zero but too small to matter. It's less than 0.001 µg/m³, and is shown as "under 0.001". Where a pollutant's limit is below 0.1, a trace is instead less than a hundredth of that limit, and is shown as "under 1% of the limit". The exact amount decides, and any larger amount is shown as a number.

At a place, a trace has no wind or shares, and isn't compared with the limit. A peak that's a trace isn't compared either, and has no position, cross or remark about the grid's edge. Its bands and contours are still drawn, and a larger spot can still cause a warning:

    SO₂: under 0.001 µg/m³ in every cell; but the grid misses 231.1 µg/m³ (x 13000 m, y 0 m), over the limit of 196

## What it can't tell you
- The model is the steady Gaussian plume over flat, open country. It knows nothing of buildings, hills, inversions or background pollution.
- **Cells, spots and winds are samples.** There can be worse air between two plumes, between two spots, less than 10 m from a stack, beyond 50 km or in a wind between two of the 360. So a line that never says "over the limit" means that no cell's center and no spot is over it, and not that the air is within it everywhere.
- **"At worst" tries no other speed or stability class,** so other weather can bring much more.
- **On a coarse grid, the limit's line can take in a place that's clean,** since it's drawn between the cells' centers. Trust the table, whose amounts are worked out at each place.
- The computer keeps about 16 digits. So a tie between mirror images, as in a row of identical stacks, can fall either way, and an amount that's too small to hold is "zero".
- Among close places, the boxes' pointers can cross, or run under other boxes.
- A character that the font lacks, such as a Greek letter or ≤, is drawn as an empty box.

## What's proved and what's tested
**These rules are proved** for every scenario, unless the run stops at one of the checks below. They're about the amounts that the program works out, and don't show that those amounts are right.

- The map for all stacks is the sum of each stack's own map, added in the order listed. A cell that's upwind of every stack reads zero, and no cell is negative or infinite.
- Turning the wind and the grid by the same angle changes no cell, no peak's line and no place's amounts or shares.
- A cell's band never falls as its concentration rises, and no cell is higher than the peak.
- If any cell, spot or place is over a limit in the given wind, that pollutant's line says "over the limit". If a spot that's found to be off the map is over it, the line names the highest of those.
- A peak, or the amount that's found for a place, is called zero or a trace just when it is one.
- None of the 360 winds brings a place more than its "at worst". The shares of an amount add up to 100.
- The picture and the printed lines are made from the one scenario that was read. The saved file is a PPM header and three bytes for each pixel that it declares.
- A file is only replaced if, just before the save, it was found to be empty or to begin with "P6".

`stet prove --list-claims` prints all the claims, including finer ones about ties, the grid's size and when a warning is due.

**These parts are only tested,** though the proved rules rely on them:

- The concentrations are compared with worked examples, a separate version of the textbook formula and the conservation of mass.
- Tests check how the scenario is read, that each pollutant gets its own rates and limit, which way the wind blows, where cells and spots lie, and which spots are off the map.
- They check each stack's share before it's rounded, and the rest of the wording of each line, including its numbers.
- They check all of the drawing, including the headings, the banners and the table, by reading the picture's pixels.
- They check that an older picture is replaced whole or not at all, through a kill, a power loss or a failing disk.

**These are checked on every run:** the ranges of the scenario's numbers, the ranges of what `exp`, sine and cosine return, that unrounded shares add up to about 100, and that a rounded amount stays in its band and on its side of the limit. So are the indexes and whole-number sums that aren't proved safe.

## Speed
The largest grid, of 4001 by 4001 cells, takes about 8 seconds and 700 MB with three stacks and 50 places. The time for the spots grows with the square of the number of stacks, so 100 stacks take about 0.1 seconds, 1000 take 12 and 3000 take 100. Listing 50 places adds about 2 seconds for each 1000 stacks.

## Changing it
NOTES.md has the rules that a change has to keep. Run `stet prove --thorough` and then `stet test --thorough --scripts` to check one. Each module's tests are beside it in src/, and those of the whole command are in src/main.tests, src/end_to_end/ and test/.
