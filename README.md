# Gaussian Plume Air Map

`plume` draws where the smoke from several chimneys goes. It works out the ground-level concentration of three pollutants over a grid that's turned to match the wind, saves one PPM picture with a banded map, contour lines and a legend for each, and prints each one's peak cell. It warns if it finds worse air that the grid misses, or air off the map that's over a limit. For each place that you list, such as a school, it says what gets there, from which stacks, and in the worst wind.

    stet build -o tmp/plume
    tmp/plume examples/riverside.json tmp/riverside.ppm

That prints:

    SO₂: peak 269.9 µg/m³ in column 231, row 140 (x 615 m, y 224 m), over the limit of 196
    NO₂: peak 164.8 µg/m³ in column 239, row 80 (x 550 m, y 520 m), within the limit of 188
    PM₁₀: peak 201.7 µg/m³ in column 255, row 199 (x 829 m, y -12 m), over the limit of 150
    1. School (x 420 m, y 820 m)
      SO₂: under 0.001 µg/m³
      SO₂ at worst: 312.5 µg/m³ in a wind from 208°, over the limit of 196 (Boilers 72%, Lime kiln 28%)

and goes on with the school's other pollutants, and two more places.

In the picture, the wind blows from left to right, and a compass shows north. Columns and rows count from 0 at a map's top left, and x and y are on your site plan. The exit code is 2 for a mistake in the command or the scenario, and 3 if the output couldn't be written.

An existing file is only replaced if it's empty or begins with "P6", as a PPM does. Any other is kept, whatever its name, and the exit code is 2. One that can't be read is kept too, and the exit code is 3.

## The scenario
Only the wind and the stacks are needed:

    {
      "wind": {"speed": 5, "from": 270, "stability": "D"},
      "stacks": [{"x": 0, "y": 0, "height": 50, "rates": [100, 50, 5]}]
    }

| Field | Meaning | Default |
|-|-|-|
| `wind.speed` | meters a second | |
| `wind.from` | where it comes from, in degrees clockwise from north | |
| `wind.stability` | `A` (very unstable) to `F` (stable) | |
| `stacks[].x`, `y` | meters on the site plan: east and north, unless the plan is rotated | |
| `stacks[].height` | meters, including any rise of the plume | |
| `stacks[].rates` | grams a second of each of the three pollutants | |
| `stacks[].name` | its label on the map and in a place's shares | none on the map, and "stack 2" in shares |
| `places` | up to 50 | none |
| `places[].name` | its name, which can't be blank | |
| `places[].x`, `y` | meters on the site plan, as for a stack | |
| `title` | the picture's title | Air quality at ground level |
| `pollutants` | three of them, in the order of `rates` | SO₂, NO₂, PM₁₀ |
| `pollutants[].name` | its heading, which is needed if you list `pollutants` | |
| `pollutants[].thresholds` | the rising µg/m³ at which bands change and contours are drawn | 1, 2, 5, 10, 20, 50, 100, 200 |
| `pollutants[].limit` | the µg/m³ of a bold blue contour, which the peak and the places are compared with | none |
| `grid.x`, `y` | the point on the plan that the grid is pinned to, and swings around | 0, 0 |
| `grid.upwind`, `downwind`, `crosswind` | whole meters that it reaches from there, with `crosswind` on each side | 500, 4500, 700 |
| `grid.cell_size` | whole meters | 5 |
| `grid.rotation` | turns the plan, with its grid, stacks and places, by degrees clockwise: it's the bearing of the plan's y axis | 0 |

The model is the steady Gaussian plume over flat, open country, with Briggs's spreads. It knows nothing of buildings, hills, inversions or background pollution.

## Places
A place's amount is what a cell centered on it would read, on the grid or off it. Unless it's zero or shown as a [trace](#traces), it's split among the stacks in whole percents that add up to 100, with the largest first and any of 0% left out.

"At worst" is the most that the place gets in 360 winds: the given one, turned clockwise by 0 to 359 whole degrees. To see the map in the worst wind, run again with its bearing as `wind.from`, and leave `grid.rotation` as it is.

Each map marks the places on it with their numbers, in boxes. A box that has had to move aside points to a dot on its place. The table under the maps lists every place, and shows an amount that's over its limit in white on red, followed by "(over)".

## When the grid misses the worst air
A peak is the highest of the cells' centers, so a coarse grid can miss a narrow plume, and a short one a distant peak. So `plume` also works out the air, from all the stacks together, at 311 *spots* straight downwind of each stack, on the grid or off it. They're a meter apart from 10 m, 10 m apart from 100 m, 100 m apart from 1 km, and a kilometer apart from 10 km to 50 km. In the given wind, each listed place is a spot too. Other winds never cause a warning.

A peak on the grid's edge comes with a remark that it may be higher outside, unless one of the warnings below takes its place.

If a pollutant's highest spot is more than 1.1 times its peak, or is over its limit when the peak isn't, its line gets a warning, unless that spot is only a trace. The picture has the same warning, on a red banner above that map.

    SO₂: peak 166.9 µg/m³ in column 199, row 60 (x 495 m, y 400 m), within the limit of 196; but the grid misses 467.3 µg/m³ (x 16000 m, y 0 m), over the limit of 196

A spot is *off the map* if it's outside every cell's square. If the highest of those is over the limit, the line names it, however high the peak is:

    SO₂: peak 556.4 µg/m³ in column 199, row 60 (x 495 m, y 400 m), over the limit of 196; off the map it reaches 472.3 µg/m³ (x 16000 m, y 0 m), over the limit of 196

That's left out if "the grid misses" already names that spot, and comes after it if it names another. Each warning has its own banner.

## Traces
A *trace* is above zero and under 0.001 µg/m³, going by the exact amount, so 0.00099998 is one. It's too small to matter, and is shown without a number. Zero is still "zero".

At a place, a trace is just "under 0.001", in print and in the table, with no wind, verdict or shares. A peak that's a trace has no position, verdict, remark about the grid's edge or cross on its map, though its bands and contours are drawn as usual. A highest spot that's a trace causes no warning, but a larger one still does:

    SO₂: under 0.001 µg/m³ in every cell; but the grid misses 231.1 µg/m³ (x 13000 m, y 0 m), over the limit of 196

**Where a limit is below 0.1, a trace is above zero and under a hundredth of that limit,** and reads "under 1% of the limit". Anything larger is shown in full, whether it's a peak, a spot or at a place. So a trace is always under 1% of its limit.

    Cadmium: under 1% of the limit in every cell

## What it can't tell you
- **Cells, spots and winds are samples.** There can be worse air between two plumes, between two spots, less than 10 m from a stack, beyond 50 km or in a wind between two of the 360. So a line that never says "over the limit" means that no cell's center and no spot is over it, and not that the air is within it everywhere.
- **"At worst" tries no other speed or stability class,** so other weather can bring much more.
- **On a coarse grid, the limit's line can take in a place that's clean,** since it's drawn between the cells' centers. Trust the table, whose amounts are worked out at each place.
- The computer keeps about 16 digits. So a tie between mirror images, as in a row of identical stacks, can fall either way, and an amount that's too small to hold is "zero".
- Among close places, the boxes' pointers can cross, or run under other boxes.
- A character that the font lacks, such as a Greek letter or ≤, is drawn as an empty box.

## What's proved and what's tested
The rules below are proved for every scenario, unless the run stops at one of the run-time checks at the end. They're about the amounts that the program works out, and don't show that those amounts are right.

### Proved
The map:
- The map for all stacks is the sum of each stack's own map, pollutant by pollutant. It's exact when they're added in the order listed.
- Adding the same angle to `wind.from` and `grid.rotation` changes no cell, spot or peak's line, and no place's amounts or shares. Each worst wind turns by that angle.
- A cell that's upwind of every stack reads zero.
- Every concentration is a finite number, and none is negative.
- A cell's concentration lies between its band's thresholds, and its band never falls as its concentration rises.
- The grid goes as far as each reach asks, and less than a cell farther. It's never larger than 4001 by 4001 cells.
- Places change no cell.

Peaks and warnings:
- The peak is the highest cell, and the first in reading order if several are equal. Its exact amount is what's compared with the limit.
- A pollutant is called "zero in every cell" just when it is. It's called "under 0.001 µg/m³ in every cell", or with a limit below 0.1 "under 1% of the limit in every cell", just when its highest cell is a trace. In those cases no cell is chosen for a cross. Otherwise the peak's is.
- An amount that's 1% of its limit or more is never called a trace, as a peak or at a place.
- If any cell or spot is over a pollutant's limit, its line says "over the limit". In the given wind, each place is a spot.
- A spot reads what a cell centered on it would.
- "The grid misses" is called for just when the highest spot is over the limit and the peak isn't, or when it's more than 1.1 times the peak and is more than a trace. It's about the first of the highest spots. That the line then has the warning is only tested.
- If any spot that's found to be off the map is over the limit, the line gives the amount and position of the first of the highest such spots, and so does the last warning that's worded for the heading. "Off the map it reaches" is called for just then, unless "the grid misses" is about that spot. Finding which spots are off the map is only tested.

Places:
- No wind that's a whole number of degrees from the given one brings a place more than its "at worst". Of equal winds, the least turn clockwise is chosen. Running again in that wind gives exactly that amount and those shares.
- If the amount that's found for a place is over the limit, its line says so. That amount is called "zero" just when it is, and "under 0.001 µg/m³" or "under 1% of the limit", whichever suits its limit, just when it's a trace. That it's the same amount as at the place's spot is only tested.
- The shares of an amount above zero add up to 100. Each is rounded by less than a point, and the spare points go to the largest remainders. The largest is listed first, none is 0%, and ties go to the stack listed first. Working out each stack's share before it's rounded is only tested.

The output:
- The saved picture and the printed lines are all made from the one scenario that was read. A run that exits with 0 has saved the picture and printed the lines, unless it only gave help.
- A saved file is a PPM header followed by exactly three bytes for each pixel that it declares. It's only saved to MAP, after a check that MAP isn't the scenario's file.
- A file is only replaced if it was found to be empty or to begin with "P6". It's looked at just before the save, so what another program writes there during the save isn't protected.

### Only tested
The proved rules rely on these parts, which aren't proved themselves:
- Reading the scenario, and pairing each pollutant with its own rates, name, thresholds and limit.
- The concentrations themselves, in cells, at spots and at places. They're tested against worked examples, a separate version of the textbook formula and the conservation of mass.
- Which way the wind blows across the plan, and where the stacks, the spots and the cells between the grid's corners lie. That includes how many spots there are.
- Turning the results into text: rounding amounts, writing positions, bearings and names, and putting each line together.
- All of the drawing, including the headings, the banners and the table.

The tests also cover:
- Each map's pixels, against its cells: the bands' colors, and a line for each threshold and the limit, where the cells cross it and nowhere else. No mark or name covers the limit's line in the finished picture.
- The legend, compass, axes, marks and lettering, both alone and in the whole picture, where each map has to have its own pollutant's heading, warning, legend and peak. Each letter in the font has a shape of its own, and a struck-through sign keeps its stroke or is the box, but no test can tell that they look right.
- That a pollutant's or a place's name of up to 60 characters is whole in the headings and the table, and overlaps nothing.
- The places' boxes and names, which cover no other mark even with 50 in one corner of a map, and the table, whose rows have to say what the printed lines do.
- That an older map is replaced whole or not at all, through a kill, a power loss or a failing disk, and that the map can't go to standard output.
- The largest grid. With three stacks and 50 places it takes about 8 seconds and 700 MB.
- Many stacks. The spots' time grows with the square of their number: about 0.1 seconds for 100 stacks, 12 for 1000 and 100 for 3000. 50 places add about 2 seconds for each 1000 stacks.

### Checked at run time
- Each number's range, as the scenario is read.
- That `exp` gives a number from 0 to 1, and sine and cosine one from -1 to 1, since the prover can't follow them. The proof that concentrations are finite rests on this. The argument of `exp` is proved to be a number that isn't positive, and a test tries every angle that can be given.
- That the stacks' shares of an amount, to nine decimal places, aren't negative and add up to within a point of 100.
- That a peak, a spot or a place's amount, if it's shown as a number, is in the same band and on the same side of its limit as the exact one.
- Indexes and whole-number arithmetic that aren't proved safe.
