# Reviews

## 2027-01-07, at bf8b285
One small bug, in how ties are settled. I found no wrong amount or verdict, no panic and no lost data.

### What I tried
- 2000 random scenarios and 72 rows of identical stacks, with every printed line compared with a separate model. They differed only in ties or near ties (bug 1), and in one amount too small for a float (last under "For the owner").
- 500 scenarios with extreme numbers, odd names, grids of one cell and 50 places. Each saved a whole PPM. I looked at five other pictures, including maps of one row and of one column.
- A scenario that's empty, cut short, doubled, piped in, or has a byte order mark or a repeated field. A map that's the scenario by another name or a link, a folder, a pipe, a device or standard output. Six runs saving one map at once.
- Large inputs, each with 50 places: the largest grid takes 3 s with three stacks and 33 s with 100, and the default grid takes 12 s with 1000.

### Bug 1 (small): in a row of identical stacks, ties don't follow the rules in NOTES.md
The amounts and verdicts are right. But the worst wind, the stack that's blamed and the peak's position can be the wrong one of two equals, and can differ between pollutants that are emitted in the same proportions.

**The worst wind.**

    {"wind": {"speed": 5, "from": 270, "stability": "F"},
     "stacks": [{"x": 0, "y": -100, "height": 50, "rates": [100, 50, 5]},
                {"x": 0, "y": 0, "height": 50, "rates": [100, 50, 5]},
                {"x": 0, "y": 100, "height": 50, "rates": [100, 50, 5]}],
     "places": [{"name": "School", "x": 1000, "y": 0}]}

The site is its own mirror image, so winds from 275° and 265° bring the school the same amount. The least turn clockwise wins a tie, so all three pollutants should say 275° and stack 3. The program prints:

    SO₂ at worst: 3.783 µg/m³ in a wind from 275° (stack 3 94%, stack 2 6%)
    NO₂ at worst: 1.891 µg/m³ in a wind from 275° (stack 3 94%, stack 2 6%)
    PM₁₀ at worst: 0.1891 µg/m³ in a wind from 265° (stack 1 94%, stack 2 6%)

With the stacks listed in reverse, all three say 275°.

**The peak.** Take the same wind in class B, `"grid": {"cell_size": 50}`, and four such stacks at y = -300, -100, 100 and 300, in that order. Rows 12 and 16 are mirror images, so the first in reading order, row 12 (y 100 m), should be every pollutant's peak. The program gives row 16 (y -100 m) for SO₂ and NO₂, and row 12 for PM₁₀.

**The warning.** Take those four stacks in class F, with `"grid": {"downwind": 3000}`. Of equal spots, that of the stack listed first wins, so each warning should be at (x 7500 m, y -100 m). PM₁₀'s is at y 100 m.

A tie went the wrong way in about a quarter of the 72 rows that I tried.

### For the owner to decide
README.md or NOTES.md allows each of these, but each could mislead a meeting. Unless it says otherwise, the wind is from 270°, the stack is at (0, 0), the grid is the default and the limit is 196.

1. **"At worst" can be far from the worst weather.** With 20 g/s from 50 m, a school at (0, 300) gets "at worst: 13.4 … within the limit" at 5 m/s in class D. At 2 m/s in class B it gets 712.6. The table's note says that speed and class are fixed, but the printed line doesn't.
2. **"At worst" can be within the limit when a wind half a degree away is over it.** With 31 g/s from 50 m, at 2 m/s in class F, a school at (10000, -87) gets "at worst: 190.4 … within the limit". In a wind from 270.5° it gets 199.7.
3. **Air between two plumes can be over the limit while the line says "within" twice.** Two stacks of 76 g/s from 70 m, at (0, -250) and (0, 250), at 3 m/s in class F, give "peak 130 … within the limit of 196; but the grid misses 191.4 … within the limit of 196". At (11000, 0) it's 214.2.
4. **So can air less than 10 m from a vent at ground level.** 0.001 g/s from a height of 0, at 5 m/s in class D, in cells of 10 m, gives "peak 133.7 … within the limit", with no warning. Cells of 1 m find 13274.
5. **With a limit below 0.001, "under 0.001" hides how close the air is to it.** A dioxin with a limit of 1e-7, at 1.03e-8 g/s from 50 m, at 5 m/s in class D, is at 99.8% of its limit. Its line is just "under 0.001 µg/m³ in every cell", the same as at a millionth of that rate, and nothing tells a reader that it's within the limit. This goes with the open question in NOTES.md.
6. **On a coarse grid, the map and the table can disagree about a place.** With 5 g/s from 10 m, at 2 m/s in class F, in cells of 100 m, a farm at (300, -75) is drawn inside the limit's blue line, while the table rightly says "under 0.001". There's no warning.
7. **Greek and Cyrillic letters, and signs such as ≤ and №, are drawn as empty boxes,** with no message.
8. **The very smallest traces are called "zero",** which rule 16 forbids if it's read strictly. With 100 g/s from 30 m, at 5 m/s in class F, a place at (500, 700) gets "under 0.001", and one at (500, 800) gets "zero", since a float can't hold its amount. I don't think that this could hurt anyone.

### What README.md calls proved
In a scratch copy I made five slips at once, and all 101 claims were still proved: a place's printed amount capped at 100, two pollutants' names and limits swapped, the wind reversed, 300 spots for each stack, and a warning that's within the limit left out of its line. README.md is corrected in the next commit to say that those parts are only tested.

## 2027-01-07, at 8c2f0d5
One small bug, in the lettering. I found no wrong amount, band or verdict, and no panic. The last review checked the printed lines, so this one looked mostly at the picture. The program hasn't changed since then, so that review's bug 1 is still open.

### What I tried
- 400 random scenarios, with turned plans and moved grids, whose pictures I compared with a separate model: each cell's color against its legend, the limit's line, the stacks' marks and the peak's cross. Nothing differed.
- By eye: crowded places, places on a stack or in a corner, a tiny patch over the limit, a map that's all over it, long names, 12 thresholds, the compass, and accented letters and signs.
- About 80 odd spellings of a scenario's fields, such as exponents, -0, null, quoted numbers, an escaped repeat of a field, and control characters in names. Each was read rightly or refused with a message.
- Missing, extra and swapped arguments, a closed or full output, file names that are very long or aren't UTF-8, a link to nothing, and an older map's permissions.
- No stacks, a title of two million letters, and a stack exactly a meter upwind of a cell in each of four winds.
- The largest grid with 100 stacks at its upwind end, 12 thresholds and 50 places takes 74 s and 720 MB, and 55 s with no places or contours.

### Bug 1 (small): "≠" is drawn as "=", which reverses what was written

    {"title": "Within the limit ≠ safe",
     "wind": {"speed": 5, "from": 270, "stability": "D"},
     "stacks": [{"x": 0, "y": 0, "height": 50, "rates": [100, 50, 5]}]}

The title should have "≠", or else the box that NOTES.md promises for a sign that the font lacks, as "≤" gets. The picture is headed "Within the limit = safe", and is byte for byte the one that's saved for that title. The run exits with 0 and gives no message. Likewise "≮" is drawn as "<", and "≯" as ">".

### For the owner to decide
README.md or NOTES.md allows each of these. The wind is from 270°, the grid is the default and the limit is 196.

1. **A small patch over the limit can silence the warning about a far larger one off the map.** At 3 m/s in class F, 1000 g/s from 100 m at (0, 0) gives "the grid misses 465.2 µg/m³ (x 16000 m, y 0 m), over the limit". Add 2 g/s from 10 m at (0, 400), and the warning and its banner go, since the peak is now 556.4. The line does say "over the limit", but the map shows just one patch, about 1.2 km long, behind the small stack. Nothing says that the tall stack's plume is over the limit from 6 km to 50 km.
2. **Another scenario can be overwritten without a word.** In a folder with a.json and b.json, `plume *.json` replaces b.json with a's picture, and exits with 0. Only the scenario that's being read is protected.
3. **Among close places, a box can seem to point to the wrong dot.** Pointers run under other boxes and through other dots. With 25 houses in a square, at x = 1000 to 1200 and y = 0 to 200 in steps of 50, listed row by row, and 8 g/s from 30 m at (0, 0) at 5 m/s in class D, the pointers of 16, 18 and 23 pass under boxes 6, 12 and 13. The table is unaffected.
4. **Cutting a name short can remove the part that matters.** "Particulate matter, PM₂.₅ (24-hour mean)" is headed "Particulate matter, PM₂.…". "St Mary's Primary School, Lower Site (north)" and its "(south)" twin get the same name in the table.
5. **Ordinary Western European text can get empty boxes too,** beyond the last review's item 7: the º of "Nº 1", the quotation marks « and „, the Catalan ·, and ½. So can a soft hyphen or a zero-width space, which a pasted name can hold unseen.
