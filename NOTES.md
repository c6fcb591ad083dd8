# Notes

## Rules that must always hold
1. The map for all stacks is the sum of the maps for each stack alone, pollutant by pollutant.
2. Turning the wind and the grid by the same angle changes no cell and no printed line, except that each worst wind turns by that angle.
3. A cell that's upwind of every stack reads zero.
4. Every concentration is a finite number, and none is negative.
5. A cell's band never falls as its concentration rises.
6. The cells, bands, contours and peaks never depend on the places, the spots or what's shown as a trace.
7. No cell is higher than the peak that's printed for its pollutant, and no spot is higher than the one that "the grid misses".
8. If any cell or spot is over a pollutant's limit, however small the amount, its printed line and its heading in the picture both say "over the limit". If any such spot is off the map, both name the highest of those. In the given wind, each place is a spot.
9. A place's amount, and a warning's, is what a cell centered there would read.
10. None of the 360 winds gives a place more than its "at worst", and running again with that `wind.from` gives it exactly that amount and those shares.
11. An amount's shares add up to 100, and each is less than a point from that stack's true share.
12. An amount is shown as a number if it's 0.001 µg/m³ or more, or 1% of its limit or more. A smaller one is a trace, which is never called zero, and zero is never called a trace.
13. The saved picture and the printed peaks are of the same map, which is the given scenario's.
14. A written file's length is its header plus three bytes for each pixel that the header declares.
15. A file that's neither empty nor begins with "P6" is never changed.

## Other rules
### The scenario
- So that every result is finite, wind speed is 0.01 to 1000 m/s, a height is at most 100 km, a rate at most 10⁹ g/s, a coordinate within 10⁸ m, a cell 1 m to 100 km and a reach at most 10,000 km. Angles are 0 to 360, with at most two decimal places.
- Each reach is rounded up to whole cells, and can be at most 2000 of them, to bound memory.
- A pollutant has 1 to 12 thresholds, since more colors couldn't be told apart. Thresholds and limits are above 0.
- A field that the scenario doesn't define is refused.

### The air
- The ground reflects the plume, and its spreads are Briggs's for open country.
- A stack adds nothing to a cell that's less than a meter downwind of it, where the formula breaks down.
- The grid never depends on the stacks. A stack that's off the map still counts, and the picture says how many there are.
- A stack has spots for every pollutant, even one that it doesn't emit. A spot that's just on the outer side of a cell's square is on the map.

### Amounts and ties
- Exact amounts decide each verdict and warning. An amount that equals its limit is within it, and one that equals a threshold is in the band above.
- A number for a peak, a spot or a place has four significant digits, or is a whole number from 1000 up. It has more digits if rounding would put it on the other side of its limit or in another band.
- An amount of zero is just "zero", with no position, wind, verdict or shares.
- Of equal cells, the peak is the first in reading order.
- Of equal spots, on the map or off it, the highest is that of the stack listed first, and then the nearest. The places come after the stacks' spots, in the order listed.
- Of winds that give a place exactly the same amount, the worst is the least turn clockwise from the given one. Its bearing is shown below 360, with no trailing zeros.
- Each share is rounded down, and the points left over go to the largest remainders, one each. Every tie goes to the stack listed first. Remainders are compared to nine decimal places of a point, so that rounding in the formula doesn't break a tie such as 12.5% and 87.5%.

### The picture
- Each cell is a square of one color, enlarged if the grid is coarse. Contours are interpolated between cells' centers, so they don't follow the squares' edges.
- Each warning's banner is another line of its pollutant's heading, in white on red, and is at least 1000 pixels wide.
- Nothing covers a limit's line, which is drawn over the stacks, the places, their names and the peak's cross. Those do cover the bands and the other contours.
- A place's box moves to the nearest room if it would cover another mark, lie under the limit's line or stick out over the axes or the heading. It stays put if there's no room nearby.
- A stack's or a place's name is left off the map if it would cover another name or a mark, or wouldn't fit. The stacks' names get their room first.
- The table, and the legend's row for places, are only there if the scenario lists places. The table is always lettered at full size, and the picture widens if it has to.
- A pollutant's or a place's name of up to 60 characters is whole and at full size in the headings and the table, and the picture widens if it has to. An accent or a stroke that's typed separately isn't counted. A longer name, a name on a map or a title is cut short if it's too wide.
- If a long name leaves too little room beside it for the words about the peak, they get a line of their own. A map moves down a little if a mark on its top edge would touch the name.
- The lines about the weather, a peak and a warning are never cut, but lettered smaller.
- The font has ASCII, the letters of most European languages that use the Latin alphabet (Latin-1, Latin Extended-A and Romanian), and the small digits and signs of formulas such as NOₓ and Cr⁶⁺. It leaves off other accents, such as some of Vietnamese's.
- "≠", "≮" and "≯" keep their strokes, also when those are typed separately. Any other character that's struck through is a box, even a letter or a digit.

### The file
- The map can't be written over the scenario, or to standard output.
- A file is replaced whole or not at all. What it holds is looked at once the picture is drawn, and a link is judged by the file that it leads to.
