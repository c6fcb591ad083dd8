# Notes

## Open questions about the spec
None.

## Rules that must always hold
1. The map for all stacks is the sum of the maps for each stack alone, pollutant by pollutant.
2. Turning the wind and the grid by the same angle changes no cell.
3. A cell that's upwind of every stack reads zero.
4. A cell's band never falls as its concentration rises.
5. A written file's length is its header plus three bytes for each pixel that the header declares.
6. No cell is higher than the peak cell that's printed for its pollutant.
7. Every concentration is a finite number, and none is negative.
8. The saved picture and the printed peaks are of the same map, which is the given scenario's.
9. If any cell or any spot is over a pollutant's limit, however small the amount, its printed line and its heading in the picture both say "over the limit". In the given wind, each place is a spot.
10. A place's amount, and a warning's, is what a cell centered there would read. No spot is higher than the one that "the grid misses".
11. Turning the wind and the grid by the same angle changes no printed line, except that each worst wind turns by that angle.
12. None of the 360 winds gives a place more than its "at worst", and running again with that `wind.from` gives it exactly that amount and those shares.
13. An amount's shares add up to 100, and each is less than a point from that stack's true share.
14. Places change no cell, band, contour or peak.
15. An amount of 0.001 µg/m³ or more is shown as a number, and is never called "under 0.001".
16. A trace is never called zero, and zero is never called a trace.
17. Showing an amount as a trace changes no cell, band or contour.
18. A file that's neither empty nor begins with "P6" is never changed.
19. If any spot off the map is over a limit, that pollutant's line and heading both name the highest such spot.
20. An amount of 1% of its limit or more is never shown as a trace.

## Other rules
- The stacks and the places turn with the grid. All are placed on a site plan, and it's the plan that turns.
- The plume is the steady Gaussian one over flat ground that reflects it, with Briggs's open-country spreads for classes A to F. A stack's height includes any rise.
- The peak is the peak cell. Spots along each plume, which README.md lists, can only add a warning: they change no cell, band, contour or cross.
- A spot that's just on the outer side of a cell's square is on the map.
- Of equal spots, on the map or off it, the highest is that of the stack listed first, and then the nearest. The places come after the stacks' spots, in the order listed. A stack has spots for every pollutant, even one that it doesn't emit.
- A trace is an exact amount above zero and under 0.001 µg/m³, or under a hundredth of the limit if that's below 0.1. It's shown as just "under 0.001" or "under 1% of the limit": at a place with no wind, verdict or shares, and as a peak with no position, verdict, remark about the edge or cross.
- A highest spot that's a trace causes no warning. A larger one can cause one even after a peak that's a trace.
- A warning compares exact amounts. Its amount and its place are shown as a peak's are, and it doesn't change the exit code. Only the given wind can cause one.
- Of winds that give a place exactly the same amount, the worst is the least turn clockwise from the given one. Its bearing is shown below 360, with no trailing zeros.
- Shares are whole percents. Each is rounded down, and the points left over go to the largest remainders, one each. The largest percent is listed first, and 0% is left out. Every tie goes to the stack listed first.
- Remainders are compared to nine decimal places of a point, so that rounding in the formula doesn't break a tie such as 12.5% and 87.5%.
- In a list of shares, a stack with a blank name or none is "stack 2", counting from 1.
- A place's name, position, amounts and verdicts are shown as a peak's are. An amount of zero is just "zero", with no wind, verdict or shares.
- A stack adds nothing to a cell that's less than a meter downwind of it, where the formula breaks down.
- The grid never depends on the stacks. A stack that's off the map still counts, and the picture says how many there are.
- Each reach is rounded up to whole cells, and can be at most 2000 of them, to bound memory.
- So that every result is finite, wind speed is 0.01 to 1000 m/s, a height is at most 100 km, a rate at most 10⁹ g/s, a coordinate within 10⁸ m, a cell 1 m to 100 km and a reach at most 10,000 km. Angles are 0 to 360, with at most two decimal places.
- A pollutant has 1 to 12 thresholds, since more colors couldn't be told apart. Thresholds and limits are above 0.
- A field that the scenario doesn't define is refused, and not ignored.
- A concentration that equals a threshold is in the band above it. A peak that equals its limit is within it.
- A peak is compared with its limit exactly. Unless it's shown as a trace, it has four significant digits, or is a whole number from 1000 up, with more digits if rounding would put it on the other side of its limit or in another band.
- Of equal peaks, the first in reading order is reported. A pollutant that's zero everywhere has no peak. A peak on the grid's edge comes with a warning that it may be higher outside, unless it's shown as a trace or a spot's warning takes its place.
- In the picture, each warning is another line of its pollutant's heading, in white on a red banner of its own that's at least 1000 pixels wide. It moves that map down, and takes no room when there's none.
- Each cell is a square of one color, enlarged if the grid is coarse. Contours are interpolated between cells' centers, so they don't follow the squares' edges.
- Nothing covers a limit's line, which is drawn over the stacks, the places, their names and the peak's cross. Those do cover the bands and the other contours.
- A place on the map is marked by its number in a box. Where that would cover another mark, lie under the limit's line or stick out over the axes or the heading, the box moves to the nearest room, and a line joins it to a dot on the place. It stays put if there's no room nearby.
- The table of places is always lettered at full size, and the picture widens if it has to. An amount that's over its limit is white on red, and is followed by "(over)". With no places, there's no table, and the legend doesn't mention them.
- A pollutant's or a place's name of up to 60 characters is whole and at full size in the headings and the table, and the picture widens if it has to. An accent or a stroke that's typed separately isn't counted. If a long name leaves too little room beside it for the words about the peak, they get a line of their own. A map moves down a little if a mark on its top edge would touch the name.
- A longer name, a name on a map or a title is cut short if it's too wide. The lines about the weather, a peak and a warning are never cut, but lettered smaller. A stack's or a place's name is left off the map if it would cover another name or a mark, or wouldn't fit. The stacks' names get their room first.
- The font has ASCII, the letters of most European languages that use the Latin alphabet (Latin-1, Latin Extended-A and Romanian), and the small digits and signs of formulas such as NOₓ and Cr⁶⁺. It leaves off other accents, such as some of Vietnamese's, and draws a box for anything else.
- "≠", "≮" and "≯" keep their strokes, also when those are typed separately. Any other character that's struck through is the box, even a letter or a digit.
- The map can't be written over the scenario, or to standard output. A file is replaced whole or not at all. What it holds is looked at once the picture is drawn, and a link is judged by the file that it leads to.
