# Notes

## Open questions about the spec
- **Do the stacks turn with the grid?** "Turning the wind and the grid by the same angle leaves every cell's value unchanged" can only be true if they do, since a new wind over chimneys that stay put gives a different map. So the stacks and the grid are both placed on a site plan, and it's the plan that turns.
- **Which plume?** The spec names no formula. This is the steady Gaussian plume over flat ground that reflects it, with Briggs's open-country spreads for classes A to F. The spec gives no exhaust speed or temperature, so the smoke doesn't rise: a stack's height is taken as the height of its plume.

## Rules that must always hold
1. The map for all stacks is the sum of the maps for each stack alone, pollutant by pollutant.
2. Turning the wind and the grid by the same angle changes no cell.
3. A cell that's upwind of every stack reads zero.
4. A cell's band never falls as its concentration rises.
5. A written file's length is its header plus three bytes for each pixel that the header declares.
6. No cell is higher than the peak that's printed for its pollutant.
