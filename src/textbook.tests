// A slow, plain model of the air, which shares no code with the program.
import math { pi }
import ./grid { Grid }
import ./scenario { Place, Stack, Wind }

// The textbook formula, worked in east and north with plain trigonometry.
pub fn amount(
  stacks: [Stack],
  wind: Wind,
  grid: Grid,
  ahead: F64,
  left: F64,
  pollutant: Int,
  plume_start: F64 = 1,
) -> F64 {
  toward = (F64(wind.from) + 180).to_radians()
  plan_up = F64(grid.rotation).to_radians()
  class = Int(wind.stability)
  var total = 0.0
  for stack in stacks {
    east = (stack.x - grid.x) * plan_up.cos() + (stack.y - grid.y) * plan_up.sin()
    north = (stack.y - grid.y) * plan_up.cos() - (stack.x - grid.x) * plan_up.sin()
    x = ahead - (east * toward.sin() + north * toward.cos())
    y = left - (north * toward.sin() - east * toward.cos())
    if x < plume_start { continue }

    sigma_y = [0.22, 0.16, 0.11, 0.08, 0.06, 0.04][class] * x * (1 + 0.0001 * x).pow(-0.5)
    sigma_z = [0.2, 0.12, 0.08, 0.06, 0.03, 0.016][class] * x
      * (1 + [0.0, 0.0, 0.0002, 0.0015, 0.0003, 0.0003][class] * x).pow(
        [0.0, 0.0, -0.5, -0.5, -1.0, -1.0][class]
      )
    total += stack.rates[pollutant] / (2 * pi * wind.speed * sigma_y * sigma_z)
      * (-y * y / (2 * sigma_y * sigma_y)).exp() * 2
      * (-stack.height * stack.height / (2 * sigma_z * sigma_z)).exp()
  }

  total * 1e6
}

// The program and this model round differently, so they agree to nine digits, except near the
// smallest float. That holds however small an amount is, as it must to tell which wind is worst.
pub fn agrees_to_nine_digits(found: F64, expected: F64) -> Bool {
  found.is_near(expected, 1e-9 * expected + 1e-290)
}

// This also lets a number be off by a billionth. A coordinate near 0 needs that, and so can a cell
// or a spot on the fringe of a plume. Their distance from a stack can be the small difference of
// two large ones, and the fringe magnifies its rounding.
pub fn agrees_to_nine_places(found: F64, expected: F64) -> Bool {
  found.is_near(expected, 1e-9 * (1 + expected.abs()))
}

// Whether a point of the plan is outside every cell's square.
pub fn is_off_map(x: F64, y: F64, wind: Wind, grid: Grid) -> Bool {
  toward = (F64(wind.from) + 180 - F64(grid.rotation)).to_radians()
  ahead = (x - grid.x) * toward.sin() + (y - grid.y) * toward.cos()
  left = (y - grid.y) * toward.sin() - (x - grid.x) * toward.cos()
  size = grid.cell_size
  for column in -grid.upwind.ceil_div(size)..=grid.downwind.ceil_div(size) {
    for row in -grid.crosswind.ceil_div(size)..=grid.crosswind.ceil_div(size) {
      gap = max((ahead - F64(column * size)).abs(), (left - F64(row * size)).abs())
      if gap <= F64(size) / 2 { return false }
    }
  }

  true
}

// How far downwind of a stack its spots are, nearest first.
pub fn spot_distances() -> List<Int> {
  var distances = List<Int>()
  for meters in 10..=99 { distances.push(meters) }
  for meters in 100..=990 by 10 { distances.push(meters) }
  for meters in 1000..=9900 by 100 { distances.push(meters) }
  for kilometers in 10..=50 { distances.push(kilometers * 1000) }
  distances
}

expect spot_distances().size == 311

// The two are the same unless the spot is a meter behind some stack, to within a nanometer. That's
// where a plume starts, so rounding decides whether that stack counts.
pub data SpotAmount { least: F64, most: F64 }

// The amount at each spot, stack by stack.
pub fn spot_amounts(stacks: [Stack], wind: Wind, grid: Grid, pollutant: Int) -> List<SpotAmount> {
  stacks.flat_map(stack => {
    on_stack = Grid { ..grid, x: stack.x, y: stack.y }
    spot_distances().map(meters => SpotAmount {
      least: amount(stacks, wind, on_stack, F64(meters), 0, pollutant, plume_start: 1 + 1e-9),
      most: amount(stacks, wind, on_stack, F64(meters), 0, pollutant, plume_start: 1 - 1e-9),
    })
  })
}

pub fn place_amount(place: Place, stacks: [Stack], wind: Wind, grid: Grid, pollutant: Int) -> F64 {
  amount(stacks, wind, Grid { ..grid, x: place.x, y: place.y }, 0, 0, pollutant)
}
