import math { pi }
import ./grid { Degrees }

const small_grid = Grid { cell_size: 100, upwind: 300, downwind: 900, crosswind: 300 }

// A stack near the small grid, since one that's drawn from the whole plan would miss it.
data NearbyStack { x: i8, y: i8, height: u8, rates: [u8; 3] }

fn NearbyStack.stack(self) -> Stack {
  Stack {
    x: F64(@x) * 3.7,
    y: F64(@y) * 3.7,
    height: F64(@height) / 3,
    rates: [F64(@rates[0]), F64(@rates[1]), F64(@rates[2])],
  }
}

fn turned(bearing: Bearing, angle: Bearing) -> Bearing { (bearing + angle) % 360 }

fn is_close(a: F64, b: F64) -> Bool { a.is_near(b, 1e-9 * (1 + b.abs())) }

// The textbook formula, worked in east and north with plain trigonometry.
fn model(stacks: [Stack], wind: Wind, grid: Grid, ahead: F64, left: F64, pollutant: Int) -> F64 {
  toward = (F64(wind.from) + 180).to_radians()
  plan_up = F64(grid.rotation).to_radians()
  class = Int(wind.stability)
  var total = 0.0
  for stack in stacks {
    east = (stack.x - grid.x) * plan_up.cos() + (stack.y - grid.y) * plan_up.sin()
    north = (stack.y - grid.y) * plan_up.cos() - (stack.x - grid.x) * plan_up.sin()
    x = ahead - (east * toward.sin() + north * toward.cos())
    y = left - (north * toward.sin() - east * toward.cos())
    if x < 1 { continue }

    sigma_y = [0.22, 0.16, 0.11, 0.08, 0.06, 0.04][class] * x * (1 + 0.0001 * x).pow(-0.5)
    sigma_z = [0.2, 0.12, 0.08, 0.06, 0.03, 0.016][class] * x
      * (1 + [0.0, 0.0, 0.0002, 0.0015, 0.0003, 0.0003][class] * x).pow(
        [0.0, 0.0, -0.5, -0.5, -1.0, -1.0][class]
      )
    total += stack.rates[pollutant] / (2 * pi * wind.speed * sigma_y * sigma_z)
      * (-y * y / (2 * sigma_y * sigma_y)).exp() * 2
      * (-stack.height * stack.height / (2 * sigma_z * sigma_z)).exp()
  }

  total * 1e6
}

test "every cell matches the textbook formula" (
  nearby: List<NearbyStack>,
  wind: Wind,
  rotation: Bearing,
) {
  stacks = nearby.map(stack => stack.stack())
  grid = Grid { ..small_grid, x: 31.4, y: -15.9, rotation }
  map = compute(stacks, wind, grid)
  expect map.cells.size == 13 * 7
  for index, cell in map.cells {
    ahead = F64(index % 13 * 100 - 300)
    left = F64(300 - index / 13 * 100)
    for pollutant in Pollutant.all {
      expected = model(stacks, wind, grid, ahead, left, Int(pollutant))
      expect is_close(cell.amount(pollutant), expected)
    }
  }
}

test "the map of all stacks is the sum of their own maps" (nearby: List<NearbyStack>, wind: Wind) {
  stacks = nearby.map(stack => stack.stack())
  var sum = List.filled(small_grid.cell_count(), clean)
  for stack in stacks {
    for index, cell in compute([stack], wind, small_grid).cells { sum[index] += cell }
  }

  expect compute(stacks, wind, small_grid).cells == sum
}

test "turning the wind and the grid together changes no cell" (
  nearby: List<NearbyStack>,
  wind: Wind,
  angle: Bearing,
) {
  stacks = nearby.map(stack => stack.stack())
  turned_wind = Wind { ..wind, from: turned(wind.from, angle) }
  expect compute(stacks, turned_wind, Grid { ..small_grid, rotation: angle }).cells
    == compute(stacks, wind, small_grid).cells
}

test "a lone stack at the grid's pin has the same map in every wind" (from: Bearing) {
  stacks = [Stack { x: 0, y: 0, height: 20, rates: [1, 2, 3] }]
  expect compute(stacks, Wind { speed: 3, from, stability: :c }, small_grid).cells
    == compute(stacks, Wind { speed: 3, from: 0, stability: :c }, small_grid).cells
}

test "cells are clean as far as the first stack, and not behind it" {
  // In this east wind, the stack at x = 200 is the first, in the second column.
  stacks = [
    Stack { x: -100, y: 0, height: 0, rates: [1, 1, 1] },
    Stack { x: 200, y: 0, height: 0, rates: [1, 1, 1] },
  ]
  map = compute(stacks, Wind { speed: 3, from: 90, stability: :a }, small_grid)
  for index, cell in map.cells { expect (cell == clean) == (index % 13 <= 1) }
}

test "no input gives a concentration that's negative or isn't finite" (
  stacks: List<Stack>,
  wind: Wind,
) {
  for cell in compute(stacks, wind, small_grid).cells {
    expect Pollutant.all.all(pollutant => 0 <= cell.amount(pollutant) < F64.infinity())
  }
}

test "the strongest source in the calmest air is finite at its nearest cell" {
  stacks = [Stack { x: -1, y: 0, height: 0, rates: [1e9, 1e9, 1e9] }]
  map = compute(stacks, Wind { speed: 0.01, from: 270, stability: :f }, small_grid)
  expect 1e19 < map.cells[3 * 13 + 3].first < 1e20
}

test "the far corners of the plan and of the widest grid can be computed" {
  far: Coordinate = each(-1e8, 1e8)
  reach = 10_000_000
  grid = Grid { x: far, y: far, cell_size: 100_000, upwind: reach, downwind: reach, crosswind: 0 }
  stacks = [Stack { x: -far, y: -far, height: each(0.0, 100_000.0), rates: [1e9, 1e9, 1e9] }]
  map = compute(stacks, Wind { speed: 0.01, from: 225, stability: each(Stability.all) }, grid)
  for cell in map.cells { expect cell.first.is_finite() and (far > 0 or cell == clean) }
}

test "each pollutant has its own peak, and one that nobody emits has none" {
  stacks = [
    Stack { x: 0, y: 200, height: 0, rates: [5, 1, 0] },
    Stack { x: 400, y: -100, height: 0, rates: [1, 5, 0] },
  ]
  map = compute(stacks, Wind { speed: 3, from: 270, stability: :d }, small_grid)
  expect map.peak(:first) == 1 * 13 + 4
  expect map.peak(:second) == 4 * 13 + 8
  expect map.peak(:third) is none
}

test "of two equal peaks, the first is chosen" {
  stacks = [Stack { x: 0, y: 50, height: 10, rates: [1, 1, 1] }]
  map = compute(stacks, Wind { speed: 3, from: 270, stability: :a }, small_grid)
  peak = map.peak(:first) else panic("the plume crosses the grid")
  expect small_grid.cell(peak).row == 2
  expect map.cells[peak + 13] == map.cells[peak]
}

// In class A, both spreads grow nearly in step with the distance, so the peak is where the vertical
// one is the height over the square root of 2: 354 m from a stack of 100 m.
test "the peak is where theory puts it" {
  grid = Grid { cell_size: 2, upwind: 0, downwind: 1000, crosswind: 20 }
  stacks = [Stack { x: 0, y: 0, height: 100, rates: [1, 1, 1] }]
  map = compute(stacks, Wind { speed: 3, from: 270, stability: :a }, grid)
  peak = map.peak(:first) else panic("the plume crosses the grid")
  expect (grid.center(grid.cell(peak)) - vec2(354.0, 0.0)).length() <= 2
}
