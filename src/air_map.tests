import ./grid { Bearing, Coordinate, Degrees }
import ./samples { NearbyPlace, NearbyStack, few_stacks }
import ./textbook { agrees_to_nine_digits, agrees_to_nine_places }

const small_grid = Grid { cell_size: 100, upwind: 300, downwind: 900, crosswind: 300 }

fn turned(bearing: Bearing, angle: Bearing) -> Bearing { (bearing + angle) % 360 }

test "every cell matches the textbook formula" (
  nearby: List<NearbyStack>,
  wind: Wind,
  rotation: Bearing,
) {
  stacks = nearby.map(stack => stack.stack())
  grid = Grid { ..small_grid, x: 31.4, y: -15.9, rotation }
  map = compute(stacks, wind, grid)
  expect map.cells.size == 13 * 7
  for index, cell in map.cells {
    ahead = F64(index % 13 * 100 - 300)
    left = F64(300 - index / 13 * 100)
    for pollutant in Pollutant.all {
      expected = textbook.amount(stacks, wind, grid, ahead, left, Int(pollutant))
      expect agrees_to_nine_places(cell.amount(pollutant), expected)
    }
  }
}

test "the map of all stacks is the sum of their own maps" (nearby: List<NearbyStack>, wind: Wind) {
  stacks = nearby.map(stack => stack.stack())
  var sum = List.filled(small_grid.cell_count(), clean)
  for stack in stacks {
    for index, cell in compute([stack], wind, small_grid).cells { sum[index] += cell }
  }

  expect compute(stacks, wind, small_grid).cells == sum
}

test "turning the wind and the grid together changes no cell" (
  nearby: List<NearbyStack>,
  wind: Wind,
  angle: Bearing,
) {
  stacks = nearby.map(stack => stack.stack())
  turned_wind = Wind { ..wind, from: turned(wind.from, angle) }
  expect compute(stacks, turned_wind, Grid { ..small_grid, rotation: angle }).cells
    == compute(stacks, wind, small_grid).cells
}

test "a lone stack at the grid's pin has the same map in every wind" (from: Bearing) {
  stacks = [Stack { x: 0, y: 0, height: 20, rates: [1, 2, 3] }]
  expect compute(stacks, Wind { speed: 3, from, stability: :c }, small_grid).cells
    == compute(stacks, Wind { speed: 3, from: 0, stability: :c }, small_grid).cells
}

test "cells are clean as far as the first stack, and not behind it" {
  // In this east wind, the stack at x = 200 is the first, in the second column.
  stacks = [
    Stack { x: -100, y: 0, height: 0, rates: [1, 1, 1] },
    Stack { x: 200, y: 0, height: 0, rates: [1, 1, 1] },
  ]
  map = compute(stacks, Wind { speed: 3, from: 90, stability: :a }, small_grid)
  for index, cell in map.cells { expect (cell == clean) == (index % 13 <= 1) }
}

test "no input gives a concentration that's negative or isn't finite" (
  stacks: List<Stack>,
  wind: Wind,
) {
  for cell in compute(stacks, wind, small_grid).cells {
    expect Pollutant.all.all(pollutant => 0 <= cell.amount(pollutant) < F64.infinity())
  }
}

test "the strongest source in the calmest air is finite at its nearest cell" {
  stacks = [Stack { x: -1, y: 0, height: 0, rates: [1e9, 1e9, 1e9] }]
  map = compute(stacks, Wind { speed: 0.01, from: 270, stability: :f }, small_grid)
  expect 1e19 < map.cells[3 * 13 + 3].first < 1e20
}

test "the far corners of the plan and of the widest grid can be computed" {
  far: Coordinate = each(-1e8, 1e8)
  reach = 10_000_000
  grid = Grid { x: far, y: far, cell_size: 100_000, upwind: reach, downwind: reach, crosswind: 0 }
  stacks = [Stack { x: -far, y: -far, height: each(0.0, 100_000.0), rates: [1e9, 1e9, 1e9] }]
  map = compute(stacks, Wind { speed: 0.01, from: 225, stability: each(Stability.all) }, grid)
  for cell in map.cells { expect cell.first.is_finite() and (far > 0 or cell == clean) }
}

test "each pollutant has its own peak, and one that nobody emits has a peak of zero" {
  stacks = [
    Stack { x: 0, y: 200, height: 0, rates: [5, 1, 0] },
    Stack { x: 400, y: -100, height: 0, rates: [1, 5, 0] },
  ]
  map = compute(stacks, Wind { speed: 3, from: 270, stability: :d }, small_grid)
  expect map.peak(:first).index == 1 * 13 + 4
  expect map.peak(:second).index == 4 * 13 + 8
  expect map.peak(:third).amount == 0
}

test "of two equal peaks, the first is chosen" {
  stacks = [Stack { x: 0, y: 50, height: 10, rates: [1, 1, 1] }]
  map = compute(stacks, Wind { speed: 3, from: 270, stability: :a }, small_grid)
  peak = map.peak(:first).index
  expect small_grid.cell(peak).row == 2
  expect map.cells[peak + 13] == map.cells[peak]
}

// In class A, both spreads grow nearly in step with the distance, so the peak is where the vertical
// one is the height over the square root of 2: 354 m from a stack of 100 m.
test "the peak is where theory puts it" {
  grid = Grid { cell_size: 2, upwind: 0, downwind: 1000, crosswind: 20 }
  stacks = [Stack { x: 0, y: 0, height: 100, rates: [1, 1, 1] }]
  map = compute(stacks, Wind { speed: 3, from: 270, stability: :a }, grid)
  peak = map.peak(:first).index
  expect (grid.center(grid.cell(peak)) - vec2(354.0, 0.0)).length() <= 2
}

test "every spot is straight downwind of its stack, and matches the textbook formula" (
  nearby: List<NearbyStack>,
  wind: Wind,
  rotation: Bearing,
) {
  set_time_limit(120s)
  stacks = few_stacks(nearby)
  grid = Grid { ..small_grid, x: 31.4, y: -15.9, rotation }
  spots = compute(stacks, wind, grid).spots
  expect spots.size == 311 * stacks.size

  toward = (F64(wind.from) + 180 - F64(rotation)).to_radians()
  distances = textbook.spot_distances()
  for index, spot in spots {
    (stack, meters) = (stacks[index / 311], F64(distances[index % 311]))
    expect agrees_to_nine_places(spot.at.x, stack.x + meters * toward.sin())
    expect agrees_to_nine_places(spot.at.y, stack.y + meters * toward.cos())
  }

  for pollutant in Pollutant.all {
    for index, expected in textbook.spot_amounts(stacks, wind, grid, Int(pollutant)) {
      found = spots[index].air.amount(pollutant)
      expect agrees_to_nine_places(found, found.clamp(expected.least, expected.most))
    }
  }
}

test "a spot that's a meter behind another stack reads what a cell there does" {
  (ahead, behind) = each((3.0, 40.0), (3.7, 40.7), (3.7, 11 * 3.7))
  stacks = [
    Stack { x: 0, y: behind, height: 0, rates: [0, 0, 0] },
    Stack { x: 0, y: ahead, height: 0, rates: [0, 0, 1] },
  ]
  grid = Grid { y: behind, rotation: 0.11, cell_size: 38, upwind: 0, downwind: 38, crosswind: 0 }
  map = compute(stacks, Wind { speed: 1, from: 0.11, stability: :a }, grid)
  expect map.spots[38 - 10].air == map.cells[1]
  expect (map.cells[1].third > 0) == (behind - ahead <= 37)
}

test "each pollutant has its own highest spot, and there's none without a stack" {
  stacks = [
    Stack { x: 0, y: 0, height: 100, rates: [1000, 0, 0] },
    Stack { x: 0, y: 400, height: 10, rates: [0.6, 0.2, 0] },
  ]
  wind = Wind { speed: 3, from: 270, stability: :f }
  map = compute(stacks, wind, small_grid)
  expect map.highest_spot(:first)?.at == vec2(16_000.0, 0.0)
  expect map.highest_spot(:second)?.at == vec2(490.0, 400.0)
  expect compute([], wind, small_grid).highest_spot(:first) is none

  // Nobody emits the third, so all of its spots are equal.
  expect map.highest_spot(:third)?.at == vec2(10.0, 0.0)
}

test "of two stacks that are alike and far apart, the first has the highest spot" (from: Bearing) {
  near = Stack { x: 12.3, y: -45.6, height: 10, rates: [1, 1, 1] }
  far = Stack { ..near, x: 7_654_321.9, y: 1_234_567.8 }
  wind = Wind { speed: 3, from, stability: :d }

  // In these winds, one is in the other's plume.
  if 70 < from % 180 < 90 { return }

  stacks = each([near, far], [far, near])
  expect compute(stacks, wind, small_grid).highest_spot(:first)
    == compute(stacks[..1], wind, small_grid).highest_spot(:first)
}

test "places add a spot each, last and in order, which matches the textbook formula" (
  nearby: List<NearbyStack>,
  listed: List<NearbyPlace>,
  wind: Wind,
  rotation: Bearing,
) {
  stacks = few_stacks(nearby)
  places = listed.map(place => place.place())
  grid = Grid { ..small_grid, x: 31.4, y: -15.9, rotation }
  (map, without) = (compute(stacks, wind, grid, places), compute(stacks, wind, grid))
  expect map.cells == without.cells and map.spots[..without.spots.size] == without.spots

  added = map.spots[without.spots.size..]
  expect added.map(spot => spot.at) == places.map(place => vec2(place.x, place.y))
  for index, place in places {
    for pollutant in Pollutant.all {
      expected = textbook.place_amount(place, stacks, wind, grid, Int(pollutant))
      expect agrees_to_nine_digits(added[index].air.amount(pollutant), expected)
    }
  }
}

test "a place reads what its cell does, even where a plume starts" {
  stacks = [Stack { x: 99, y: 0, height: 0, rates: [1, 2, 3] }]
  wind = Wind { speed: 3, from: 270, stability: :b }
  for index, cell in compute(stacks, wind, small_grid).cells {
    place = Place { name: "Farm", x: F64(index % 13 * 100 - 300), y: F64(300 - index / 13 * 100) }
    expect air_at(place, stacks, wind, small_grid) == cell
  }
}

test "a place is the highest spot only if it's higher than the stacks' spots and earlier places" {
  stacks = [
    Stack { x: 0, y: 0, height: 50, rates: [1, 1, 0] },
    Stack { x: 0, y: 90_000, height: 50, rates: [1, 1, 0] },
  ]
  wind = Wind { speed: 5, from: 270, stability: :d }
  on_a_spot = Place { name: "a", x: 810, y: 90_000 }
  expect compute(stacks, wind, small_grid, [on_a_spot]).highest_spot(:first)?.at == vec2(810.0, 0.0)

  between_spots = [Place { name: "b", x: 814, y: 90_000 }, Place { name: "c", x: 814, y: 0 }]
  expect compute(stacks, wind, small_grid, between_spots).highest_spot(:first)?.at
    == vec2(814.0, 90_000.0)
}

// The last cell's square ends 950 m from the pin.
test "a spot on the side of the last cell's square is on the map, in any wind" (from: Bearing) {
  stack = Stack { x: 512_000.3, y: 4_182_000.7, height: 10, rates: [1, 1, 1] }
  grid = Grid { ..small_grid, x: stack.x, y: stack.y }
  expect compute([stack], Wind { speed: 3, from, stability: :d }, grid).spots
      .map(spot => spot.is_off_map)
    == textbook.spot_distances().map(meters => meters > 950)
}
