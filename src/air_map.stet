// The concentration from all the stacks, in each cell of a grid, at spots along each plume and at
// the places that people ask about.
import vectors { vec2 }
import ./grid { Bearing, Frame, Grid, PlanPoint }
import ./mix { Mix, Pollutant, clean }
import ./plume { Source, Speed, Stability, WindPoint, is_on_site }
import ./scenario { Place, Stack, Wind }

// A point straight downwind of a stack or at a listed place, on the grid or off it, and the air
// there.
pub data Spot { at: PlanPoint, air: Mix, is_off_map: Bool }

// The spots are in the order of their stacks, and each stack's nearest is first. The places' spots
// come last.
pub type AirMap {
  pub readonly grid: Grid,
  pub readonly cells: List<Mix>,
  pub readonly spots: List<Spot>,
}
  claim @cells.size == @grid.cell_count()
  // Every concentration is a finite number, and none is negative.
  claim every cell in @cells { cell.is_within(1e50) }
  claim every spot in @spots { spot.air.is_within(1e50) }

fn source(stack: Stack, frame: Frame) -> Source {
  rates = Mix { first: stack.rates[0], second: stack.rates[1], third: stack.rates[2] }
  Source { at: stack.position(frame), height: stack.height, rates }
}

// Negative zero is the one float that's changed by being added to zero.
spec fn has_negative_zero(amounts: Mix) -> Bool {
  identical(amounts.first, -0.0)
    or identical(amounts.second, -0.0)
    or identical(amounts.third, -0.0)
}

// Adds the stacks' plumes in the order that they're listed.
spec fn total_at(
  stacks: [Stack],
  frame: Frame,
  at: WindPoint,
  speed: Speed,
  stability: Stability,
) -> Mix {
  claim not has_negative_zero(result)
  claim if every stack in stacks { at.x < stack.position(frame).x } { identical(result, clean) }

  last = stacks.last() else return clean
  total_at(stacks[..stacks.size - 1], frame, at, speed, stability)
    + source(last, frame).concentration(at, speed, stability)
}

fn concentration(
  stacks: [Stack],
  frame: Frame,
  at: WindPoint,
  speed: Speed,
  stability: Stability,
) -> Mix {
  claim identical(result, total_at(stacks, frame, at, speed, stability))
  claim if is_on_site(at) { result.is_within(1e50) }

  var total = clean
  for count, stack in stacks {
    invariant if is_on_site(at) { total.is_within(F64(count) * 2e32) }

    total += source(stack, frame).concentration(at, speed, stability)
  }

  total
}

pub const spots_per_stack = 311

// 10 to 99 meters, then 100 to 990, 1000 to 9900 and 10,000 to 50,000, with two significant digits.
fn spot_distance(step: Int) -> Int {
  require 0 <= step < spots_per_stack

  claim 10 <= result <= 50_000

  (10 + step % 90) * [1, 10, 100, 1000][step / 90]
}

// This measures from the stack and not from the grid's pin, so that rounding can't break a tie
// between two stacks that are alike.
fn spot_behind(stack: Stack, meters: Int, stacks: [Stack], wind: Wind, grid: Grid) -> Spot {
  claim if 0 <= meters <= 50_000 { result.air.is_within(1e50) }

  frame = grid.pinned_to(stack.x, stack.y).frame(wind.from)
  at = vec2(F64(meters), 0)
  Spot {
    at: frame.to_plan(at),
    air: concentration(stacks, frame, at, wind.speed, wind.stability),
    // Going by way of the plan could round a spot that's just on the map's side to beyond it.
    is_off_map: not grid.covers(stack.position(grid.frame(wind.from)) + at),
  }
}

// This measures from the place, so that where the grid is pinned can't change what the place gets.
pub fn air_at(place: Place, stacks: [Stack], wind: Wind, grid: Grid) -> Mix {
  claim result.is_within(1e50)

  frame = grid.pinned_to(place.x, place.y).frame(wind.from)
  concentration(stacks, frame, vec2(0, 0), wind.speed, wind.stability)
}

fn spot_at(place: Place, stacks: [Stack], wind: Wind, grid: Grid) -> Spot {
  is_off_map = not grid.covers(place.position(grid.frame(wind.from)))
  Spot { at: vec2(place.x, place.y), air: air_at(place, stacks, wind, grid), is_off_map }
}

pub fn compute(stacks: [Stack], wind: Wind, grid: Grid, places: [Place] = []) -> AirMap {
  claim identical(result.grid, grid)
  claim every index in 0..grid.cell_count() {
    identical(
      result.cells[index],
      total_at(
        stacks,
        grid.frame(wind.from),
        grid.center(grid.cell(index)),
        wind.speed,
        wind.stability,
      ),
    )
  }

  claim result.spots.size == stacks.size * spots_per_stack + places.size
  claim every index in 0..places.size {
    identical(
      result.spots[stacks.size * spots_per_stack + index],
      spot_at(places[index], stacks, wind, grid),
    )
  }

  claim every index in 0..stacks.size * spots_per_stack {
    identical(
      result.spots[index],
      spot_behind(
        stacks[index / spots_per_stack],
        spot_distance(index % spots_per_stack),
        stacks,
        wind,
        grid,
      ),
    )
  }

  frame = grid.frame(wind.from)
  cells = List.filled_by(grid.cell_count(), index => {
    concentration(stacks, frame, grid.center(grid.cell(index)), wind.speed, wind.stability)
  })

  spots = List.filled_by(stacks.size * spots_per_stack, index => {
    meters = spot_distance(index % spots_per_stack)
    spot_behind(stacks[index / spots_per_stack], meters, stacks, wind, grid)
  })

  AirMap { grid, cells, spots: spots + places.map(place => spot_at(place, stacks, wind, grid)) }
}

// Returns the index of the first cell with the most of a pollutant, or none if no cell has any.
pub fn AirMap.peak(self, pollutant: Pollutant) -> Int? {
  claim (result is none) == every cell in @cells { cell.amount(pollutant) == 0 }
  claim if result is some(peak) {
    0 <= peak < @cells.size and @cells[peak].amount(pollutant) > 0
  }

  claim if result is some(peak) {
    every cell in @cells { cell.amount(pollutant) <= @cells[peak].amount(pollutant) }
  }

  // Of equal peaks, it's the first.
  claim if result is some(peak) {
    every cell in @cells[..peak] { cell.amount(pollutant) < @cells[peak].amount(pollutant) }
  }

  var peak: Int? = none, highest = 0.0
  for index, cell in @cells {
    invariant if peak is some(at) {
      0 <= at < index and highest > 0 and identical(highest, @cells[at].amount(pollutant))
    } else {
      highest == 0
    }

    if cell.amount(pollutant) > highest {
      peak = index
      highest = cell.amount(pollutant)
    }
  }

  peak
}

// Returns the first spot with the most of a pollutant, or none if there are no spots.
pub fn AirMap.highest_spot(self, pollutant: Pollutant) -> Spot? {
  claim (result is none) == @spots.is_empty()
  claim if result is some(highest) {
    every spot in @spots { spot.air.amount(pollutant) <= highest.air.amount(pollutant) }
  }

  claim if result is some(highest) {
    any index in 0..@spots.size {
      identical(@spots[index], highest) and every spot in @spots[..index] {
        spot.air.amount(pollutant) < highest.air.amount(pollutant)
      }
    }
  }

  @spots.max_by(spot => spot.air.amount(pollutant))
}

// The same, of just the spots that are off the map.
pub fn AirMap.highest_spot_off_map(self, pollutant: Pollutant) -> Spot? {
  claim (result is none) == every spot in @spots { not spot.is_off_map }
  claim if result is some(highest) {
    highest.is_off_map and every spot in @spots {
      if spot.is_off_map { spot.air.amount(pollutant) <= highest.air.amount(pollutant) }
    }
  }

  claim if result is some(highest) {
    any index in 0..@spots.size {
      identical(@spots[index], highest) and every spot in @spots[..index] {
        if spot.is_off_map { spot.air.amount(pollutant) < highest.air.amount(pollutant) }
      }
    }
  }

  highest = try @spots.max_by(spot => (spot.is_off_map, spot.air.amount(pollutant)))
  if highest.is_off_map { highest } else { none }
}

proof fn adding_clean_air_changes_nothing(total: Mix, added: Mix) {
  require not has_negative_zero(total)

  claim identical(total + (clean + added), total + added)
}

// Adding a stack to any list adds that stack's own map, to the last bit. A map of no stacks is
// clean, so the map of a list is the sum of its stacks' maps.
pub proof fn maps_add_up(stacks: [Stack], wind: Wind, grid: Grid, index: Int) {
  require stacks.size > 0, 0 <= index < grid.cell_count()

  spec last = stacks.size - 1
  claim if compute(stacks, wind, grid) returns whole
      and compute(stacks[..last], wind, grid) returns others
      and compute(stacks[last..], wind, grid) returns alone {
    identical(whole.cells[index], others.cells[index] + alone.cells[index])
  }

  frame = grid.frame(wind.from)
  at = grid.center(grid.cell(index))
  before = total_at(stacks[..last], frame, at, wind.speed, wind.stability)
  added = source(stacks[last], frame).concentration(at, wind.speed, wind.stability)
  prove identical(total_at(stacks, frame, at, wind.speed, wind.stability), before + added)
  prove identical(total_at(stacks[last..], frame, at, wind.speed, wind.stability), clean + added)
  adding_clean_air_changes_nothing(before, added)
}

pub proof fn turning_changes_nothing(
  stacks: [Stack],
  wind: Wind,
  grid: Grid,
  places: [Place],
  from: Bearing,
  rotation: Bearing,
  index: Int,
) {
  require ((from - wind.from) - (rotation - grid.rotation)) % 360 == 0
  require 0 <= index < grid.cell_count()

  claim if compute(stacks, wind, grid, places) returns map
      and compute(stacks, Wind { ..wind, from }, Grid { ..grid, rotation }, places) returns turned {
    identical(turned.cells[index], map.cells[index])
  }
}

pub proof fn turning_changes_no_spot(
  stacks: [Stack],
  wind: Wind,
  grid: Grid,
  places: [Place],
  from: Bearing,
  rotation: Bearing,
  index: Int,
) {
  require ((from - wind.from) - (rotation - grid.rotation)) % 360 == 0
  require 0 <= index < stacks.size * spots_per_stack + places.size

  claim if compute(stacks, wind, grid, places) returns map
      and compute(stacks, Wind { ..wind, from }, Grid { ..grid, rotation }, places) returns turned {
    identical(turned.spots[index], map.spots[index])
  }
}

// `probe` is a grid that's pinned to the spot's stack, and has a cell centered on the spot.
pub proof fn a_spot_reads_as_a_cell_would(
  stacks: [Stack],
  wind: Wind,
  grid: Grid,
  places: [Place],
  index: Int,
  probe: Grid,
  cell: Int,
) {
  require 0 <= index < stacks.size * spots_per_stack, 0 <= cell < probe.cell_count()
  require identical(probe.x, stacks[index / spots_per_stack].x)
  require identical(probe.y, stacks[index / spots_per_stack].y)
  require probe.rotation == grid.rotation
  require identical(
    probe.center(probe.cell(cell)),
    vec2(F64(spot_distance(index % spots_per_stack)), 0),
  )

  claim if compute(stacks, wind, grid, places) returns map
      and compute(stacks, wind, probe) returns probed {
    identical(map.spots[index].air, probed.cells[cell])
      and identical(
        map.spots[index].at,
        probe.frame(wind.from).to_plan(probe.center(probe.cell(cell))),
      )
  }
}

// `probe` is a grid that's pinned to the place, so one of its cells is centered there.
pub proof fn a_place_reads_as_a_cell_would(
  stacks: [Stack],
  wind: Wind,
  grid: Grid,
  place: Place,
  probe: Grid,
  cell: Int,
) {
  require identical(probe.x, place.x), identical(probe.y, place.y), probe.rotation == grid.rotation
  require 0 <= cell < probe.cell_count(), probe.cell(cell) == probe.pin()

  claim if compute(stacks, wind, probe) returns probed {
    identical(air_at(place, stacks, wind, grid), probed.cells[cell])
  }
}

pub proof fn places_change_no_cell(stacks: [Stack], wind: Wind, grid: Grid, places: [Place]) {
  claim if compute(stacks, wind, grid, places) returns map
      and compute(stacks, wind, grid) returns without {
    identical(map.cells, without.cells)
  }
}

pub proof fn upwind_cells_are_clean(stacks: [Stack], wind: Wind, grid: Grid, index: Int) {
  require 0 <= index < grid.cell_count()
  require every stack in stacks {
    grid.center(grid.cell(index)).x < stack.position(grid.frame(wind.from)).x
  }

  claim if compute(stacks, wind, grid) returns map { map.cells[index] == clean }
}
