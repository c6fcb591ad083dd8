// The concentration from all the stacks, in each cell of a grid, at spots along each plume and at
// the places that people ask about.
part air_map/searches, air_map/lemmas

import vectors { vec2 }
import ./grid { Frame, Grid, PlanPoint }
import ./mix { Mix, Pollutant, clean }
import ./plume { Source, Speed, Stability, WindPoint, is_on_site }
import ./scenario { Place, Stack, Wind, are_turned_together }

// A point straight downwind of a stack or at a listed place, on the grid or off it, and the air
// there.
pub data Spot { at: PlanPoint, air: Mix, is_off_map: Bool }

// The spots are in the order of their stacks, and each stack's nearest is first. The places' spots
// come last.
pub type AirMap {
  pub readonly grid: Grid,
  pub readonly cells: List<Mix>,
  pub readonly spots: List<Spot>,
}
  claim @cells.size == @grid.cell_count()
  // Every concentration is a finite number, and none is negative.
  claim every cell in @cells { cell.is_within(1e50) }
  claim every spot in @spots { spot.air.is_within(1e50) }

fn source(stack: Stack, frame: Frame) -> Source {
  rates = Mix { first: stack.rates[0], second: stack.rates[1], third: stack.rates[2] }
  Source { at: stack.position(frame), height: stack.height, rates }
}

// Negative zero is the one float that's changed by being added to zero.
spec fn has_negative_zero(amounts: Mix) -> Bool {
  identical(amounts.first, -0.0)
    or identical(amounts.second, -0.0)
    or identical(amounts.third, -0.0)
}

// Adds the stacks' plumes in the order that they're listed.
spec fn total_at(
  stacks: [Stack],
  frame: Frame,
  at: WindPoint,
  speed: Speed,
  stability: Stability,
) -> Mix {
  claim not has_negative_zero(result)
  claim if every stack in stacks { at.x < stack.position(frame).x } { identical(result, clean) }

  last = stacks.last() else return clean
  total_at(stacks[..stacks.size - 1], frame, at, speed, stability)
    + source(last, frame).concentration(at, speed, stability)
}

fn concentration(
  stacks: [Stack],
  frame: Frame,
  at: WindPoint,
  speed: Speed,
  stability: Stability,
) -> Mix {
  claim identical(result, total_at(stacks, frame, at, speed, stability))
  claim if is_on_site(at) { result.is_within(1e50) }

  var total = clean
  for count, stack in stacks {
    invariant if is_on_site(at) { total.is_within(F64(count) * 2e32) }

    total += source(stack, frame).concentration(at, speed, stability)
  }

  total
}

pub const spots_per_stack = 311

// 10 to 99 meters, then 100 to 990, 1000 to 9900 and 10,000 to 50,000, with two significant digits.
fn spot_distance(step: Int) -> Int {
  require 0 <= step < spots_per_stack

  claim 10 <= result <= 50_000

  (10 + step % 90) * [1, 10, 100, 1000][step / 90]
}

// This measures from the stack and not from the grid's pin, so that rounding can't break a tie
// between two stacks that are alike.
fn spot_behind(stack: Stack, meters: Int, stacks: [Stack], wind: Wind, grid: Grid) -> Spot {
  claim if 0 <= meters <= 50_000 { result.air.is_within(1e50) }

  frame = grid.pinned_to(stack.x, stack.y).frame(wind.from)
  at = vec2(F64(meters), 0)
  Spot {
    at: frame.to_plan(at),
    air: concentration(stacks, frame, at, wind.speed, wind.stability),
    // Going by way of the plan could round a spot that's just on the map's side to beyond it.
    is_off_map: not grid.covers(stack.position(grid.frame(wind.from)) + at),
  }
}

// This measures from the place, so that where the grid is pinned can't change what the place gets.
pub fn air_at(place: Place, stacks: [Stack], wind: Wind, grid: Grid) -> Mix {
  claim result.is_within(1e50)

  frame = grid.pinned_to(place.x, place.y).frame(wind.from)
  concentration(stacks, frame, vec2(0, 0), wind.speed, wind.stability)
}

fn spot_at(place: Place, stacks: [Stack], wind: Wind, grid: Grid) -> Spot {
  is_off_map = not grid.covers(place.position(grid.frame(wind.from)))
  Spot { at: vec2(place.x, place.y), air: air_at(place, stacks, wind, grid), is_off_map }
}

pub fn compute(stacks: [Stack], wind: Wind, grid: Grid, places: [Place] = []) -> AirMap {
  claim identical(result.grid, grid)
  claim every index in 0..grid.cell_count() {
    identical(
      result.cells[index],
      total_at(
        stacks,
        grid.frame(wind.from),
        grid.center(grid.cell(index)),
        wind.speed,
        wind.stability,
      ),
    )
  }

  claim result.spots.size == stacks.size * spots_per_stack + places.size
  claim every index in 0..places.size {
    identical(
      result.spots[stacks.size * spots_per_stack + index],
      spot_at(places[index], stacks, wind, grid),
    )
  }

  claim every index in 0..stacks.size * spots_per_stack {
    identical(
      result.spots[index],
      spot_behind(
        stacks[index / spots_per_stack],
        spot_distance(index % spots_per_stack),
        stacks,
        wind,
        grid,
      ),
    )
  }

  frame = grid.frame(wind.from)
  cells = List.filled_by(grid.cell_count(), index => {
    concentration(stacks, frame, grid.center(grid.cell(index)), wind.speed, wind.stability)
  })

  spots = List.filled_by(stacks.size * spots_per_stack, index => {
    meters = spot_distance(index % spots_per_stack)
    spot_behind(stacks[index / spots_per_stack], meters, stacks, wind, grid)
  })

  AirMap { grid, cells, spots: spots + places.map(place => spot_at(place, stacks, wind, grid)) }
}
