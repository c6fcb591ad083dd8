// What's proved of whole maps: that they add up, don't change as the site turns, and so on.
part of air_map

proof fn adding_clean_air_changes_nothing(total: Mix, added: Mix) {
  require not has_negative_zero(total)

  claim identical(total + (clean + added), total + added)
}

// Adding a stack to any list adds that stack's own map, to the last bit. A map of no stacks is
// clean, so the map of a list is the sum of its stacks' maps.
pub proof fn maps_add_up(stacks: [Stack], wind: Wind, grid: Grid, index: Int) {
  require stacks.size > 0, 0 <= index < grid.cell_count()

  spec last = stacks.size - 1
  claim if compute(stacks, wind, grid) returns whole
      and compute(stacks[..last], wind, grid) returns others
      and compute(stacks[last..], wind, grid) returns alone {
    identical(whole.cells[index], others.cells[index] + alone.cells[index])
  }

  frame = grid.frame(wind.from)
  at = grid.center(grid.cell(index))
  before = total_at(stacks[..last], frame, at, wind.speed, wind.stability)
  added = source(stacks[last], frame).concentration(at, wind.speed, wind.stability)
  prove identical(total_at(stacks, frame, at, wind.speed, wind.stability), before + added)
  prove identical(total_at(stacks[last..], frame, at, wind.speed, wind.stability), clean + added)
  adding_clean_air_changes_nothing(before, added)
}

pub proof fn turning_changes_nothing(
  stacks: [Stack],
  wind: Wind,
  grid: Grid,
  places: [Place],
  new_wind: Wind,
  new_grid: Grid,
  index: Int,
) {
  require are_turned_together(wind, grid, new_wind, new_grid)
  require 0 <= index < grid.cell_count()

  claim if compute(stacks, wind, grid, places) returns map
      and compute(stacks, new_wind, new_grid, places) returns turned {
    identical(turned.cells[index], map.cells[index])
  }
}

pub proof fn turning_changes_no_spot(
  stacks: [Stack],
  wind: Wind,
  grid: Grid,
  places: [Place],
  new_wind: Wind,
  new_grid: Grid,
  index: Int,
) {
  require are_turned_together(wind, grid, new_wind, new_grid)
  require 0 <= index < stacks.size * spots_per_stack + places.size

  claim if compute(stacks, wind, grid, places) returns map
      and compute(stacks, new_wind, new_grid, places) returns turned {
    identical(turned.spots[index], map.spots[index])
  }
}

// `probe` is a grid that's pinned to the spot's stack, and has a cell centered on the spot.
pub proof fn a_spot_reads_as_a_cell_would(
  stacks: [Stack],
  wind: Wind,
  grid: Grid,
  places: [Place],
  index: Int,
  probe: Grid,
  cell: Int,
) {
  require 0 <= index < stacks.size * spots_per_stack, 0 <= cell < probe.cell_count()
  require identical(probe.x, stacks[index / spots_per_stack].x)
  require identical(probe.y, stacks[index / spots_per_stack].y)
  require probe.rotation == grid.rotation
  require identical(
    probe.center(probe.cell(cell)),
    vec2(F64(spot_distance(index % spots_per_stack)), 0),
  )

  claim if compute(stacks, wind, grid, places) returns map
      and compute(stacks, wind, probe) returns probed {
    identical(map.spots[index].air, probed.cells[cell])
      and identical(
        map.spots[index].at,
        probe.frame(wind.from).to_plan(probe.center(probe.cell(cell))),
      )
  }
}

// `probe` is a grid that's pinned to the place, so one of its cells is centered there.
pub proof fn a_place_reads_as_a_cell_would(
  stacks: [Stack],
  wind: Wind,
  grid: Grid,
  place: Place,
  probe: Grid,
  cell: Int,
) {
  require identical(probe.x, place.x), identical(probe.y, place.y), probe.rotation == grid.rotation
  require 0 <= cell < probe.cell_count(), probe.cell(cell) == probe.pin()

  claim if compute(stacks, wind, probe) returns probed {
    identical(air_at(place, stacks, wind, grid), probed.cells[cell])
  }
}

pub proof fn places_change_no_cell(stacks: [Stack], wind: Wind, grid: Grid, places: [Place]) {
  claim if compute(stacks, wind, grid, places) returns map
      and compute(stacks, wind, grid) returns without {
    identical(map.cells, without.cells)
  }
}

pub proof fn upwind_cells_are_clean(stacks: [Stack], wind: Wind, grid: Grid, index: Int) {
  require 0 <= index < grid.cell_count()
  require every stack in stacks {
    grid.center(grid.cell(index)).x < stack.position(grid.frame(wind.from)).x
  }

  claim if compute(stacks, wind, grid) returns map { map.cells[index] == clean }
}
