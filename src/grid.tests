test "a grid covers its reach in whole cells, with one centered on its pin" {
  grid = Grid { cell_size: 10, upwind: 15, downwind: 40, crosswind: 10 }
  expect (grid.columns(), grid.rows()) == (7, 3)
  expect grid.center(grid.pin()) == vec2(0, 0)
  expect grid.center(grid.cell(0)) == vec2(-20, 10)
  expect grid.center(grid.cell(grid.cell_count() - 1)) == vec2(40, -10)
  for index in 0..grid.cell_count() {
    expect grid.is_on_edge(grid.cell(index)) == not (8 <= index <= 12)
  }
}

expect Grid { upwind: 0, downwind: 0, crosswind: 0 }.cell_count() == 1

test "a grid covers its cells' squares, as far as their outer sides" {
  grid = Grid { cell_size: 5, upwind: 6, downwind: 20, crosswind: 1 }
  expect grid.covers(vec2(each(-12.5, 0.0, 22.5), each(-7.5, 0.0, 7.5)))
  expect not grid.covers(vec2(each(-12.500001, 22.500001), 0.0))
  expect not grid.covers(vec2(0.0, each(-7.500001, 7.500001)))
}

test "a wind is named for where it comes from" {
  grid = Grid { x: 1000, y: 2000 }
  ahead = vec2(100.0, 0.0)
  expect grid.frame(each(0, 360)).to_plan(ahead) == vec2(1000, 1900)
  expect grid.frame(90).to_plan(ahead) == vec2(900, 2000)
  expect grid.frame(180).to_plan(ahead) == vec2(1000, 2100)
  expect grid.frame(270).to_plan(ahead) == vec2(1100, 2000)
}

test "north is on the left of someone who faces away from a west wind" {
  expect Grid {}.frame(270).from_plan(vec2(0, 100)) == vec2(0, 100)
}

test "a west wind blows up a plan whose y axis points east" {
  expect Grid { rotation: 90 }.frame(270).to_plan(vec2(100, 0)) == vec2(0, 100)
}

test "a point comes back from the wind's frame" (
  wind_from: Bearing,
  rotation: Bearing,
  x: Coordinate,
  y: Coordinate,
) {
  frame = Grid { x: 300, y: -40, rotation }.frame(wind_from)
  expect (frame.to_plan(frame.from_plan(vec2(x, y))) - vec2(x, y)).length() < 1e-6
}

test "every wind that can be given blows the way that trigonometry says" {
  for hundredths in 0..=36_000 {
    toward = (F64(hundredths) / 100 + 180).to_radians()
    downwind = Grid {}.frame(Bearing(Degrees.units(hundredths))).to_plan(vec2(1, 0))
    expect (downwind - vec2(toward.sin(), toward.cos())).length() < 1e-12
  }
}
