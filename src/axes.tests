import ./grid { Grid }
import ./pixels { expect_only }

expect [5, 10, 1000].map(cell_size => tick_step(View {
  grid: Grid { cell_size },
  left: 0,
  top: 0,
  zoom: 1,
})) == [500, 1000, 100_000]

expect ticks(700, 1000, 500) == [-500, 0, 500, 1000]
expect ticks(0, 0, 500) == [0]
expect [tick_name(0, 500), tick_name(-1500, 500), tick_name(4000, 2000)] == ["0", "-1500 m", "4 km"]

test "a tick is under the center of the cell at its distance" {
  // Cells are 5 pixels wide, so 200 m is 100 pixels, and the pin is in the eleventh column.
  grid = Grid { cell_size: 10, upwind: 100, downwind: 400, crosswind: 0 }
  view = View { grid, left: 100, top: 10, zoom: 5 }
  var picture = Image.blank(400, 60)
  draw(edit picture, view)
  inked = List.filled_by(300, x => 100 + x).filter(x => picture.get(x, 19) != [255, 255, 255])
  expect inked == [152, 252, 352]
}

test "each tick is labeled with its distance from the pin" {
  // Cells are 5 pixels wide, and the center of the pin's is at (202.5, 122.5).
  grid = Grid { cell_size: 10, upwind: 200, downwind: 400, crosswind: 200 }
  view = View { grid, left: 100, top: 20, zoom: 5 }
  var picture = Image.blank(450, 260)
  draw(edit picture, view)
  expect_only(picture, Area { ..picture.area(), top: 233 }, (edit alone) => {
    for i, name in ["-200 m", "0", "200 m", "400 m"] {
      theme.note.label(name).draw(edit alone, vec2(102.5 + 100 * F32(i), 241.5), :middle)
    }
  })

  expect_only(picture, Area { left: 0, top: 0, right: 100, bottom: 233 }, (edit alone) => {
    for i, name in ["200 m", "0", "200 m"] {
      y = 22.5 + 100 * F32(i)
      theme.rule.draw(edit alone, polyline([vec2(99, y), vec2(94, y)]))
      theme.note.label(name).draw(edit alone, vec2(89, y), :end)
    }
  })
}

// The last tick is on the map's last column, and the largest cells give it the longest name.
test "the ticks and distances under a map stay in the area that's kept for them" {
  cell_size = each(1, 5, 100_000)
  grid = Grid { cell_size, upwind: 100 * cell_size, downwind: 100 * cell_size, crosswind: 0 }
  view = View { grid, left: 100, top: 10, zoom: 1 }
  var picture = Image.blank(400, 80)
  draw(edit picture, view)
  picture.fill(area_below(view), [255, 255, 255])

  // The distance across the wind is lettered to the left of the map.
  expect_only(picture, Area { ..picture.area(), left: view.left }, (edit _alone) => {})
}
