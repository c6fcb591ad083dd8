import vectors

test "a cell's center is in the middle of its square" {
  view = View(Grid { cell_size: 100 }, 7, 9)
  cell = Cell { column: each(0, 20), row: each(0, 3, 14) }
  area = view.cell_area(cell)
  expect view.locate(view.grid.center(cell)) * 2
    == vec2(F32(area.left + area.right), F32(area.top + area.bottom))
}

test "a point is shown as far as the outer side of the outermost cells" {
  view = View(Grid { cell_size: 100, upwind: 100, downwind: 300, crosswind: 200 }, 7, 9)
  (edge, outward): (WindPoint, WindPoint) = each(
    (vectors.vec2(-150, 0), vectors.vec2(-1, 0)),
    (vectors.vec2(350, 0), vectors.vec2(1, 0)),
    (vectors.vec2(0, 250), vectors.vec2(0, 1)),
    (vectors.vec2(0, -250), vectors.vec2(0, -1)),
  )

  expect view.shows(view.locate(edge - outward)) and not view.shows(view.locate(edge + outward))
}

expect [1, 5, 50].map(cell_size => View(Grid { cell_size, downwind: 1500 }, 0, 0).zoom)
  == [1, 1, 13]
