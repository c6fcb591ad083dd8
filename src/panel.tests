// These tests read a drawn map's pixels, and compare them with the cells that it was drawn from.
import ./bands { Level }
import ./grid { Grid }
import ./image { Pixel }
import ./plume { Stability }
import ./scenario { Stack, Wind }

const columns = 12
const rows = 7
const zoom = 16
const small_grid = Grid { cell_size: 100, upwind: 100, downwind: 1000, crosswind: 300 }
const small_view = View { grid: small_grid, left: 5, top: 9, zoom }

fn no_marks(edit _picture: Image, _limit_line: [Segment]) {}

data Drawing { key: Key, amounts: List<F64>, picture: Image }

fn Drawing.new(map: AirMap, pollutant: Pollutant, key: Key) -> Drawing {
  var picture = Image.blank(small_view.right() + 4, small_view.bottom() + 4)
  draw_map(edit picture, small_view, map, pollutant, key, no_marks)
  amounts = map.cells.map(cell => [cell.first, cell.second, cell.third][Int(pollutant)])
  Drawing { key, amounts, picture }
}

// Past the edge, this gives the nearest cell.
fn Drawing.amount(self, column: Int, row: Int) -> F64 {
  @amounts[row.clamp(0, rows - 1) * columns + column.clamp(0, columns - 1)]
}

// From here on, x and y are pixels from the map's top left corner.
fn Drawing.shown(self, x: Int, y: Int) -> Pixel {
  @picture.get(small_view.left + x, small_view.top + y)
}

fn Drawing.band_color(self, x: Int, y: Int) -> Pixel {
  amount = @amount(x / zoom, y / zoom)
  pixel(bands.color(@key.thresholds, @key.thresholds.count(threshold => threshold <= amount)))
}

// The pixels where a straight slope between two neighbors' centers passes through the level.
fn Drawing.crossings(self, level: F64) -> List<(Int, Int)> {
  var found = List<(Int, Int)>()
  for index, here in @amounts {
    (column, row) = (index % columns, index / columns)
    for (right, down) in [(1, 0), (0, 1)] {
      there = @amount(column + right, row + down)
      if (here >= level) == (there >= level) { continue }

      along = Int((level - here) / (there - here) * F64(zoom))
      found.push((column * zoom + zoom / 2 + right * along, row * zoom + zoom / 2 + down * along))
    }
  }

  found
}

// Whether the cells whose centers surround this pixel, or one that's a pen's width from it, are on
// both sides of the level.
fn Drawing.is_near(self, level: F64, x: Int, y: Int) -> Bool {
  pen = 3
  var is_below = false, is_above = false
  for row in (y - pen - zoom / 2).floor_div(zoom)..=(y + pen + zoom / 2) / zoom {
    for column in (x - pen - zoom / 2).floor_div(zoom)..=(x + pen + zoom / 2) / zoom {
      if @amount(column, row) >= level { is_above = true } else { is_below = true }
    }
  }

  is_below and is_above
}

fn Drawing.expect_true_to_its_cells(self) {
  blue = pixel(theme.limit.color)
  for threshold in @key.thresholds {
    for (x, y) in @crossings(threshold) { expect @shown(x, y) != @band_color(x, y) }
  }

  if @key.limit is some(limit) {
    for (x, y) in @crossings(limit) { expect @shown(x, y) == blue }
  }

  // Every other pixel has its cell's band, and no line strays from its level.
  for y in 0..rows * zoom {
    for x in 0..columns * zoom {
      if @shown(x, y) == @band_color(x, y) { continue }
      if @key.limit is some(limit) and @is_near(limit, x, y) { continue }
      expect @shown(x, y) != blue and @key.thresholds.any(level => @is_near(level, x, y))
    }
  }
}

test "each threshold and the limit has a line where the cells cross it, and nowhere else" {
  stacks = [
    Stack { x: 0, y: 80, height: 20, rates: [9, 0, 4] },
    Stack { x: 250, y: -130, height: 10, rates: [1, 7, 4] },
  ]

  map = air_map.compute(stacks, Wind { speed: 3, from: 270, stability: :b }, small_grid)
  limit: Level? = each(none, some(Level(5)), some(Level(120)))
  drawing = Drawing(map, each(Pollutant.all), Key { name: "", thresholds: [1, 40, 300], limit })
  expect [1.0, 5.0, 40.0, 120.0, 300.0].all(level => drawing.crossings(level).size >= 4)
  drawing.expect_true_to_its_cells()
}

test "any map's colors and lines are true to its cells" (
  positions: List<(u8, i8)>,
  stability: Stability,
  lowest: u8,
  limit: u8?,
) {
  stacks = positions.map(((x, y)) => Stack {
    x: F64(x) * 4 - 200,
    y: F64(y) * 3,
    height: 15,
    rates: [0, 5, 0],
  })

  map = air_map.compute(stacks, Wind { speed: 3, from: 270, stability }, small_grid)
  key = Key {
    name: "",
    thresholds: List.filled_by(
      1 + Int(lowest) % 12,
      i => Level((F64(lowest) + 1) / 16 * (2.0).powi(i)),
    ),
    limit: limit.map(amount => Level(F64(amount) + 0.5)),
  }

  Drawing(map, :second, key).expect_true_to_its_cells()
}

test "the limit's line has a white edge, so that it shows against any band" {
  stacks = [Stack { x: 0, y: 0, height: 10, rates: [9, 9, 9] }]
  map = air_map.compute(stacks, Wind { speed: 3, from: 270, stability: :b }, small_grid)
  drawing = Drawing(map, :first, Key { name: "", thresholds: [1e-30], limit: 50 })
  across = List.filled_by(rows * zoom, y => drawing.shown(6 * zoom, y))
  expect across.count(color => color[0] > 200 and color[1] > 200 and color[2] > 200) >= 2
}

test "a map has a frame, and no line runs past it" {
  // This plume crosses the top and the right.
  stacks = [Stack { x: 0, y: 250, height: 10, rates: [9, 9, 9] }]
  map = air_map.compute(stacks, Wind { speed: 3, from: 270, stability: :a }, small_grid)
  picture = Drawing(map, :first, Key { name: "", limit: 3 }).picture
  for y in 0..picture.height {
    for x in 0..picture.width {
      outside = max(
        max(small_view.left - x, x + 1 - small_view.right()),
        max(small_view.top - y, y + 1 - small_view.bottom()),
      )
      if outside == 1 { expect picture.get(x, y) == pixel(theme.rule.color) }
      if outside > 1 { expect picture.get(x, y) == [255, 255, 255] }
    }
  }
}

test "on a fine grid, as the default one is, each cell is one pixel" {
  fine = Grid { cell_size: 5, upwind: 50, downwind: 3000, crosswind: 100 }
  stacks = [Stack { x: 0, y: 30, height: 10, rates: [9, 0, 0] }]
  map = air_map.compute(stacks, Wind { speed: 3, from: 270, stability: :d }, fine)
  key = Key { name: "", thresholds: [100, 1000] }
  var picture = Image.blank(611, 41), bands_seen = Set<Int>()
  draw_map(edit picture, View(fine, 0, 0), map, :first, key, no_marks)
  band_of = map.cells.map(cell => key.thresholds.count(threshold => threshold <= cell.first))
  for y in 1..40 {
    for x in 1..610 {
      // A line can only reach a cell that has a neighbor in another band.
      at = y * 611 + x
      if [-612, -611, -610, -1, 1, 610, 611, 612].all(step => band_of[at + step] == band_of[at]) {
        expect picture.get(x, y) == pixel(bands.color(key.thresholds, band_of[at]))
        _ = bands_seen.add(band_of[at])
      }
    }
  }

  expect bands_seen.size == 3
}
