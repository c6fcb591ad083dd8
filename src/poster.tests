import ./air_map { Stack }
import ./bands { Level }
import ./grid { Cell, CellSize, Grid }
import ./image { Pixel, pixel }

const site = Scenario {
  wind: Wind { speed: 3, from: 250, stability: :b },
  stacks: [
    Stack { x: 0, y: 0, height: 30, rates: [50, 1, 0] },
    Stack { x: 100, y: 250, height: 10, rates: [0, 20, 3] },
  ],
  pollutants: [
    Key { name: "a", thresholds: [10, 100] },
    Key { name: "b", limit: 30 },
    Key { name: "c", thresholds: [0.5] },
  ],
  grid: Grid { cell_size: 100, upwind: 300, downwind: 2000, crosswind: 500 },
}

fn map_of(scenario: Scenario) -> AirMap {
  air_map.compute(scenario.stacks, scenario.wind, scenario.grid)
}

// Returns the color that most of a cell has, which ignores the lines and marks that cross it.
fn main_color(picture: Image, view: View, column: Int, row: Int) -> Pixel {
  var counts = Map<Pixel, Int>()
  for y in 0..view.zoom {
    for x in 0..view.zoom {
      counts.increment(
        picture.get(view.left + column * view.zoom + x, view.top + row * view.zoom + y)
      )
    }
  }

  commonest = counts.entry_list().max_by(entry => entry.value) else panic("a cell has pixels")
  commonest.key
}

test "each cell of each pollutant's map has the color of its band" {
  map = map_of(site)
  picture = draw(site, map)
  for index, section in lay_out(site).sections {
    view = section.view
    thresholds = site.pollutants[index].thresholds
    for at, cell in map.cells {
      amount = [cell.first, cell.second, cell.third][index]
      band = thresholds.count(threshold => threshold <= amount)
      expect main_color(picture, view, at % 24, at / 24) == pixel(bands.color(thresholds, band))
    }
  }
}

test "a line is drawn between two cells of different bands" {
  map = map_of(site)
  picture = draw(site, map)
  view = lay_out(site).sections[2].view
  thresholds = site.pollutants[2].thresholds
  fills = [pixel(bands.color(thresholds, 0)), pixel(bands.color(thresholds, 1))]
  x = view.left + 20 * view.zoom + view.zoom / 2
  var crossings = 0
  for row in 0..10 {
    if (map.cells[row * 24 + 20].third < 0.5) == (map.cells[(row + 1) * 24 + 20].third < 0.5) {
      continue
    }

    center = view.top + row * view.zoom + view.zoom / 2
    between = List.filled_by(view.zoom + 1, down => picture.get(x, center + down))
    expect 1 <= between.count(color => not fills.has(color)) <= 3
    crossings += 1
  }

  expect crossings > 0
}

fn count_pixels(picture: Image, view: View, color: Pixel) -> Int {
  var count = 0
  for y in view.top..view.bottom() {
    for x in view.left..view.right() {
      if picture.get(x, y) == color { count += 1 }
    }
  }

  count
}

test "a limit's line is drawn only on its own map, and only if it's reached" {
  (limit, is_reached) = each((30.0, true), (1e6, false))
  var scenario = copy site
  scenario.pollutants[1].limit = Level.of(limit)
  picture = draw(scenario, map_of(scenario))
  blue = pixel(theme.limit.color)
  expect lay_out(scenario).sections.map(section => count_pixels(picture, section.view, blue) > 0)
    == [false, is_reached, false]
}

expect weather(site.wind) == "Wind from 250° at 3 m/s, stability class B"

expect weather(Wind { speed: 0.5, from: 22.5, stability: :f })
  == "Wind from 22.5° at 0.5 m/s, stability class F"

test "a stack is marked where it stands, and one that's off the map is mentioned" {
  scenario = Scenario {
    ..site,
    wind: Wind { ..site.wind, from: 180 },
    stacks: [
      Stack { x: 300, y: 100, height: 30, rates: [0, 0, 0] },
      Stack { x: 0, y: -1e8, height: 30, rates: [0, 0, 0] },
    ],
  }

  // In a south wind, the first is one cell downwind of the pin, and three to its right.
  view = lay_out(scenario).sections[0].view
  area = view.cell_area(Cell { column: 3 + 1, row: 5 + 3 })
  picture = draw(scenario, map_of(scenario))
  expect picture.get(area.left + view.zoom / 2, area.top + view.zoom / 2)
    == pixel(theme.arrow.color)
  expect subtitle(scenario, view).ends_with("in cells of 100 m. Includes 1 stack off the map.")
  expect subtitle(site, view).ends_with("in cells of 100 m.")
}

test "the peak's cell has a cross" {
  map = map_of(site)
  picture = draw(site, map)
  for section in lay_out(site).sections {
    view = section.view
    area = view.cell_area(site.grid.cell(map.peak(section.pollutant) else panic("each is emitted")))
    expect picture.get(area.left + view.zoom / 2 + 3, area.top + view.zoom / 2)
      == pixel(theme.arrow.color)
  }
}

// Only the grid's size is bounded here, to keep the test quick. test/largest.sh tries the largest.
test "any scenario can be drawn, with no part overlapping the next" (
  title: Text,
  wind: Wind,
  stacks: List<Stack>,
  pollutants: [Key; 3],
  cell_size: CellSize,
  reaches: [u8; 3],
) {
  set_time_limit(120s)
  grid = Grid {
    cell_size,
    upwind: Int(reaches[0] % 8) * cell_size,
    downwind: Int(reaches[1] % 100) * cell_size,
    crosswind: Int(reaches[2] % 8) * cell_size,
  }

  scenario = Scenario { title, wind, stacks, pollutants, grid }
  picture = draw(scenario, map_of(scenario))
  layout = lay_out(scenario)
  var bottom = header_height
  for section in layout.sections {
    expect section.view.top > bottom and section.view.right() < layout.legend_left
    expect layout.legend_left + section.legend.width() < picture.width
    bottom = max(section.view.bottom(), section.view.top + section.legend.height())
  }

  expect bottom < picture.height
}
