import shading { Vec2 }
import ./bands { Level }
import ./grid { Bearing, Cell, CellSize, Grid }
import ./image { Pixel, pixel }
import ./names { DrawnName }
import ./pixels { expect_only }
import ./report { Findings }
import ./samples { NearbyPlace, NearbyStack, few_places, few_stacks, map_of, turned_by }
import ./scenario { Place, Places, Stack }

const site = Scenario {
  wind: Wind { speed: 3, from: 250, stability: :b },
  stacks: [
    Stack { x: 0, y: 0, height: 30, rates: [50, 1, 0] },
    Stack { x: 100, y: 250, height: 10, rates: [0, 20, 3] },
  ],
  pollutants: [
    Key { name: "a", thresholds: [10, 100] },
    Key { name: "b", limit: 30 },
    Key { name: "c", thresholds: [0.5] },
  ],
  grid: Grid { cell_size: 100, upwind: 300, downwind: 2000, crosswind: 500 },
}

// A scenario's picture, with the map that it's of and where its parts went.
data Poster { map: AirMap, layout: Layout, picture: Image }

fn Poster.new(scenario: Scenario) -> Poster {
  map = map_of(scenario)
  Poster { map, layout: lay_out(scenario, map), picture: draw(scenario, map) }
}

fn Poster.view(self, index: Int) -> View { @layout.sections[index].view }
fn Poster.in_view(self, index: Int) -> InView { @layout.sections[index].in_view }

// The legends are one above another.
fn Poster.legend_left(self) -> Int { @layout.sections[0].legend_left() }

// Returns the color that most of a cell has, which ignores the lines and marks that cross it.
fn main_color(picture: Image, view: View, column: Int, row: Int) -> Pixel {
  var counts = Map<Pixel, Int>()
  for y in 0..view.zoom {
    for x in 0..view.zoom {
      counts.increment(
        picture.get(view.left + column * view.zoom + x, view.top + row * view.zoom + y)
      )
    }
  }

  commonest = counts.entry_list().max_by(entry => entry.value) else panic("a cell has pixels")
  commonest.key
}

test "each cell of each pollutant's map has the color of its band" {
  poster = Poster(site)
  for index, section in poster.layout.sections {
    view = section.view
    thresholds = site.pollutants[index].thresholds
    for at, cell in poster.map.cells {
      amount = [cell.first, cell.second, cell.third][index]
      band = thresholds.count(threshold => threshold <= amount)
      expect main_color(poster.picture, view, at % 24, at / 24)
        == pixel(bands.color(thresholds, band))
    }
  }
}

test "a line is drawn between two cells of different bands" {
  poster = Poster(site)
  view = poster.view(2)
  thresholds = site.pollutants[2].thresholds
  fills = [pixel(bands.color(thresholds, 0)), pixel(bands.color(thresholds, 1))]
  x = view.left + 20 * view.zoom + view.zoom / 2
  var crossings = 0
  for row in 0..10 {
    (above, below) = (poster.map.cells[row * 24 + 20], poster.map.cells[(row + 1) * 24 + 20])
    if (above.third < 0.5) == (below.third < 0.5) { continue }

    center = view.top + row * view.zoom + view.zoom / 2
    between = List.filled_by(view.zoom + 1, down => poster.picture.get(x, center + down))
    expect 1 <= between.count(color => not fills.has(color)) <= 3
    crossings += 1
  }

  expect crossings > 0
}

fn count_pixels(picture: Image, view: View, color: Pixel) -> Int {
  var count = 0
  for y in view.top..view.bottom() {
    for x in view.left..view.right() {
      if picture.get(x, y) == color { count += 1 }
    }
  }

  count
}

test "a limit's line is drawn only on its own map, and only if it's reached" {
  (limit, is_reached) = each((30.0, true), (1e6, false))
  var scenario = copy site
  scenario.pollutants[1].limit = Level.of(limit)
  poster = Poster(scenario)
  blue = pixel(theme.limit.color)
  expect poster.layout.sections.map(section => count_pixels(poster.picture, section.view, blue) > 0)
    == [false, is_reached, false]
}

expect weather(site.wind) == "Wind from 250° at 3 m/s, stability class B"

expect weather(Wind { speed: 0.5, from: 22.5, stability: :f })
  == "Wind from 22.5° at 0.5 m/s, stability class F"

test "a stack is marked where it stands, and one that's off the map is mentioned" {
  scenario = Scenario {
    ..site,
    wind: Wind { ..site.wind, from: 180 },
    stacks: [
      Stack { x: 300, y: 100, height: 30, rates: [0, 0, 0] },
      Stack { x: 0, y: -1e8, height: 30, rates: [0, 0, 0] },
    ],
  }

  // In a south wind, the first is one cell downwind of the pin, and three to its right.
  poster = Poster(scenario)
  view = poster.view(0)
  area = view.cell_area(Cell { column: 3 + 1, row: 5 + 3 })
  expect poster.picture.get(area.left + view.zoom / 2, area.top + view.zoom / 2)
    == pixel(theme.arrow.color)
  expect subtitle(scenario, poster.in_view(0))
    .ends_with("in cells of 100 m. Includes 1 stack off the map.")
  expect subtitle(site, Poster(site).in_view(0)).ends_with("in cells of 100 m.")
}

test "the peak's cell has a cross" {
  poster = Poster(site)
  for section in poster.layout.sections {
    view = section.view
    peak = poster.map.peak(section.pollutant).index
    area = view.cell_area(site.grid.cell(peak))
    expect poster.picture.get(area.left + view.zoom / 2 + 3, area.top + view.zoom / 2)
      == pixel(theme.arrow.color)
  }
}

// Only the grid's size is bounded here, to keep the test quick. test/largest.sh tries the largest.
test "any scenario can be drawn, with no part overlapping the next" (
  title: Text,
  wind: Wind,
  stacks: List<Stack>,
  pollutants: [Key; 3],
  cell_size: CellSize,
  reaches: [u8; 3],
) {
  set_time_limit(120s)
  grid = Grid {
    cell_size,
    upwind: Int(reaches[0] % 8) * cell_size,
    downwind: Int(reaches[1] % 100) * cell_size,
    crosswind: Int(reaches[2] % 8) * cell_size,
  }

  scenario = Scenario { title, wind, stacks, pollutants, grid }
  poster = Poster(scenario)
  var bottom = header_height
  for section in poster.layout.sections {
    expect section.view.top > section.heading.top >= bottom
      and section.view.right() < poster.legend_left()
    expect poster.legend_left() + section.legend.width() < poster.picture.width
    bottom = max(section.view.bottom(), section.view.top + section.legend.height())
  }

  expect bottom < poster.picture.height
}

// The tests from here on look at how the parts are put together. In this scenario, no two
// pollutants share a name, a legend or a peak, and neither the grid's pin nor its rotation is the
// default. The wind blows along the plan's x axis, and the peaks and spots were worked out
// separately.
const works = Scenario {
  title: "Mill Lane",
  wind: Wind { speed: 3, from: 300, stability: :b },
  stacks: [
    Stack { name: "Kiln", x: 1000, y: 2000, height: 30, rates: [50, 1, 0] },
    Stack { name: "Dryer", x: 1500, y: 2300, height: 10, rates: [0, 20, 0] },
    Stack { name: "Far", x: 9000, y: 2000, height: 10, rates: [1, 1, 1] },
  ],
  pollutants: [
    Key { name: "CO", thresholds: [10, 100], limit: 9000 },
    Key { name: "H₂S", thresholds: [3, 50, 400], limit: 30 },
    Key { name: "Pb", thresholds: [0.5] },
  ],
  grid: Grid {
    x: 1000,
    y: 2000,
    rotation: 30,
    cell_size: 100,
    upwind: 300,
    downwind: 2000,
    crosswind: 500,
  },
}

test "the header has the scenario's title and weather, and counts the stacks off the map" {
  picture = Poster(works).picture
  expect_only(
    picture,
    Area { left: 0, top: 0, right: 1010, bottom: header_height },
    (edit alone) => {
      theme.title.label("Mill Lane").draw(edit alone, vec2(84, 40))
      theme.body.label(
        "Wind from 300° at 3 m/s, stability class B. Ground-level concentrations, in cells of 100 m."
          + " Includes 1 stack off the map."
      ).draw(edit alone, vec2(84, 72.5))
    },
  )
}

// Expects just these words above a map, at their full size. Each warning has a line of its own.
// The marks of `stacks` that stand on the map's top edge may stick out above it.
fn Poster.expect_heading(
  self,
  index: Int,
  name: Str,
  summary: Str,
  warnings: [Text],
  stacks: [StackMark] = [],
) {
  view = @view(index)
  top = view.top - 36 - 34 * warnings.size
  expect top == @layout.sections[index].heading.top

  area = Area { left: 80, top, right: @legend_left() - 2, bottom: view.top - 1 }
  expect_only(@picture, area, (edit alone) => {
    label = theme.heading.label(name)
    start = vec2(84, F32(top + 18))
    label.draw(edit alone, start)
    theme.body.label(summary).draw(edit alone, start + vec2(label.width() + 16, 2.5))
    for line, words in warnings {
      below = top + 36 + 34 * line
      banner = Area { left: 84, top: below, right: @legend_left() - 32, bottom: below + 28 }
      alone.fill(banner, pixel(theme.banner))
      theme.warning.label(words).draw(edit alone, vec2(94, F32(below + 14)))
    }

    for stack in stacks { marks.draw_stack(edit alone, stack.at) }
  })
}

test "each map's heading has its own pollutant's name, peak, limit and warning" {
  poster = Poster(works)
  poster.expect_heading(0, "CO", "peak 3194 µg/m³, within the limit of 9000", [])
  poster.expect_heading(1, "H₂S", "peak 7849 µg/m³, over the limit of 30", [
    "but the grid misses 11744 µg/m³ (x 1559 m, y 2300 m), over the limit of 30",
    "off the map it reaches 589.8 µg/m³ (x 9059 m, y 2000 m), over the limit of 30",
  ])
  poster.expect_heading(2, "Pb", "zero in every cell", [
    "but the grid misses 587.2 µg/m³ (x 9059 m, y 2000 m)",
  ])
}

test "an ordinary name is whole in its heading" {
  name = "Fine particulate matter (PM₂.₅)"
  var scenario = copy works
  scenario.pollutants[0].name = name
  Poster(scenario).expect_heading(0, name, "peak 3194 µg/m³, within the limit of 9000", [])
}

// The shorter grids have the peak on their edge, which makes for the longest words about it. Those
// may only be lettered smaller beside a name of at most 260 pixels.
test "a name of up to 60 characters is whole in its heading, and overlaps nothing" (
  drawn: DrawnName,
  columns: u8,
  has_banners: Bool,
) {
  set_time_limit(120s)
  key = Key { name: drawn.text(), limit: if has_banners { 0.5 } else { 1234.5678901234567 } }
  scenario = Scenario {
    wind: Wind { speed: 3, from: 270, stability: :d },
    stacks: [Stack { x: 0, y: 0, height: 10, rates: [1, 0, 0] }],
    pollutants: [key, Key { name: "b" }, Key { name: "c" }],
    grid: Grid { cell_size: 10, upwind: 0, downwind: 120 + Int(columns % 8) * 10, crosswind: 10 },
  }

  poster = Poster(scenario)
  (section, name) = (poster.layout.sections[0], theme.heading.label(key.name))
  expect 84 + name.width() + 2 < F32(poster.picture.width)

  // The words about the peak are beside the name, or else on a line of their own.
  Findings { summary, warnings } = report.findings(key, poster.map, :first)
  bottom = section.view.top - 34 * warnings.size
  indent = if bottom == section.heading.top + 36 { name.width() + 16 } else { 0 }
  expect indent <= 276 or indent + theme.body.label(summary).width() <= 1000

  area = Area {
    left: 80,
    top: section.heading.top,
    right: poster.picture.width,
    bottom: bottom - 1,
  }

  expect_only(poster.picture, area, (edit alone) => {
    name.draw(edit alone, vec2(84, F32(section.heading.top + 18)))
    theme.body.shrunk_label(summary, room: 1000 - indent)
      .draw(edit alone, vec2(84 + indent, F32(bottom) - 15.5))
    section.legend.draw(edit alone, poster.legend_left(), section.view.top)
  })

  // The legend's units are level with the heading's last line.
  expect 84 + name.width() < F32(poster.legend_left())
    or section.view.top - section.heading.top >= 56
  expect indent > 0 or bottom - section.heading.top >= 56
}

test "a stack on the map's top edge is marked whole, though that sticks out above the map" {
  scenario = Scenario {
    wind: Wind { speed: 1, from: 0, stability: :b },
    stacks: [Stack { x: 244.2, y: 0, height: 0, rates: [0, 0, 0] }],
    grid: Grid { cell_size: 100, upwind: 0, downwind: 0, crosswind: 200 },
  }

  poster = Poster(scenario)
  view = poster.view(1)
  expect poster.picture.get(view.left + 40, view.top - 2) != [255, 255, 255]
  poster.expect_heading(1, "NO₂", "zero in every cell", [], poster.in_view(1).stacks)
}

// The map is one row of pixels, so its marks stick out above it.
test "no mark on the map's top edge covers any of the name above it" (drawn: DrawnName, x: u8) {
  set_time_limit(120s)
  name = each("gypsy (SO₂) gypsy", drawn.text())
  scenario = Scenario {
    wind: Wind { speed: 3, from: 270, stability: :b },
    stacks: [Stack { x: F64(x) * 2, y: 2.4, height: 14, rates: [1, 0, 0] }],
    pollutants: [Key { name }, Key { name: "b" }, Key { name: "c" }],
    grid: Grid { upwind: 0, downwind: 3000, crosswind: 0 },
  }

  picture = Poster(scenario).picture
  var alone = Image.blank(picture.width, header_height + 40), covered = 0
  theme.heading.label(name).draw(edit alone, vec2(84, 118))
  for row in header_height..alone.height {
    for column in 0..alone.width {
      ink = alone.get(column, row)
      if ink != [255, 255, 255] and picture.get(column, row) != ink { covered += 1 }
    }
  }

  expect covered == 0
}

// Each map is at most 4 cells long, so it's narrower than its heading.
test "a heading says all that its printed line does, but for where the peak is" (
  nearby: List<NearbyStack>,
  wind: Wind,
  limit: u16,
  columns: u8,
) {
  set_time_limit(120s)
  scenario = Scenario {
    wind,
    stacks: few_stacks(nearby),
    pollutants: [
      Key { name: "a", limit: Level(F64(limit) + 0.5) },
      Key { name: "b" },
      Key { name: "c" },
    ],
    grid: Grid { cell_size: 100, upwind: 0, downwind: Int(columns % 4) * 100, crosswind: 200 },
  }

  poster = Poster(scenario)
  printed = report.peaks(scenario, poster.map)
  for index, line in printed.lines() {
    (name, some(said)) = line.cut_text(": ") else panic("a line starts with a name")
    marked = said.replace("; but ", "|but ").replace("; off ", "|off ")
    parts = marked.split('|').map(part => "{part}")
    (peak, location) = parts[0].cut_text(" in column ")
    verdict = location?.cut(')').1 else ""
    stacks = poster.in_view(index).stacks
    poster.expect_heading(index, name, "{peak}{verdict}", parts[1..], stacks)
  }
}

test "the longest warning is whole, and larger than the other words, over the narrowest map" {
  key = Key { name: "Riverside ".repeat(30), limit: 0.0000012345678901234567 }
  scenario = Scenario {
    wind: Wind { speed: 0.01, from: 45, stability: :f },
    stacks: [Stack { x: -1e8, y: -1e8, height: 0, rates: [1e9, 0, 0] }],
    pollutants: [key, Key { name: "b" }, Key { name: "c" }],
    grid: Grid { upwind: 0, downwind: 0 },
  }

  poster = Poster(scenario)
  [words] = report.findings(key, poster.map, :first).warnings else panic("the stack is off the map")
  expect words.ends_with("y -100000007 m), over the limit of 0.0000012345678901234567")
  label = theme.warning.shrunk_label(words, room: 980)
  expect label.width() > theme.body.label(words).width()

  top = poster.view(0).top - 34
  banner = Area { left: 84, top, right: 1084, bottom: top + 28 }
  expect_only(poster.picture, banner, (edit alone) => {
    alone.fill(banner, pixel(theme.banner))
    label.draw(edit alone, vec2(94, F32(top + 14)))
  })
}

fn Poster.expect_legends(self, legends: [Legend]) {
  left = @legend_left()
  for index, legend in legends {
    view = @view(index)
    area = Area { left: left - 2, top: view.top - 30, right: @picture.width, bottom: view.bottom() }
    expect_only(@picture, area, (edit alone) => legend.draw(edit alone, left, view.top))
  }
}

test "each map has its own pollutant's legend beside it" {
  Poster(works).expect_legends(works.pollutants.map(key => Legend(key, has_places: false)))
}

fn middle_of(view: View, column: Int, row: Int) -> Vec2 {
  view.to_pixels(vec2(F32(column) + 0.5, F32(row) + 0.5))
}

test "each map has its own pollutant's cells, lines and peak, with the axes and the named stacks" {
  poster = Poster(works)
  for index, pollutant in Pollutant.all {
    view = poster.view(index)
    stacks = [
      StackMark { name: "Kiln", at: middle_of(view, 3, 5) },
      StackMark { name: "Dryer", at: middle_of(view, 8, 2) },
    ]

    peak = [some(middle_of(view, 5, 5)), some(middle_of(view, 9, 2)), none][index]
    area = Area { left: 0, top: view.top - 1, right: view.right() + 30, bottom: view.bottom() + 30 }
    expect_only(poster.picture, area, (edit alone) => {
      axes.draw(edit alone, view)
      panel.draw_map(
        edit alone,
        view,
        poster.map,
        pollutant,
        works.pollutants[index],
        (edit under, _) => { marks.draw(edit under, view, stacks, peak, []) },
      )
    })
  }
}

// The stack is in row 5, and the peak's cell is behind it in column 5, with 0.0003194 µg/m³.
test "a peak that's a trace has no number and no cross, but 1% of a low limit has both" {
  (limit, summary, is_marked) = each(
    (Level(196), "under 0.001 µg/m³ in every cell", false),
    (Level(0.032), "under 1% of the limit in every cell", false),
    (Level(0.031), "peak 0.0003194 µg/m³, within the limit of 0.031", true),
    (Level(0.0003), "peak 0.0003194 µg/m³, over the limit of 0.0003", true),
  )
  key = Key { name: "Pb", thresholds: [0.00001, 0.0001], limit }
  var scenario = Scenario {
    ..site,
    stacks: [Stack { x: 0, y: 0, height: 30, rates: [5e-6, 0, 0] }],
  }

  scenario.pollutants[0] = key
  poster = Poster(scenario)
  poster.expect_heading(0, "Pb", summary, [])

  // The bands and the contours are drawn either way.
  view = poster.view(0)
  expect main_color(poster.picture, view, 6, 5) == pixel(bands.color(key.thresholds, 2))
  expect_only(poster.picture, view.area(), (edit alone) => {
    panel.draw_map(edit alone, view, poster.map, :first, key, (edit under, _) => {
      peak = if is_marked { some(middle_of(view, 5, 5)) } else { none }
      marks.draw(edit under, view, [StackMark { name: "", at: middle_of(view, 3, 5) }], peak, [])
    })
  })
}

// The stack is beyond the map, and its highest spot has 0.0005872 µg/m³.
test "a spot that's a trace has no banner, but 1% of a low limit has one" {
  (limit, warnings): (Level, List<Text>) = each(
    (Level(0.15), []),
    (Level(0.06), []),
    (
      Level(0.05),
      ["but the grid misses 0.0005872 µg/m³ (x 9059 m, y 2000 m), within the limit of 0.05"],
    ),
    (
      Level(0.0005),
      ["but the grid misses 0.0005872 µg/m³ (x 9059 m, y 2000 m), over the limit of 0.0005"],
    ),
  )
  var scenario = Scenario { ..works, stacks: [Stack { ..works.stacks[2], rates: [0, 0, 1e-6] }] }
  scenario.pollutants[2].limit = limit
  Poster(scenario).expect_heading(2, "Pb", "zero in every cell", warnings)
}

// Which way from `center` the ink lies, of that which is between these two distances from it.
fn way_to_ink(picture: Image, center: Vec2, nearest: F32, farthest: F32) -> Vec2 {
  var total: Vec2 = vec2(0, 0)
  for y in 0..header_height {
    for x in picture.width - 250..picture.width {
      offset = vec2(F32(x) + 0.5, F32(y) + 0.5) - center
      if nearest <= offset.length() <= farthest {
        total += offset * F32(255 - picture.get(x, y)[0])
      }
    }
  }

  total.normalize_or_zero()
}

test "the compass follows the wind, however the plan is turned" {
  // The wind blows to the right, so in a south wind that's where north is. The picture's y runs
  // down.
  (from, north): (Bearing, Vec2) = each(
    (Bearing(180), vec2(1, 0)),
    (Bearing(270), vec2(0, -1)),
    (Bearing(0), vec2(-1, 0)),
    (Bearing(135), vec2(0.707, 0.707)),
  )

  scenario = Scenario { ..works, wind: Wind { ..works.wind, from } }
  picture = Poster(scenario).picture
  center = vec2(F32(picture.width - 68), 54)
  needle_head = way_to_ink(picture, center, 0, 20)
  letter_n = way_to_ink(picture, center, 25, 44)
  wind_head = way_to_ink(picture, center + vec2(-82, 6), 26, 33)
  expect needle_head.dot(north) > 0.98 and letter_n.dot(north) > 0.98
  expect wind_head.x > 0.98
}

test "turning the wind and the grid together changes nothing below the header" {
  turned = turned_by(works, 137.25)
  picture = Poster(turned).picture
  expect_only(picture, Area { ..picture.area(), top: header_height }, (edit alone) => {
    alone = Poster(works).picture
  })
}

// Whether the line of lettering at this height ends in the three dots of text that's cut short.
fn is_cut_short(picture: Image, y: Int, right: Int) -> Bool {
  inked = List.filled_by(right, x => x).filter(x => picture.get(x, y + 4) != [255, 255, 255])
  end = inked.last() else panic("there's lettering")
  List.filled_by(8, back => end - back).all(x => picture.get(x, y) == [255, 255, 255])
}

test "a long title or name is cut short, but not a warning or the count of stacks off the map" {
  long = "Riverside ".repeat(30)

  // These numbers are 10 mph and 75 ppb, as a script might convert them.
  var scenario = Scenario {
    ..works,
    title: long,
    wind: Wind { ..works.wind, speed: 4.4704000000000004 },
  }

  scenario.grid = Grid { ..works.grid, downwind: 200 }
  (scenario.stacks[0].rates[0], scenario.stacks[2].rates[0]) = (1, 0)
  scenario.pollutants[0] = Key { name: long, limit: 196.49999999999997 }
  poster = Poster(scenario)
  expect report.findings(scenario.pollutants[0], poster.map, :first).summary
    .ends_with("may be higher outside")

  heading_y = poster.view(0).top - 18
  expect is_cut_short(poster.picture, 46, 1010)
  expect is_cut_short(poster.picture, heading_y + 3, map_left + 265)
  expect not is_cut_short(poster.picture, 73, 1010)
  expect not is_cut_short(poster.picture, heading_y + 3, map_left + min_map_room + 5)
}

// A vent's own symbol is wider than the patch that it takes over the limit.
test "a small patch that's over the limit isn't hidden by its stack or the peak's cross" {
  vent = Stack { x: 0, y: 0, height: 1, rates: [0.008, 0, 0] }
  takes_the_peak = Stack { x: 300, y: 100, height: 1, rates: [each(1.0, 0.0), 0, 0] }
  scenario = Scenario {
    wind: Wind { speed: 5, from: 270, stability: :d },
    stacks: [vent, takes_the_peak],
    pollutants: [Key { name: "a", limit: 150 }, Key { name: "b" }, Key { name: "c" }],
    grid: Grid { crosswind: 200 },
  }

  poster = Poster(scenario)
  expect poster.map.cells[40 * 1001 + 102].first > 150

  view = poster.view(0)
  behind_vent = List.filled_by(8, x => poster.picture.get(view.left + 100 + x, view.top + 40))
  expect behind_vent.has(pixel(theme.limit.color))
}

test "in the finished picture, the limit's line shows wherever the cells cross the limit" (
  positions: List<(u8, i8, Bool)>,
  limit: u8,
) {
  set_time_limit(120s)
  stacks = positions.map(((x, y, is_named)) => Stack {
    name: if is_named { "Main boiler house" } else { "" },
    x: F64(x) * 3,
    y: F64(y),
    height: 2,
    rates: [0.1, 0, 0],
  })

  level = Level(F64(limit) + 0.5)
  scenario = Scenario {
    wind: Wind { speed: 3, from: 270, stability: :c },
    stacks,
    pollutants: [Key { name: "a", limit: level }, Key { name: "b" }, Key { name: "c" }],
    grid: Grid { cell_size: 10, upwind: 500, downwind: 2000, crosswind: 150 },
  }

  poster = Poster(scenario)
  view = poster.view(0)
  (columns, rows) = (251, 31)
  for index, here in poster.map.cells {
    (column, row) = (index % columns, index / columns)
    for (right, down) in [(1, 0), (0, 1)] {
      if column + right == columns or row + down == rows { continue }
      there = poster.map.cells[index + down * columns + right]
      if (here.first > level) == (there.first > level) { continue }

      along = F32((level - here.first) / (there.first - here.first))
      at = middle_of(view, column, row).mix(middle_of(view, column + right, row + down), along)
      expect poster.picture.get(Int(at.x), Int(at.y)) == pixel(theme.limit.color)
    }
  }
}

// The first place is off the map, so the others' numbers aren't their order on it.
const town = Scenario {
  ..works,
  places: [
    Place { name: "Care home", x: -4000, y: 2000 },
    Place { name: "School", x: 2500, y: 2300 },
    Place { name: "Farm", x: 2000, y: 1600 },
  ],
}

test "each map marks and names the places that are on it, and nothing else changes" {
  poster = Poster(town)
  for section in poster.layout.sections {
    view = section.view
    area = Area {
      left: 0,
      top: section.heading.top,
      right: view.right() + 30,
      bottom: view.bottom() + 30,
    }

    expect_only(poster.picture, area, (edit alone) => {
      alone = Poster(works).picture
      for (number, name, at) in [
        (2, "School", middle_of(view, 18, 2)),
        (3, "Farm", middle_of(view, 13, 9)),
      ] {
        label = theme.body.label(name)
        beside = at - vec2(label.width() / 2 + 2 + 11, 0)
        label.halo().draw(edit alone, beside, :middle)
        label.draw(edit alone, beside, :middle)
        marks.draw_box(edit alone, at, number)
      }
    })
  }
}

test "each legend explains the places' boxes" {
  Poster(town).expect_legends(town.pollutants.map(key => Legend(key, has_places: true)))
}

test "the limit's line stays whole, and doesn't cross the number of a place that it runs through" {
  bare = Scenario { ..works, grid: Grid { ..works.grid, cell_size: 10 } }
  place = Place { name: "School", x: 2500, y: 2150 }
  var scenario = Scenario { ..bare, places: [place] }
  scenario.pollutants[0].limit =
    Level(air_map.air_at(place, bare.stacks, bare.wind, bare.grid).first)
  without = Scenario { ..scenario, places: [] }

  poster = Poster(scenario)
  view = poster.view(0)
  plain = Poster(without).picture
  blue = pixel(theme.limit.color)
  expect count_pixels(poster.picture, view, blue) == count_pixels(plain, view, blue)

  at = poster.in_view(0).places[0].at
  expect poster.picture.get(Int(at.x), Int(at.y)) == blue

  box = Area {
    left: Int(at.x) - 9,
    top: Int(at.y) - 27,
    right: Int(at.x) + 9,
    bottom: Int(at.y) - 13,
  }

  expect_only(poster.picture, box, (edit alone) => marks.draw_box(edit alone, at - vec2(0, 20), 1))
}

test "the table is under the maps, and knows which places they show" {
  picture = Poster(town).picture
  top = Poster(works).picture.height
  expect_only(picture, Area { ..picture.area(), top }, (edit alone) => {
    PlaceTable(town, [2, 3]).draw(edit alone, 84, top)
  })
}

// Each threshold is as close to an amount as can be, so that it takes the most digits to show.
// The amounts are tiny, so they need a low limit to be shown as numbers.
test "the picture grows to hold 50 long names and the longest numbers, under the narrowest map" {
  set_time_limit(120s)
  place = Place { name: "Riverside ".repeat(30), x: 500, y: 0 }
  var scenario = Scenario {
    wind: Wind { speed: 3, from: 270.01, stability: :d },
    stacks: [Stack { x: 0, y: 0, height: 30, rates: [1e-20, 1e-20, 1e-20] }],
    grid: Grid { upwind: 0, downwind: 0 },
    places: List.filled(50, place),
  }

  amount = air_map.air_at(place, scenario.stacks, scenario.wind, scenario.grid).first
  for edit key in scenario.pollutants {
    key.thresholds = [Level(amount.nextafter(0)), Level(amount), Level(amount.nextafter(1))]
    key.limit = Level(1e-20)
  }

  poster = Poster(scenario)
  places = PlaceTable(scenario, [])
  top = poster.layout.footer?.top else panic("there are places")
  expect places.width() > 1500
  expect poster.picture.width == 84 + places.width() + 32
  expect poster.picture.height == top + places.height() + 32
  expect_only(poster.picture, Area { ..poster.picture.area(), top }, (edit alone) => {
    places.draw(edit alone, 84, top)
  })
}

test "any places can be drawn, wherever they are and whatever they're called" (
  anywhere: List<Place>,
  listed: List<NearbyPlace>,
  wind: Wind,
  pollutants: [Key; 3],
  reaches: [u8; 2],
) {
  set_time_limit(120s)
  scenario = Scenario {
    ..site,
    wind,
    pollutants,
    grid: Grid {
      cell_size: 100,
      downwind: Int(reaches[0] % 30) * 100,
      crosswind: Int(reaches[1] % 8) * 100,
    },
    places: Places(anywhere.first_items(3) + few_places(listed, at_most: 5)),
  }

  poster = Poster(scenario)
  expect (poster.layout.footer is none) == scenario.places.is_empty()
  if poster.layout.footer is some(Footer { places, top }) {
    expect top > poster.layout.sections[2].room().bottom
    expect 84 + places.width() < poster.picture.width
      and top + places.height() < poster.picture.height
  }
}
