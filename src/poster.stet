// The whole picture: the three pollutants' maps, one above another, each with its legend, and the
// table of places.
import shading { Vec2, vec2 }
import ./air_map { AirMap }
import ./axes
import ./compass
import ./image { Area, Image, pixel }
import ./legend { Legend }
import ./lettering { Label }
import ./marks { PlaceMark, StackMark }
import ./mix { Pollutant }
import ./numbers
import ./panel
import ./place_table { PlaceTable }
import ./report { Findings }
import ./scenario { Key, Scenario, Wind }
import ./theme
import ./view { View }

const margin = 32
const header_height = 100
const heading_height = 36
const summary_line_height = 24
const symbol_gap = 4
const banner_height = 28
const warning_height = banner_height + 6
const map_left = 84
const axis_height = 12

// A narrow map still gets this much room, for the words above it.
const min_map_room = 1000

// A name that's no wider than this always leaves room for the summary beside it.
const name_room: F32 = 260

// The summary is `indent` to the right of the name's start and `drop` below it. Each warning has
// another line.
data Heading { name: Label, summary: Label, indent: F32, drop: Int, warnings: List<Text> }

fn Heading.new(key: Key, map: AirMap, pollutant: Pollutant) -> Heading {
  name = theme.heading.name_label(key.name, name_room)
  Findings { summary: words, warnings } = report.findings(key, map, pollutant)
  beside = name.width() + 16
  fits_beside =
    name.width() <= name_room or beside + theme.body.label(words).width() <= F32(min_map_room)
  (indent, drop): (F32, Int) = if fits_beside { (beside, 0) } else { (0, summary_line_height) }
  summary = theme.body.shrunk_label(words, room: F32(min_map_room) - indent)
  Heading { name, summary, indent, drop, warnings }
}

// How far down a warning starts.
fn Heading.warning_top(self, index: Int) -> Int { heading_height + @drop + index * warning_height }
fn Heading.height(self) -> Int { @warning_top(@warnings.size) }

fn name_start(top: Int) -> Vec2 { vec2(F32(map_left), F32(top + heading_height / 2)) }

// The heading starts at `top`.
data Section { pollutant: Pollutant, top: Int, heading: Heading, view: View, legend: Legend }

// The map, with any paper that's left blank beside and below it.
fn Section.room(self) -> Area {
  Area {
    ..@view.area(),
    right: @view.left + max(@view.width(), min_map_room),
    bottom: @view.top + max(@view.height() + axis_height, @legend.height()),
  }
}

data Layout {
  sections: List<Section>,
  legend_left: Int,
  width: Int,
  height: Int,
  places: PlaceTable? = none,
  places_top: Int = 0,
}

fn lay_out(scenario: Scenario, map: AirMap) -> Layout {
  var layout = Layout { sections: [], legend_left: 0, width: 0, height: header_height }
  for pollutant in Pollutant.all {
    key = scenario.key(pollutant)
    top = layout.height
    heading = Heading(key, map, pollutant)
    var view = View(scenario.grid, map_left, top + heading.height())

    // A symbol on the map's top edge sticks out above it, and mustn't touch the name.
    var symbols = stacks_in_view(scenario, view).map(stack => stack.at)
    if peak_in_view(key, map, pollutant, view) is some(peak) { symbols.push(peak) }
    if symbols.any(at => heading.name.is_near(name_start(top), at, marks.symbol_reach)) {
      view.top += symbol_gap
    }

    legend = Legend(key, has_places: not scenario.places.is_empty())
    section = Section { pollutant, top, heading, view, legend }
    layout.legend_left = section.room().right + margin
    layout.width = max(layout.width, layout.legend_left + section.legend.width() + margin)

    // A name that's wider than the map has a line to itself, so it can run on above the legend.
    layout.width = max(layout.width, map_left + heading.name.pixel_width() + margin)
    layout.height = section.room().bottom + margin
    layout.sections.push(section)
  }

  if not scenario.places.is_empty() {
    on_map = places_in_view(scenario, layout.sections[0].view).map(mark => mark.number)
    places = PlaceTable(scenario, on_map)
    layout.places_top = layout.height
    layout.width = max(layout.width, map_left + places.width() + margin)
    layout.height += places.height() + margin
    layout.places = places
  }

  layout
}

fn weather(wind: Wind) -> Text {
  from = numbers.bearing(wind.from)
  "Wind from {from} at {wind.speed} m/s, stability class {wind.stability.name.upper_ascii()}"
}

fn stacks_in_view(scenario: Scenario, view: View) -> List<StackMark> {
  frame = scenario.grid.frame(scenario.wind.from)
  scenario.stacks
    .map(stack => StackMark { name: stack.name, at: view.locate(stack.position(frame)) })
    .filter(mark => view.shows(mark.at))
}

fn places_in_view(scenario: Scenario, view: View) -> List<PlaceMark> {
  frame = scenario.grid.frame(scenario.wind.from)
  var shown = List<PlaceMark>()
  for index, place in scenario.places {
    at = view.locate(place.position(frame))
    if view.shows(at) {
      shown.push(PlaceMark { number: index + 1, name: place.name, at })
    }
  }

  shown
}

fn peak_in_view(key: Key, map: AirMap, pollutant: Pollutant, view: View) -> Vec2? {
  view.locate(map.grid.center(map.grid.cell(try report.notable_peak(key, map, pollutant))))
}

fn subtitle(scenario: Scenario, view: View) -> Text {
  var line = "{weather(scenario.wind)}. Ground-level concentrations, in cells of {scenario.grid.cell_size} m."
  unseen = scenario.stacks.size - stacks_in_view(scenario, view).size
  if unseen > 0 {
    line += " Includes {unseen.with_noun("stack", "stacks")} off the map."
  }

  line
}

fn draw_header(edit picture: Image, scenario: Scenario, view: View) {
  room = F32(min_map_room - 80)
  theme.title.label(scenario.title, room).draw(edit picture, vec2(F32(map_left), 40))
  theme.body.shrunk_label(subtitle(scenario, view), room)
    .draw(edit picture, vec2(F32(map_left), 72.5))
  compass.draw(edit picture, vec2(F32(picture.width - margin - 36), 54), scenario.wind.from)
}

// The banner runs along the top of the map, and past its end if it's narrow.
fn draw_warning(edit picture: Image, view: View, top: Int, warning: Str) {
  width = max(view.width(), min_map_room)
  banner = Area { left: view.left, top, right: view.left + width, bottom: top + banner_height }
  picture.fill(banner, pixel(theme.banner))

  padding = 10
  theme.warning.shrunk_label(warning, room: F32(width - 2 * padding))
    .draw(edit picture, vec2(F32(banner.left + padding), F32(top + banner_height / 2)))
}

fn draw_heading(edit picture: Image, section: Section) {
  heading = section.heading
  start = name_start(section.top)
  heading.name.draw(edit picture, start)
  heading.summary.draw(edit picture, start + vec2(heading.indent, F32(heading.drop) + 2.5))
  for index, warning in heading.warnings {
    draw_warning(edit picture, section.view, section.top + heading.warning_top(index), warning)
  }
}

pub fn draw(scenario: Scenario, map: AirMap) -> Image {
  layout = lay_out(scenario, map)
  var picture = Image.blank(layout.width, layout.height)
  draw_header(edit picture, scenario, layout.sections[0].view)
  for section in layout.sections {
    view = section.view
    key = scenario.key(section.pollutant)
    draw_heading(edit picture, section)
    axes.draw(edit picture, view)
    peak = peak_in_view(key, map, section.pollutant, view)
    (stacks, places) = (stacks_in_view(scenario, view), places_in_view(scenario, view))
    panel.draw_map(edit picture, view, map, section.pollutant, key, (edit under, limit_line) => {
      boxes = marks.arrange_boxes(view, section.room(), stacks, peak, places, limit_line)
      marks.draw(edit under, view, stacks, peak, boxes)
    })

    section.legend.draw(edit picture, layout.legend_left, view.top)
  }

  if layout.places is some(places) { places.draw(edit picture, map_left, layout.places_top) }

  picture
}
