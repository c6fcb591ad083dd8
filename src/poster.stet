// The whole picture: the three pollutants' maps, one above another, each with its legend, and the
// table of places.
import shading { Vec2, vec2 }
import ./air_map { AirMap }
import ./axes
import ./compass
import ./heading { Heading }
import ./image { Area, Image }
import ./legend { Legend }
import ./marks { PlaceMark, StackMark }
import ./mix { Pollutant }
import ./numbers
import ./panel
import ./place_table { PlaceTable }
import ./report
import ./scenario { Key, Scenario, Wind }
import ./theme
import ./view { View }

const margin = 32
const header_height = 100
const symbol_gap = 4
const map_left = 84
const axis_height = 12

// A narrow map still gets this much room, for the words above it.
const min_map_room = 1000

data Section { pollutant: Pollutant, heading: Heading, view: View, legend: Legend }

// The map, with any paper that's left blank beside and below it.
fn Section.room(self) -> Area {
  Area {
    ..@view.area(),
    right: @view.left + max(@view.width(), min_map_room),
    bottom: @view.top + max(@view.height() + axis_height, @legend.height()),
  }
}

data Layout {
  sections: List<Section>,
  legend_left: Int,
  width: Int,
  height: Int,
  places: PlaceTable? = none,
  places_top: Int = 0,
}

fn lay_out(scenario: Scenario, map: AirMap) -> Layout {
  var layout = Layout { sections: [], legend_left: 0, width: 0, height: header_height }
  for pollutant in Pollutant.all {
    key = scenario.key(pollutant)
    findings = report.findings(key, map, pollutant)
    heading = Heading(key.name, findings, map_left, layout.height, F32(min_map_room))
    var view = View(scenario.grid, map_left, heading.bottom())

    // A symbol on the map's top edge sticks out above it, and mustn't touch the name.
    var symbols = stacks_in_view(scenario, view).map(stack => stack.at)
    if peak_in_view(key, map, pollutant, view) is some(peak) { symbols.push(peak) }
    if symbols.any(at => heading.is_name_near(at, marks.symbol_reach)) { view.top += symbol_gap }

    legend = Legend(key, has_places: not scenario.places.is_empty())
    section = Section { pollutant, heading, view, legend }
    layout.legend_left = section.room().right + margin
    layout.width = max(layout.width, layout.legend_left + section.legend.width() + margin)

    // A name that's wider than the map has a line to itself, so it can run on above the legend.
    layout.width = max(layout.width, heading.name_right() + margin)
    layout.height = section.room().bottom + margin
    layout.sections.push(section)
  }

  if not scenario.places.is_empty() {
    on_map = places_in_view(scenario, layout.sections[0].view).map(mark => mark.number)
    places = PlaceTable(scenario, on_map)
    layout.places_top = layout.height
    layout.width = max(layout.width, map_left + places.width() + margin)
    layout.height += places.height() + margin
    layout.places = places
  }

  layout
}

fn weather(wind: Wind) -> Text {
  from = numbers.bearing(wind.from)
  "Wind from {from} at {wind.speed} m/s, stability class {wind.stability.name.upper_ascii()}"
}

fn stacks_in_view(scenario: Scenario, view: View) -> List<StackMark> {
  frame = scenario.grid.frame(scenario.wind.from)
  scenario.stacks
    .map(stack => StackMark { name: stack.name, at: view.locate(stack.position(frame)) })
    .filter(mark => view.shows(mark.at))
}

fn places_in_view(scenario: Scenario, view: View) -> List<PlaceMark> {
  frame = scenario.grid.frame(scenario.wind.from)
  var shown = List<PlaceMark>()
  for index, place in scenario.places {
    at = view.locate(place.position(frame))
    if view.shows(at) {
      shown.push(PlaceMark { number: index + 1, name: place.name, at })
    }
  }

  shown
}

fn peak_in_view(key: Key, map: AirMap, pollutant: Pollutant, view: View) -> Vec2? {
  view.locate(map.grid.center(map.grid.cell(try report.notable_peak(key, map, pollutant))))
}

fn subtitle(scenario: Scenario, view: View) -> Text {
  var line = "{weather(scenario.wind)}. Ground-level concentrations, in cells of {scenario.grid.cell_size} m."
  unseen = scenario.stacks.size - stacks_in_view(scenario, view).size
  if unseen > 0 {
    line += " Includes {unseen.with_noun("stack", "stacks")} off the map."
  }

  line
}

fn draw_header(edit picture: Image, scenario: Scenario, view: View) {
  room = F32(min_map_room - 80)
  theme.title.label(scenario.title, room).draw(edit picture, vec2(F32(map_left), 40))
  theme.body.shrunk_label(subtitle(scenario, view), room)
    .draw(edit picture, vec2(F32(map_left), 72.5))
  compass.draw(edit picture, vec2(F32(picture.width - margin - 36), 54), scenario.wind.from)
}

pub fn draw(scenario: Scenario, map: AirMap) -> Image {
  layout = lay_out(scenario, map)
  var picture = Image.blank(layout.width, layout.height)
  draw_header(edit picture, scenario, layout.sections[0].view)
  for section in layout.sections {
    view = section.view
    key = scenario.key(section.pollutant)
    section.heading.draw(edit picture, section.room().right)
    axes.draw(edit picture, view)
    peak = peak_in_view(key, map, section.pollutant, view)
    (stacks, places) = (stacks_in_view(scenario, view), places_in_view(scenario, view))
    panel.draw_map(edit picture, view, map, section.pollutant, key, (edit under, limit_line) => {
      boxes = marks.arrange_boxes(view, section.room(), stacks, peak, places, limit_line)
      marks.draw(edit under, view, stacks, peak, boxes)
    })

    section.legend.draw(edit picture, layout.legend_left, view.top)
  }

  if layout.places is some(places) { places.draw(edit picture, map_left, layout.places_top) }

  picture
}
