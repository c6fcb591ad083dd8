// The whole picture: the three pollutants' maps, one above another, each with its legend, and the
// table of places.
import shading { Vec2, vec2 }
import ./air_map { AirMap }
import ./axes
import ./compass
import ./heading { Heading }
import ./image { Area, Image }
import ./legend { Legend }
import ./marks { PlaceMark, StackMark }
import ./mix { Pollutant }
import ./numbers
import ./panel
import ./place_table { PlaceTable }
import ./report
import ./scenario { Key, Scenario, Wind }
import ./theme
import ./view { View }

const margin = 32
const header_height = 100
const map_left = 84
const axis_height = 12

// A narrow map still gets this much room, for the words above it.
const min_map_room = 1000

// How far a map moves down to keep a symbol off its heading's name.
const symbol_gap = 4

// What's marked on one map, and where in the picture.
data InView { stacks: List<StackMark>, peak: Vec2?, places: List<PlaceMark> }

fn stacks_in_view(scenario: Scenario, view: View) -> List<StackMark> {
  frame = scenario.grid.frame(scenario.wind.from)
  scenario.stacks
    .map(stack => StackMark { name: stack.name, at: view.locate(stack.position(frame)) })
    .filter(mark => view.shows(mark.at))
}

fn places_in_view(scenario: Scenario, view: View) -> List<PlaceMark> {
  frame = scenario.grid.frame(scenario.wind.from)
  var shown = List<PlaceMark>()
  for index, place in scenario.places {
    at = view.locate(place.position(frame))
    if view.shows(at) {
      shown.push(PlaceMark { number: index + 1, name: place.name, at })
    }
  }

  shown
}

// `peak` is the index of the cell that gets a cross.
fn InView.new(scenario: Scenario, peak: Int?, view: View) -> InView {
  InView {
    stacks: stacks_in_view(scenario, view),
    peak: peak.map(index => view.locate(view.grid.center(view.grid.cell(index)))),
    places: places_in_view(scenario, view),
  }
}

// A symbol on the map's top edge sticks out above it.
fn InView.touches(self, heading: Heading) -> Bool {
  @stacks.any(stack => heading.is_name_near(stack.at, marks.symbol_reach))
    or (@peak is some(at) and heading.is_name_near(at, marks.symbol_reach))
}

// Puts a map just under its heading, or a little lower if a symbol would touch the name there.
fn map_under(heading: Heading, scenario: Scenario, peak: Int?) -> (View, InView) {
  view = View(scenario.grid, map_left, heading.bottom())
  in_view = InView(scenario, peak, view)
  if not in_view.touches(heading) { return (view, in_view) }

  lower = View { ..view, top: view.top + symbol_gap }
  (lower, InView(scenario, peak, lower))
}

// One pollutant's map, with its heading above it and its legend beside it.
data Section { pollutant: Pollutant, heading: Heading, view: View, in_view: InView, legend: Legend }

fn Section.new(scenario: Scenario, map: AirMap, pollutant: Pollutant, top: Int) -> Section {
  key = scenario.key(pollutant)
  findings = report.findings(key, map, pollutant)
  heading = Heading(key.name, findings, map_left, top, F32(min_map_room))
  (view, in_view) = map_under(heading, scenario, report.notable_peak(key, map, pollutant))
  legend = Legend(key, has_places: not scenario.places.is_empty())
  Section { pollutant, heading, view, in_view, legend }
}

// The map, with any paper that's left blank beside and below it.
fn Section.room(self) -> Area {
  Area {
    ..@view.area(),
    right: @view.left + max(@view.width(), min_map_room),
    bottom: @view.top + max(@view.height() + axis_height, @legend.height()),
  }
}

fn Section.legend_left(self) -> Int { @room().right + margin }

// A name that's wider than the map has a line to itself, so it can run on above the legend.
fn Section.right(self) -> Int { max(@legend_left() + @legend.width(), @heading.name_right()) }

fn Section.draw(self, edit picture: Image, map: AirMap, key: Key) {
  InView { stacks, peak, places } = @in_view
  @heading.draw(edit picture, @room().right)
  axes.draw(edit picture, @view)
  panel.draw_map(edit picture, @view, map, @pollutant, key, (edit under, limit_line) => {
    boxes = marks.arrange_boxes(@view, @room(), stacks, peak, places, limit_line)
    marks.draw(edit under, @view, stacks, peak, boxes)
  })

  @legend.draw(edit picture, @legend_left(), @view.top)
}

// The table of places, under the last map.
data Footer { places: PlaceTable, top: Int }

fn Footer.right(self) -> Int { map_left + @places.width() }
fn Footer.bottom(self) -> Int { @top + @places.height() }

data Layout { sections: List<Section>, footer: Footer? }

fn lay_out(scenario: Scenario, map: AirMap) -> Layout {
  var sections = List<Section>(), top = header_height
  for pollutant in Pollutant.all {
    section = Section(scenario, map, pollutant, top)
    top = section.room().bottom + margin
    sections.push(section)
  }

  if scenario.places.is_empty() { return Layout { sections, footer: none } }

  on_map = sections[0].in_view.places.map(mark => mark.number)
  Layout { sections, footer: Footer { places: PlaceTable(scenario, on_map), top } }
}

// A picture that's just large enough for every part, and a margin.
fn Layout.blank_picture(self) -> Image {
  var right = 0, bottom = 0
  for section in @sections {
    (right, bottom) = (max(right, section.right()), section.room().bottom)
  }

  if @footer is some(footer) {
    (right, bottom) = (max(right, footer.right()), footer.bottom())
  }

  Image.blank(right + margin, bottom + margin)
}

fn weather(wind: Wind) -> Text {
  from = numbers.bearing(wind.from)
  "Wind from {from} at {wind.speed} m/s, stability class {wind.stability.name.upper_ascii()}"
}

fn subtitle(scenario: Scenario, in_view: InView) -> Text {
  var line = "{weather(scenario.wind)}. Ground-level concentrations, in cells of {scenario.grid.cell_size} m."
  unseen = scenario.stacks.size - in_view.stacks.size
  if unseen > 0 {
    line += " Includes {unseen.with_noun("stack", "stacks")} off the map."
  }

  line
}

fn draw_header(edit picture: Image, scenario: Scenario, in_view: InView) {
  room = F32(min_map_room - 80)
  theme.title.label(scenario.title, room).draw(edit picture, vec2(F32(map_left), 40))
  theme.body.shrunk_label(subtitle(scenario, in_view), room)
    .draw(edit picture, vec2(F32(map_left), 72.5))
  compass.draw(edit picture, vec2(F32(picture.width - margin - 36), 54), scenario.wind.from)
}

pub fn draw(scenario: Scenario, map: AirMap) -> Image {
  layout = lay_out(scenario, map)
  var picture = layout.blank_picture()
  draw_header(edit picture, scenario, layout.sections[0].in_view)
  for section in layout.sections {
    section.draw(edit picture, map, scenario.key(section.pollutant))
  }

  if layout.footer is some(footer) { footer.places.draw(edit picture, map_left, footer.top) }

  picture
}
