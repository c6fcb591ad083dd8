// The whole picture: the three pollutants' maps, one above another, each with its legend.
import shading { vec2 }
import ./air_map { AirMap }
import ./image { Image }
import ./legend { Legend }
import ./mix { Pollutant }
import ./panel
import ./scenario { Scenario }
import ./theme
import ./view { View }

const margin = 32
const heading_height = 36

// A narrow map still gets this much room, for the words above it.
const min_map_room = 720

data Section { pollutant: Pollutant, view: View, legend: Legend }

data Layout { sections: List<Section>, legend_left: Int, width: Int, height: Int }

fn lay_out(scenario: Scenario) -> Layout {
  var layout = Layout { sections: [], legend_left: 0, width: 0, height: margin }
  for pollutant in Pollutant.all {
    view = View(scenario.grid, margin, layout.height + heading_height)
    legend = Legend(scenario.key(pollutant))
    layout.legend_left = view.left + max(view.width(), min_map_room) + margin
    layout.width = max(layout.width, layout.legend_left + legend.width() + margin)
    layout.height = view.top + max(view.height(), legend.height()) + margin
    layout.sections.push(Section { pollutant, view, legend })
  }

  layout
}

pub fn draw(scenario: Scenario, map: AirMap) -> Image {
  layout = lay_out(scenario)
  var picture = Image.blank(layout.width, layout.height)
  for section in layout.sections {
    view = section.view
    key = scenario.key(section.pollutant)
    heading = theme.heading.label(key.name, room: F32(min_map_room / 2))
    heading.draw(edit picture, vec2(F32(view.left), F32(view.top - 18)))
    panel.draw_map(edit picture, view, map, section.pollutant, key)
    section.legend.draw(edit picture, layout.legend_left, view.top)
  }

  picture
}
