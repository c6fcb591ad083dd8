// The whole picture: the three pollutants' maps, one above another.
import ./air_map { AirMap }
import ./image { Image }
import ./mix { Pollutant }
import ./panel
import ./scenario { Scenario }
import ./view { View }

const margin = 32

data Layout { views: List<View>, width: Int, height: Int }

fn lay_out(scenario: Scenario) -> Layout {
  var layout = Layout { views: [], width: 0, height: margin }
  for _ in Pollutant.all {
    view = View(scenario.grid, margin, layout.height)
    layout.views.push(view)
    layout.width = view.right() + margin
    layout.height = view.bottom() + margin
  }

  layout
}

pub fn draw(scenario: Scenario, map: AirMap) -> Image {
  layout = lay_out(scenario)
  var picture = Image.blank(layout.width, layout.height)
  for pollutant in Pollutant.all {
    view = layout.views[Int(pollutant)]
    panel.draw_map(edit picture, view, map, pollutant, scenario.key(pollutant))
  }

  picture
}
