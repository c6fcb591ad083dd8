// The lines that say where each pollutant peaks.
import printf
import ./air_map { AirMap }
import ./mix { Pollutant }
import ./numbers
import ./scenario { Scenario }

fn describe_peak(scenario: Scenario, map: AirMap, pollutant: Pollutant) -> Text {
  peak = map.peak(pollutant) else return "zero in every cell"
  cell = map.grid.cell(peak)
  on_plan = map.grid.frame(scenario.wind.from).to_plan(map.grid.center(cell))

  var line = "peak {numbers.concentration(map.cells[peak].amount(pollutant))} µg/m³"
  line += " in column {cell.column}, row {cell.row}"
  line += " (x {numbers.meters(on_plan.x)}, y {numbers.meters(on_plan.y)})"
  if map.grid.is_on_edge(cell) {
    line += "; that's on the grid's edge, so it may be higher outside"
  }

  line
}

pub fn peaks(scenario: Scenario, map: AirMap) -> Text {
  var lines = ""
  for pollutant in Pollutant.all {
    name = printf.replace_control_chars(scenario.key(pollutant).name)
    lines += "{name}: {describe_peak(scenario, map, pollutant)}\n"
  }

  lines
}
