// One pollutant's map, with the wind blowing from left to right.
import ./air_map { AirMap }
import ./bands
import ./grid { Grid }
import ./image { Image, pixel }
import ./mix { Pollutant }
import ./scenario { Key }
import ./view { View }

pub fn draw_map(edit picture: Image, view: View, map: AirMap, pollutant: Pollutant, key: Key) {
  palette =
    List.filled_by(key.thresholds.size + 1, band => pixel(bands.color(key.thresholds, band)))
  for index, amounts in map.cells {
    cell = map.grid.cell(index)
    picture.fill(
      view.left + cell.column * view.zoom,
      view.top + cell.row * view.zoom,
      view.zoom,
      view.zoom,
      palette[bands.band(key.thresholds, amounts.amount(pollutant))],
    )
  }
}
