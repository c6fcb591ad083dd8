// One pollutant's map, with the wind blowing from left to right.
import shading { srgb }
import ./air_map { AirMap }
import ./bands
import ./contours { Field }
import ./image { Image, pixel }
import ./mix { Pollutant }
import ./pen { Pen, Segment }
import ./scenario { Key }
import ./view { View }

const threshold_pen = Pen { color: srgb(0x3d2018), width: 1 }

fn draw_bands(edit picture: Image, view: View, field: Field, key: Key) {
  palette =
    List.filled_by(key.thresholds.size + 1, band => pixel(bands.color(key.thresholds, band)))
  for index, amount in field.values {
    cell = view.grid.cell(index)
    picture.fill(
      view.left + cell.column * view.zoom,
      view.top + cell.row * view.zoom,
      view.zoom,
      view.zoom,
      palette[bands.band(key.thresholds, amount)],
    )
  }
}

fn contour(view: View, field: Field, level: F64) -> List<Segment> {
  field.contour(level).map(line => Segment { from: view.place(line.from), to: view.place(line.to) })
}

pub fn draw_map(edit picture: Image, view: View, map: AirMap, pollutant: Pollutant, key: Key) {
  field = Field {
    columns: map.grid.columns(),
    rows: map.grid.rows(),
    values: map.cells.map(cell => cell.amount(pollutant)),
  }

  draw_bands(edit picture, view, field, key)
  for threshold in key.thresholds {
    threshold_pen.draw_within(edit picture, contour(view, field, threshold), view.area())
  }
}
