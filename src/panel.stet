// One pollutant's map, with the wind blowing from left to right.
import ./air_map { AirMap }
import ./bands
import ./contours { Field }
import ./image { Image, pixel }
import ./mix { Pollutant }
import ./pen { Segment, outline }
import ./scenario { Key }
import ./theme
import ./view { View }

fn draw_bands(edit picture: Image, view: View, field: Field, key: Key) {
  palette =
    List.filled_by(key.thresholds.size + 1, band => pixel(bands.color(key.thresholds, band)))
  for index, amount in field.values {
    band = bands.band(key.thresholds, amount)
    picture.fill(view.cell_area(view.grid.cell(index)), palette[band])
  }
}

fn contour(view: View, field: Field, level: F64) -> List<Segment> {
  field.contour(level)
    .map(line => Segment { from: view.to_pixels(line.from), to: view.to_pixels(line.to) })
}

// The marks go under the limit's line, since one could hide the whole of a patch that's over the
// limit. They're told where it runs, so that they can keep clear of it.
pub fn draw_map(
  edit picture: Image,
  view: View,
  map: AirMap,
  pollutant: Pollutant,
  key: Key,
  draw_marks: fn(edit Image, [Segment]),
) {
  field = Field {
    columns: map.grid.columns(),
    rows: map.grid.rows(),
    values: map.cells.map(cell => cell.amount(pollutant)),
  }

  draw_bands(edit picture, view, field, key)
  for threshold in key.thresholds {
    theme.threshold.draw_within(edit picture, contour(view, field, threshold), view.area())
  }

  theme.rule.draw(edit picture, outline(view.area()))

  limit_line = key.limit.map(limit => contour(view, field, limit)) else []
  theme.limit.halo().draw_within(edit picture, limit_line, view.area())
  draw_marks(edit picture, limit_line)
  theme.limit.draw_within(edit picture, limit_line, view.area())
}
