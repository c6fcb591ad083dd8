// The key to one pollutant's colors and lines.
import shading { vec2 }
import ./bands { Thresholds }
import ./image { Area, Image, pixel }
import ./lettering { Label }
import ./marks
import ./pen { outline, polyline }
import ./scenario { Key }
import ./theme

const row_height = 22
const swatch_width = 28
const label_indent = swatch_width + 10

type Symbol = band(Int) | limit | peak | stack | place

data Row { symbol: Symbol, label: Label }

pub type Legend { thresholds: Thresholds, rows: List<Row> }

// A threshold is shown exactly as it was given, so that the legend never misstates a band.
fn band_name(thresholds: Thresholds, band: Int) -> Text {
  if band == 0 { return "under {thresholds[0]}" }
  if band == thresholds.size { return "{thresholds[band - 1]} or more" }
  "{thresholds[band - 1]} to {thresholds[band]}"
}

// The highest band is at the top.
pub fn Legend.new(key: Key, has_places: Bool) -> Legend {
  var rows = List<Row>()
  for band in reverse 0..key.thresholds.size + 1 {
    rows.push(Row { symbol: :band(band), label: theme.body.label(band_name(key.thresholds, band)) })
  }

  if key.limit is some(limit) {
    rows.push(Row { symbol: :limit, label: theme.body.label("limit of {limit}") })
  }

  rows.push(Row { symbol: :peak, label: theme.body.label("peak") })
  rows.push(Row { symbol: :stack, label: theme.body.label("stack") })
  if has_places {
    rows.push(Row { symbol: :place, label: theme.body.label("place (see table)") })
  }

  Legend { thresholds: key.thresholds, rows }
}

pub fn Legend.width(self) -> Int {
  widest = @rows.map(row => row.label.pixel_width()).max() else panic("there are always bands")
  label_indent + widest
}

pub fn Legend.height(self) -> Int { @rows.size * row_height }

pub fn Legend.draw(self, edit picture: Image, left: Int, top: Int) {
  // The units go on the line above, beside the map's heading.
  theme.body.label("µg/m³").draw(edit picture, vec2(F32(left), F32(top - 16)))
  for index, row in @rows {
    row_top = top + index * row_height
    middle = F32(row_top + row_height / 2)
    match row.symbol {
      :band(band) => {
        swatch = Area {
          left,
          top: row_top,
          right: left + swatch_width,
          bottom: row_top + row_height,
        }

        picture.fill(swatch, pixel(bands.color(@thresholds, band)))
        theme.threshold.draw(edit picture, outline(swatch))
      }
      :limit => {
        sample = polyline([vec2(F32(left), middle), vec2(F32(left + swatch_width), middle)])
        theme.limit.draw(edit picture, sample)
      }
      :peak => marks.draw_peak(edit picture, vec2(F32(left + swatch_width / 2), middle))
      :stack => marks.draw_stack(edit picture, vec2(F32(left + swatch_width / 2), middle))
      :place => marks.draw_box(edit picture, vec2(F32(left + swatch_width / 2), middle), 1)
    }

    row.label.draw(edit picture, vec2(F32(left + label_indent), middle))
  }
}
