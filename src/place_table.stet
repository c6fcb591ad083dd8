// The table under the maps, with a row for each place.
import shading { vec2 }
import ./amounts
import ./exposure { Exposure }
import ./image { Area, Image, pixel }
import ./lettering { Label }
import ./marks
import ./mix { Pollutant }
import ./numbers
import ./pen { polyline }
import ./scenario { Key, Scenario }
import ./theme

const row_height = 24
const padding = 8
const number_width = 36

// These are for names that are too long to be shown whole.
const place_name_room: F32 = 240
const pollutant_name_room: F32 = 260

// The title, the note and the two rows of headings come before the first place.
const headings_top = 60
const rows_top = headings_top + 2 * row_height + 4

const note = "Amounts are in µg/m³, and (over) marks one that's over its limit."
  + " “At worst” is the most in 360 wind directions, at the same speed and stability class."

data Entry { label: Label, is_over: Bool = false }

// `entries` has one for each place.
data Column { heading: Label, entries: List<Entry> }

// Columns that share a heading.
data Group { name: Label, limit: Label, columns: List<Column> }

pub type PlaceTable { place_count: Int, groups: List<Group> }

fn plain(text: Str) -> Entry { Entry { label: theme.body.label(text) } }

fn amount_entry(key: Key, amount: F64) -> Entry {
  shown = amounts.without_unit(key, amount)
  if key.is_over_limit(amount) {
    return Entry { label: theme.over_limit.label("{shown} (over)"), is_over: true }
  }

  plain(shown)
}

fn wind_entry(key: Key, worst: Exposure) -> Entry {
  if not amounts.is_shown_as_number(key, worst.amount) { return plain("") }
  plain(numbers.bearing(worst.wind_from))
}

fn Column.new(heading: Str, take entries: List<Entry>) -> Column {
  Column { heading: theme.body.label(heading), entries }
}

fn pollutant_group(site: Scenario, pollutant: Pollutant) -> Group {
  key = site.key(pollutant)
  given = site.places.map(place => exposure.given(site, place, pollutant))
  worst = site.places.map(place => exposure.worst(site, place, pollutant))
  Group {
    name: theme.heading.name_label(key.name, room: pollutant_name_room),
    limit: theme.body.label(key.limit.map(limit => "limit of {limit}") else ""),
    columns: [
      Column("This wind", given.map(found => amount_entry(key, found.amount))),
      Column("At worst", worst.map(found => amount_entry(key, found.amount))),
      Column("in wind from", worst.map(found => wind_entry(key, found))),
    ],
  }
}

// `on_map` has the numbers of the places that the maps show.
pub fn PlaceTable.new(site: Scenario, on_map: [Int]) -> PlaceTable {
  names =
    site.places.map(place => Entry { label: theme.body.name_label(place.name, place_name_room) })
  remarks = List.filled_by(site.places.size, index => {
    plain(if on_map.has(index + 1) { "" } else { "off the map" })
  })

  blank = theme.body.label("")
  var groups: List<Group> = [
    Group { name: blank, limit: blank, columns: [Column("Place", names), Column("", remarks)] },
  ]
  for pollutant in Pollutant.all { groups.push(pollutant_group(site, pollutant)) }

  PlaceTable { place_count: site.places.size, groups }
}

fn padded_width(label: Label) -> Int { label.pixel_width() + 2 * padding }

// A column is as wide as its longest entry, so that no number is cut or lettered smaller.
fn Column.width(self) -> Int {
  var widest = padded_width(@heading)
  for entry in @entries { widest = max(widest, padded_width(entry.label)) }
  widest
}

fn Group.width(self) -> Int {
  max(padded_width(@name) + padded_width(@limit), @columns.sum(column => column.width()))
}

pub fn PlaceTable.width(self) -> Int { number_width + @groups.sum(group => group.width()) }
pub fn PlaceTable.height(self) -> Int { rows_top + @place_count * row_height }

// Letters the row of the table that starts at `top`.
fn write(edit picture: Image, label: Label, left: Int, top: Int) {
  label.draw(edit picture, vec2(F32(left + padding), F32(top + row_height / 2) + 0.5))
}

fn Column.draw(self, edit picture: Image, left: Int, top: Int) {
  write(edit picture, @heading, left, top + rows_top - row_height)
  for index, entry in @entries {
    row_top = top + rows_top + index * row_height
    if entry.is_over {
      patch = Area {
        left: left + 3,
        top: row_top + 2,
        right: left + padded_width(entry.label) - 3,
        bottom: row_top + row_height - 1,
      }

      picture.fill(patch, pixel(theme.banner))
    }

    write(edit picture, entry.label, left, row_top)
  }
}

fn Group.draw(self, edit picture: Image, left: Int, top: Int) {
  write(edit picture, @name, left, top + headings_top)
  write(edit picture, @limit, left + padded_width(@name), top + headings_top + 2)

  var column_left = left
  for column in @columns {
    column.draw(edit picture, column_left, top)
    column_left += column.width()
  }
}

pub fn PlaceTable.draw(self, edit picture: Image, left: Int, top: Int) {
  theme.heading.label("What reaches each place").draw(edit picture, vec2(F32(left), F32(top + 18)))
  theme.body.label(note).draw(edit picture, vec2(F32(left), F32(top + 42) + 0.5))

  // Every other row is shaded, to lead the eye across.
  right = left + @width()
  for index in 0..@place_count {
    row_top = top + rows_top + index * row_height
    if index % 2 == 1 {
      picture.fill(
        Area { left, top: row_top, right, bottom: row_top + row_height },
        pixel(theme.stripe),
      )
    }

    marks.draw_box(
      edit picture,
      vec2(F32(left + number_width / 2), F32(row_top + row_height / 2)),
      index + 1,
    )
  }

  var group_left = left + number_width
  for index, group in @groups {
    group.draw(edit picture, group_left, top)
    if index > 0 {
      x = F32(group_left) + 0.5
      theme.rule.draw(edit picture, polyline([
        vec2(x, F32(top + headings_top)),
        vec2(x, F32(top + @height())),
      ]))
    }

    group_left += group.width()
  }

  y = F32(top + rows_top) - 0.5
  theme.rule.draw(edit picture, polyline([vec2(F32(left), y), vec2(F32(right), y)]))
}
