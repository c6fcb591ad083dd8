import ./bands { Level }
import ./names { DrawnName }
import ./pixels { expect_only }
import ./place_report
import ./samples { NearbyPlace, NearbyStack, few_stacks }
import ./scenario { Place, Stack, Wind }

// The site of examples/riverside.json, with a last pollutant that has no limit and isn't emitted.
const riverside = Scenario {
  wind: Wind { speed: 4, from: 250, stability: :c },
  pollutants: [
    Key { name: "SO₂", limit: 196 },
    Key { name: "NO₂", limit: 188 },
    Key { name: "Pb" },
  ],
  stacks: [
    Stack { x: 0, y: 0, height: 70, rates: [32, 12, 0] },
    Stack { x: 160, y: 380, height: 45, rates: [5, 8, 0] },
    Stack { x: 620, y: -90, height: 25, rates: [0, 1.2, 0] },
  ],
  places: [
    Place { name: "School", x: 420, y: 820 },
    Place { name: "Mill Lane", x: 1500, y: 600 },
    Place { name: "Care home", x: -650, y: -200 },
  ],
}

fn drawn(places: PlaceTable) -> Image {
  var picture = Image.blank(max(places.width(), 1000) + 2, places.height() + 2)
  places.draw(edit picture, 0, 0)
  picture
}

// Expects each column to hold just these words in one row, whole and at full size. Row -1 has the
// columns' headings.
fn expect_row(places: PlaceTable, picture: Image, row: Int, words: [Text]) {
  top = rows_top + row * row_height
  var group_left = number_width, index = 0
  for group in places.groups {
    var left = group_left
    for column in group.columns {
      text = words[index]
      area = Area {
        left: left + 1,
        top,
        right: left + column.width(),
        bottom: top + row_height - 1,
      }

      expect_only(picture, area, (edit alone) => {
        if row % 2 == 1 { alone.fill(area, pixel(theme.stripe)) }

        is_over = text.ends_with("(over)")
        label = (if is_over { theme.over_limit } else { theme.body }).label(text)
        expect 8 + label.width() + 8 <= F32(column.width())
        if is_over {
          right = left + Int(label.width().ceil()) + 13
          alone.fill(
            Area { left: left + 3, top: top + 2, right, bottom: top + 23 },
            pixel(theme.banner),
          )
        }

        label.draw(edit alone, vec2(F32(left + 8), F32(top) + 12.5))
      })

      left += column.width()
      index += 1
    }

    group_left += group.width()
  }

  expect index == words.size
}

fn words(row: Str) -> List<Text> { row.split('|').map(word => "{word}") }

test "each place has a row with its number, its name, its amounts and its worst winds" {
  places = PlaceTable(riverside, [1, 2])
  picture = drawn(places)
  expect_row(places, picture, -1, words("Place|" + "|This wind|At worst|in wind from".repeat(3)))
  for row, expected in [
    "School||under 0.001|312.5 (over)|208°|under 0.001|229.2 (over)|209°|zero|zero|",
    "Mill Lane||113.2|115.9|249°|48.82|49.04|251°|zero|zero|",
    "Care home|off the map|zero|269.4 (over)|73°|zero|102.3|73°|zero|zero|",
  ] {
    expect_row(places, picture, row, words(expected))

    middle = rows_top + row * row_height + 12
    box = Area { left: 8, top: middle - 8, right: 28, bottom: middle + 8 }
    expect_only(
      picture,
      box,
      (edit alone) => marks.draw_box(edit alone, vec2(18, F32(middle)), row + 1),
    )
  }
}

// The stacks emit a millionth as much as above.
test "a trace has no wind, and with a low limit it's under 1% of that" {
  site = Scenario {
    ..riverside,
    pollutants: [
      Key { name: "a", limit: 0.0002 },
      Key { name: "b", limit: 188 },
      Key { name: "c" },
    ],
    stacks: riverside.stacks.map(stack => Stack {
      ..stack,
      rates: [stack.rates[0] / 1e6, stack.rates[1] / 1e6, 0],
    }),
  }

  places = PlaceTable(site, [1, 2, 3])
  picture = drawn(places)
  for row, expected in [
    "School||under 1% of the limit|0.0003125 (over)|208°|under 0.001|under 0.001||zero|zero|",
    "Mill Lane||0.0001132|0.0001159|249°|under 0.001|under 0.001||zero|zero|",
    "Care home||zero|0.0002694 (over)|73°|zero|under 0.001||zero|zero|",
  ] {
    expect_row(places, picture, row, words(expected))
  }
}

// Expects each pollutant's columns to be headed by just these words, whole and at full size.
fn expect_headings(places: PlaceTable, picture: Image, headings: [(Str, Str)]) {
  var left = number_width + places.groups[0].width()
  for index, (name, limit) in headings {
    right = left + places.groups[index + 1].width()
    area = Area { left: left + 1, top: headings_top, right, bottom: rows_top - row_height }
    expect_only(picture, area, (edit alone) => {
      label = theme.heading.label(name)
      expect F32(left + 24) + label.width() + theme.body.label(limit).width() < F32(right)
      label.draw(edit alone, vec2(F32(left + 8), 72.5))
      theme.body.label(limit).draw(edit alone, vec2(F32(left + 24) + label.width().ceil(), 74.5))
    })

    left = right
  }
}

test "each pollutant's columns are headed by its name and its limit" {
  places = PlaceTable(riverside, [])
  expect_headings(places, drawn(places), [
    ("SO₂", "limit of 196"),
    ("NO₂", "limit of 188"),
    ("Pb", ""),
  ])
}

test "names of up to 60 characters are whole, and overlap nothing" (
  of_place: DrawnName,
  of_pollutants: [DrawnName; 3],
) {
  set_time_limit(120s)
  (place, names) = (of_place.text(), of_pollutants.map(name => name.text()))
  var site = Scenario { ..riverside, stacks: [], places: [Place { name: place, x: 0, y: 0 }] }
  for index, name in names { site.pollutants[index].name = name }

  places = PlaceTable(site, [])
  picture = drawn(places)
  expect_row(places, picture, 0, words("{place}|off the map" + "|zero|zero|".repeat(3)))
  expect_headings(places, picture, [
    (names[0], "limit of 196"),
    (names[1], "limit of 188"),
    (names[2], ""),
  ])
}

test "two places whose names differ only at the end can be told apart" {
  names = ["north", "south"].map(side => "St Mary's Primary School, Lower Site ({side})")
  site = Scenario {
    ..riverside,
    stacks: [],
    places: names.map(name => Place { name, x: 900, y: 60 }),
  }

  places = PlaceTable(site, [1, 2])
  for row, name in names {
    expect_row(places, drawn(places), row, words("{name}|" + "|zero|zero|".repeat(3)))
  }
}

test "an amount that only reaches its limit doesn't stand out" {
  key = Key { name: "a", limit: 196 }
  expect [196.0, 196.000001].map(amount => amount_entry(key, amount).is_over) == [false, true]
}

// What the table should make of a printed line's amount.
fn amount_in(line: Str) -> Text {
  amount = line.cut_text(": ").1?.cut_text(" µg/m³").0 else panic("a line has a colon")
  if line.contains("over the limit") { "{amount} (over)" } else { "{amount}" }
}

test "a row says what its place's printed lines do" (
  nearby: List<NearbyStack>,
  listed: NearbyPlace,
  wind: Wind,
  limit: u16,
) {
  set_time_limit(120s)
  var site = Scenario { wind, stacks: few_stacks(nearby), places: [listed.place()] }

  site.pollutants[1].limit = Level(F64(limit) + 0.5)
  printed = place_report.lines(site)
  var expected = words("Farm|")
  for pair in printed.lines()[1..].chunks(2) {
    from = pair[1].cut_text(" from ").1?.cut_text("°").0
    expected += [amount_in(pair[0]), amount_in(pair[1]), from.map(degrees => "{degrees}°") else ""]
  }

  places = PlaceTable(site, [1])
  expect_row(places, drawn(places), 0, expected)
}
