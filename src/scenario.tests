const sample = `
  {
    "wind": {"speed": 4, "from": 247.5, "stability": "C"},
    "grid": {"rotation": 12, "cell_size": 20},
    "stacks": [{"name": "Kiln", "x": -10, "y": 2.5, "height": 60, "rates": [40, 0, 1.5]}]
  }
  `

// Returns what's wrong with the sample after one edit.
fn complaint(before: Str, after: Str) -> Text {
  _ = parse(sample.replace(before, after)) catch e { return "{e}" }
  "nothing"
}

test "a scenario is read, with defaults for what it leaves out" {
  scenario = parse(sample)
  expect scenario.wind == Wind { speed: 4, from: 247.5, stability: :c }
  expect scenario.grid == Grid { rotation: 12, cell_size: 20 }
  expect scenario.stacks
    == [Stack { name: "Kiln", x: -10, y: 2.5, height: 60, rates: [40, 0, 1.5] }]
  expect scenario.key(:second).name == "NO₂"
}

test "a number that's out of range is refused, with its place" {
  expect complaint(`"speed": 4`, `"speed": 0`)
    == `"wind.speed": must be from 0.01 to 1000 meters a second`
  expect complaint(`"speed": 4`, `"speed": "NaN"`) == `"wind.speed": must be a finite number`
  expect complaint("247.5", "361") == `"wind.from": must be from 0 to 360 degrees`
  expect complaint("247.5", "247.555") == `"wind.from": must have at most 2 digits after the point`
  expect complaint("60", "-1") == `"stacks[0].height": must be from 0 to 100000 meters`
  expect complaint("-10", "1e300") == `"stacks[0].x": must be from -100000000 to 100000000 meters`
  expect complaint("1.5", "-1")
    == `"stacks[0].rates[2]": must be from 0 to 1000000000 grams a second`
  expect complaint("20}", "0}") == `"grid.cell_size": must be 1 to 100000`
  expect complaint("20}", "2}")
    == `"grid": can reach at most 2000 cells in each direction, so it needs a larger cell_size`
}

test "what's missing or misspelled is refused, with its place" {
  expect complaint(`"C"`, `"G"`) == `"wind.stability": must be A, B, C, D, E or F`
  expect complaint(", 1.5", "") == `"stacks[0].rates": has the wrong number of items`
  expect complaint(`"height": 60, `, "") == `"stacks[0].height": is needed`
  expect complaint("rotation", "rotaton")
    == `"grid": line 3: rotaton isn't allowed here. Did you mean rotation?`
}

// Returns what's wrong with the sample once its first pollutant has these members too.
fn key_complaint(members: Str) -> Text {
  complaint(
    `"grid"`,
    `"pollutants": [{"name": "a", ` + members + `}, {"name": "b"}, {"name": "c"}], "grid"`,
  )
}

test "thresholds have to be positive and rising" {
  expect key_complaint(`"thresholds": [0.5, 3]`) == "nothing"
  expect key_complaint(`"thresholds": [0, 3]`) == `"pollutants[0].thresholds[0]": must be above 0`
  wrong = each("[]", "[3, 3]", "[3, 1]", "[1, 2, 3, 4, 5, 6, 7, 8, 9, 10, 11, 12, 13]")
  expect key_complaint(`"thresholds": ` + wrong)
    == `"pollutants[0].thresholds": must be 1 to 12 numbers, each above the last`
}

test "the defaults are those that README.md gives" {
  scenario = parse(`{"wind": {"speed": 5, "from": 270, "stability": "D"}, "stacks": []}`)
  expect scenario.title == "Air quality at ground level"
  expect scenario.places.is_empty()
  expect scenario.grid
    == Grid { x: 0, y: 0, rotation: 0, cell_size: 5, upwind: 500, downwind: 4500, crosswind: 700 }
  for index, name in ["SO₂", "NO₂", "PM₁₀"] {
    expect scenario.pollutants[index]
      == Key { name, thresholds: [1, 2, 5, 10, 20, 50, 100, 200], limit: none }
  }
}

test "each reach can be 2000 cells, and no more" {
  reach = each("upwind", "downwind", "crosswind")
  expect complaint("20}", "20, \"{reach}\": 40000}") == "nothing"
  expect complaint("20}", "20, \"{reach}\": 40001}")
    == `"grid": can reach at most 2000 cells in each direction, so it needs a larger cell_size`
}

test "each letter names its own stability class" {
  classes = ["A", "B", "C", "D", "E", "F"].map(
    letter => parse(sample.replace(`"C"`, "\"{letter}\"")).wind.stability
  )
  expect classes == [:a, :b, :c, :d, :e, :f]
}

const school = `{"name": "School", "x": 420, "y": -8.5}`

fn places_member(places: [Text]) -> Text { "\"places\": [{places.join(", ")}], \"grid\"" }

test "places are read in the order listed" {
  given = sample.replace(`"grid"`, places_member([school, school.replace("School", "Farm")]))
  expect parse(given).places
    == [Place { name: "School", x: 420, y: -8.5 }, Place { name: "Farm", x: 420, y: -8.5 }]
}

// Returns what's wrong with the sample once it has two places, and the second has had one edit.
fn place_complaint(before: Str, after: Str) -> Text {
  complaint(`"grid"`, places_member([school, school.replace(before, after)]))
}

test "a place needs a name that isn't blank, and a position in a stack's range" {
  expect place_complaint("School", each("", "  ", `\t\n`, "\u{a0}\u{200b}"))
    == `"places[1].name": can't be blank`
  expect place_complaint(`"name": "School", `, "") == `"places[1].name": is needed`
  expect place_complaint(`"x": 420, `, "") == `"places[1].x": is needed`
  expect place_complaint(`, "y": -8.5`, "") == `"places[1].y": is needed`
  expect place_complaint("420", "1e8") == "nothing"
  expect place_complaint("-8.5", "-100000001")
    == `"places[1].y": must be from -100000000 to 100000000 meters`
  expect place_complaint(`"x"`, `"height": 2, "x"`)
    == `"places[1]": line 3: the name at column 74 isn't allowed here`
}

test "there can be 50 places, and no more" {
  expect complaint(`"grid"`, places_member(List.filled_by(50, _ => "{school}"))) == "nothing"
  expect complaint(`"grid"`, places_member(List.filled_by(51, _ => "{school}")))
    == `"places": can list at most 50`
}
