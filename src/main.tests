// These tests run the real main on a simulated machine.
import file_details
import server/scenarios { CommandResult, read_file, read_file_bytes, run_command, write_file }
import ./end_to_end/site_files { SiteFile, kiln, riverside, three_limits, two_limits, with_lead }

// The machine starts with the scenario in site.json.
fn with_tool(given: SiteFile, scene: fn()) {
  scenarios.run(main, autostart: false, files: [("site.json", given.text())], scene)
}

// Expects a run to succeed, and to print just these lines.
fn expect_printed(given: SiteFile, lines: [Text]) {
  with_tool(given, () => {
    expect run_command("site.json map.ppm") == CommandResult { stdout: lines.join("\n") + "\n" }
  })
}

// One row of cells and short legends keep the picture small, for tests that draw it many times.
const small_site = SiteFile {
  ..kiln,
  pollutants: List.filled(3, `{"name": "a", "thresholds": [1]}`),
  grid: kiln.grid.replace("300", "0"),
}

// The expected concentrations were worked out separately.
test "it prints each pollutant's peak cell, and where that is on the plan" with scenarios {
  expect_printed(kiln, [
    "SO₂: peak 968.3 µg/m³ in column 10, row 3 (x 30 m, y 870 m)",
    "NO₂: peak 484.2 µg/m³ in column 10, row 3 (x 30 m, y 870 m)",
    "PM₁₀: zero in every cell",
  ])
}

test "it says whether each peak is over its limit" with scenarios {
  given = SiteFile {
    ..kiln,
    pollutants: [`{"name": "CO", "limit": 900}`, `{"name": "H₂S", "limit": 900}`, `{"name": "Pb"}`],
  }

  expect_printed(given, [
    "CO: peak 968.3 µg/m³ in column 10, row 3 (x 30 m, y 870 m), over the limit of 900",
    "H₂S: peak 484.2 µg/m³ in column 10, row 3 (x 30 m, y 870 m), within the limit of 900",
    "Pb: zero in every cell",
  ])
}

// These peaks are 968.319 and 484.160, and the second's highest spot is over its limit.
test "a peak that's close to its limit gets enough digits to bear out the verdict" with scenarios {
  given = SiteFile {
    ..kiln,
    pollutants: [
      `{"name": "a", "limit": 968.31}`,
      `{"name": "b", "limit": 484.18}`,
      `{"name": "c"}`,
    ],
  }

  expect_printed(given, [
    "a: peak 968.32 µg/m³ in column 10, row 3 (x 30 m, y 870 m), over the limit of 968.31",
    "b: peak 484.16 µg/m³ in column 10, row 3 (x 30 m, y 870 m), within the limit of 484.18"
      + "; but the grid misses 484.3 µg/m³ (x 30 m, y 880 m), over the limit of 484.18",
    "c: zero in every cell",
  ])
}

test "it warns of a grid that stops short of the peak" with scenarios {
  (downwind, line): (Str, Text) = each(
    (
      "500",
      "SO₂: peak 632.8 µg/m³ in column 7, row 3 (x 30 m, y 570 m)"
        + "; but the grid misses 968.7 µg/m³ (x 30 m, y 880 m)",
    ),
    (
      "800",
      "SO₂: peak 968.3 µg/m³ in column 10, row 3 (x 30 m, y 870 m)"
        + "; that's on the grid's edge, so it may be higher outside",
    ),
  )

  with_tool(SiteFile { ..kiln, grid: kiln.grid.replace("2000", downwind) }, () => {
    expect run_command("site.json map.ppm").stdout.lines()[0] == line
  })
}

test "it warns of air that's over the limit beyond the grid" with scenarios {
  set_time_limit(120s)
  given = SiteFile {
    wind: `{"speed": 3, "from": 270, "stability": "F"}`,
    pollutants: two_limits,
    stacks: [
      `{"x": 0, "y": 0, "height": 100, "rates": [1000, 0, 0]}`,
      `{"x": 0, "y": 400, "height": 10, "rates": [0.6, 0.2, 0.1]}`,
    ],
  }

  expect_printed(given, [
    "SO₂: peak 166.9 µg/m³ in column 199, row 60 (x 495 m, y 400 m), within the limit of 196"
      + "; but the grid misses 467.3 µg/m³ (x 16000 m, y 0 m), over the limit of 196",
    "NO₂: peak 55.64 µg/m³ in column 199, row 60 (x 495 m, y 400 m), within the limit of 188",
    "PM₁₀: peak 27.82 µg/m³ in column 199, row 60 (x 495 m, y 400 m)",
  ])
}

test "it warns of a plume that passes between two rows" with scenarios {
  given = SiteFile {
    wind: `{"speed": 3, "from": 270, "stability": "F"}`,
    pollutants: two_limits,
    stacks: [`{"x": 0, "y": 45, "height": 10, "rates": [1, 0.5, 0.2]}`],
    grid: `{"cell_size": 100}`,
  }

  expect_printed(given, [
    "SO₂: peak 81.01 µg/m³ in column 15, row 7 (x 1000 m, y 0 m), within the limit of 196"
      + "; but the grid misses 278.2 µg/m³ (x 490 m, y 45 m), over the limit of 196",
    "NO₂: peak 40.5 µg/m³ in column 15, row 7 (x 1000 m, y 0 m), within the limit of 188"
      + "; but the grid misses 139.1 µg/m³ (x 490 m, y 45 m), within the limit of 188",
    "PM₁₀: peak 16.2 µg/m³ in column 15, row 7 (x 1000 m, y 0 m)"
      + "; but the grid misses 55.64 µg/m³ (x 490 m, y 45 m)",
  ])
}

test "it warns of a site that's nowhere near the grid" with scenarios {
  set_time_limit(120s)
  given = SiteFile {
    wind: `{"speed": 5, "from": 180, "stability": "D"}`,
    pollutants: [`{"name": "SO₂", "limit": 196}`, `{"name": "NO₂"}`, `{"name": "PM₁₀"}`],
    stacks: [`{"x": 512000, "y": 4182000, "height": 50, "rates": [100, 50, 0]}`],
  }

  expect_printed(given, [
    "SO₂: zero in every cell"
      + "; but the grid misses 968.7 µg/m³ (x 512000 m, y 4182810 m), over the limit of 196",
    "NO₂: zero in every cell" + "; but the grid misses 484.3 µg/m³ (x 512000 m, y 4182810 m)",
    "PM₁₀: zero in every cell",
  ])
}

test "either warning takes the place of the remark about the edge" with scenarios {
  given = SiteFile {
    wind: `{"speed": 4, "from": 270, "stability": "D"}`,
    pollutants: three_limits,
    stacks: [
      `{"x": 0, "y": 0, "height": 90, "rates": [80, 0, 0]}`,
      `{"x": 0, "y": 300, "height": 45, "rates": [0, 20, 0]}`,
      `{"x": 0, "y": -300, "height": 15, "rates": [0, 0, 2]}`,
    ],
    grid: `{"cell_size": 10, "downwind": 650}`,
  }

  expect_printed(given, [
    "SO₂: peak 23.68 µg/m³ in column 115, row 70 (x 650 m, y 0 m), within the limit of 196"
      + "; but the grid misses 236.9 µg/m³ (x 1900 m, y 0 m), over the limit of 196",
    "NO₂: peak 305.7 µg/m³ in column 115, row 40 (x 650 m, y 300 m), over the limit of 188"
      + "; off the map it reaches 309.1 µg/m³ (x 710 m, y 300 m), over the limit of 188",
    "PM₁₀: peak 345.7 µg/m³ in column 70, row 100 (x 200 m, y -300 m), over the limit of 150",
  ])
}

test "it warns of a spot that's barely higher only if that takes it over the limit" with scenarios {
  given = SiteFile {
    wind: `{"speed": 2, "from": 270, "stability": "D"}`,
    pollutants: three_limits,
    stacks: [`{"x": 0, "y": 0, "height": 20, "rates": [1.0468, 0.9, 1.2]}`],
    grid: `{"cell_size": 175}`,
  }

  expect_printed(given, [
    "SO₂: peak 178.3 µg/m³ in column 5, row 4 (x 350 m, y 0 m), within the limit of 196"
      + "; but the grid misses 196.03 µg/m³ (x 270 m, y 0 m), over the limit of 196",
    "NO₂: peak 153.3 µg/m³ in column 5, row 4 (x 350 m, y 0 m), within the limit of 188",
    "PM₁₀: peak 204.3 µg/m³ in column 5, row 4 (x 350 m, y 0 m), over the limit of 150",
  ])
}

test "a warning gives the stacks' total, and its place on a turned plan" with scenarios {
  given = SiteFile {
    wind: `{"speed": 2.5, "from": 290, "stability": "E"}`,
    pollutants: three_limits,
    stacks: [
      `{"x": 0, "y": 0, "height": 80, "rates": [120, 30, 0]}`,
      `{"x": 300, "y": 120, "height": 60, "rates": [40, 45, 0]}`,
      `{"x": -100, "y": -400, "height": 6, "rates": [0, 0, 0.2]}`,
    ],
    grid: `{"cell_size": 50, "downwind": 1500, "rotation": 40}`,
  }

  expect_printed(given, [
    "SO₂: peak 417 µg/m³ in column 40, row 14 (x 1410 m, y 513 m), over the limit of 196"
      + "; but the grid misses 817.9 µg/m³ (x 2631 m, y 958 m), over the limit of 196",
    "NO₂: peak 284 µg/m³ in column 40, row 14 (x 1410 m, y 513 m), over the limit of 188"
      + "; but the grid misses 502.7 µg/m³ (x 2367 m, y 872 m), over the limit of 188",
    "PM₁₀: peak 172.8 µg/m³ in column 9, row 21 (x 73 m, y -346 m), over the limit of 150"
      + "; but the grid misses 250.8 µg/m³ (x 41 m, y -349 m), over the limit of 150",
  ])
}

test "a small patch over the limit doesn't silence the warning of a plume off the map"
    with scenarios {
  set_time_limit(120s)
  given = SiteFile {
    wind: `{"speed": 3, "from": 270, "stability": "F"}`,
    pollutants: two_limits,
    stacks: [
      `{"name": "Smelter", "x": 0, "y": 0, "height": 100, "rates": [1000, 100, 20]}`,
      `{"name": "Vent", "x": 0, "y": 400, "height": 10, "rates": [2, 1, 0.1]}`,
    ],
  }

  expect_printed(given, [
    "SO₂: peak 556.4 µg/m³ in column 199, row 60 (x 495 m, y 400 m), over the limit of 196"
      + "; off the map it reaches 472.3 µg/m³ (x 16000 m, y 0 m), over the limit of 196",
    "NO₂: peak 278.2 µg/m³ in column 199, row 60 (x 495 m, y 400 m), over the limit of 188",
    "PM₁₀: peak 27.82 µg/m³ in column 199, row 60 (x 495 m, y 400 m)",
  ])
}

test "a spot off the map is named after one that the grid misses, but never twice" with scenarios {
  given = SiteFile {
    wind: `{"speed": 3, "from": 270, "stability": "F"}`,
    pollutants: two_limits,
    stacks: [
      `{"name": "Smelter", "x": 0, "y": 0, "height": 100, "rates": [1000, 1200, 20]}`,
      `{"name": "Vent", "x": 0, "y": 440, "height": 10, "rates": [3, 0.5, 0.1]}`,
    ],
    grid: `{"cell_size": 100}`,
  }

  expect_printed(given, [
    "SO₂: peak 281.6 µg/m³ in column 14, row 3 (x 900 m, y 400 m), over the limit of 196"
      + "; but the grid misses 834.5 µg/m³ (x 490 m, y 440 m), over the limit of 196"
      + "; off the map it reaches 474.7 µg/m³ (x 16000 m, y 0 m), over the limit of 196",
    "NO₂: peak 135.3 µg/m³ in column 50, row 7 (x 4500 m, y 0 m), within the limit of 188"
      + "; but the grid misses 559.8 µg/m³ (x 16000 m, y 0 m), over the limit of 188",
    "PM₁₀: peak 9.386 µg/m³ in column 14, row 3 (x 900 m, y 400 m)"
      + "; but the grid misses 27.82 µg/m³ (x 490 m, y 440 m)",
  ])
}

test "a place that's off the map and over the limit is warned of" with scenarios {
  given = SiteFile {
    wind: `{"speed": 4, "from": 200, "stability": "D"}`,
    pollutants: two_limits,
    stacks: [`{"name": "Kiln", "x": 0, "y": 0, "height": 30, "rates": [40, 10, 2]}`],
    grid: `{"rotation": 20, "cell_size": 10, "downwind": 1500, "crosswind": 300}`,
    places: [`{"name": "Clinic", "x": 0, "y": 1540}`],
  }

  expect_printed(given, [
    "SO₂: peak 1545 µg/m³ in column 93, row 30 (x 0 m, y 430 m), over the limit of 196"
      + "; off the map it reaches 459 µg/m³ (x 0 m, y 1540 m), over the limit of 196",
    "NO₂: peak 386.2 µg/m³ in column 93, row 30 (x 0 m, y 430 m), over the limit of 188",
    "PM₁₀: peak 77.25 µg/m³ in column 93, row 30 (x 0 m, y 430 m)",
    "1. Clinic (x 0 m, y 1540 m)",
    "  SO₂: 459 µg/m³, over the limit of 196 (Kiln 100%)",
    "  SO₂ at worst: 459 µg/m³ in a wind from 200°, over the limit of 196 (Kiln 100%)",
    "  NO₂: 114.8 µg/m³, within the limit of 188 (Kiln 100%)",
    "  NO₂ at worst: 114.8 µg/m³ in a wind from 200°, within the limit of 188 (Kiln 100%)",
    "  PM₁₀: 22.95 µg/m³ (Kiln 100%)",
    "  PM₁₀ at worst: 22.95 µg/m³ in a wind from 200° (Kiln 100%)",
  ])
}

test "a grid that finds the worst air gets no warning" with scenarios {
  set_time_limit(120s)
  expect_printed(SiteFile { ..riverside, places: [] }, [
    "SO₂: peak 269.9 µg/m³ in column 231, row 140 (x 615 m, y 224 m), over the limit of 196",
    "NO₂: peak 164.8 µg/m³ in column 239, row 80 (x 550 m, y 520 m), within the limit of 188",
    "PM₁₀: peak 201.7 µg/m³ in column 255, row 199 (x 829 m, y -12 m), over the limit of 150",
  ])
}

test "it warns of a place between two plumes that's over the limit" with scenarios {
  given = SiteFile {
    wind: `{"speed": 3, "from": 270, "stability": "D"}`,
    pollutants: two_limits,
    stacks: [
      `{"name": "North", "x": 0, "y": 70, "height": 60, "rates": [13.8, 5, 1]}`,
      `{"name": "South", "x": 0, "y": -70, "height": 60, "rates": [12.65, 5.5, 0]}`,
    ],
    grid: `{"y": 100, "cell_size": 200}`,
    places: [`{"name": "Clinic", "x": 1250, "y": 2}`],
  }

  expect_printed(given, [
    "SO₂: peak 160.1 µg/m³ in column 10, row 4 (x 1400 m, y 100 m), within the limit of 196"
      + "; but the grid misses 203.7 µg/m³ (x 1250 m, y 2 m), over the limit of 196",
    "NO₂: peak 63.69 µg/m³ in column 10, row 5 (x 1400 m, y -100 m), within the limit of 188"
      + "; but the grid misses 80.75 µg/m³ (x 1250 m, y 2 m), within the limit of 188",
    "PM₁₀: peak 9.735 µg/m³ in column 9, row 4 (x 1200 m, y 100 m)",
    "1. Clinic (x 1250 m, y 2 m)",
    "  SO₂: 203.7 µg/m³, over the limit of 196 (North 53%, South 47%)",
    "  SO₂ at worst: 203.7 µg/m³ in a wind from 270°, over the limit of 196"
      + " (North 53%, South 47%)",
    "  NO₂: 80.75 µg/m³, within the limit of 188 (South 52%, North 48%)",
    "  NO₂ at worst: 80.75 µg/m³ in a wind from 270°, within the limit of 188"
      + " (South 52%, North 48%)",
    "  PM₁₀: 7.817 µg/m³ (North 100%)",
    "  PM₁₀ at worst: 10.13 µg/m³ in a wind from 273° (North 100%)",
  ])
}

test "it says what reaches each place, from which stack, and in the worst wind" with scenarios {
  set_time_limit(120s)
  expect_printed(riverside, [
    "SO₂: peak 269.9 µg/m³ in column 231, row 140 (x 615 m, y 224 m), over the limit of 196",
    "NO₂: peak 164.8 µg/m³ in column 239, row 80 (x 550 m, y 520 m), within the limit of 188",
    "PM₁₀: peak 201.7 µg/m³ in column 255, row 199 (x 829 m, y -12 m), over the limit of 150",
    "1. School (x 420 m, y 820 m)",
    "  SO₂: under 0.001 µg/m³",
    "  SO₂ at worst: 312.5 µg/m³ in a wind from 208°, over the limit of 196"
      + " (Boilers 72%, Lime kiln 28%)",
    "  NO₂: under 0.001 µg/m³",
    "  NO₂ at worst: 229.2 µg/m³ in a wind from 209°, over the limit of 188"
      + " (Lime kiln 65%, Boilers 35%)",
    "  PM₁₀: under 0.001 µg/m³",
    "  PM₁₀ at worst: 57.09 µg/m³ in a wind from 210°, within the limit of 150"
      + " (Lime kiln 83%, Boilers 17%)",
    "2. Mill Lane (x 1500 m, y 600 m)",
    "  SO₂: 113.2 µg/m³, within the limit of 196 (Boilers 95%, Lime kiln 5%)",
    "  SO₂ at worst: 115.9 µg/m³ in a wind from 249°, within the limit of 196"
      + " (Boilers 97%, Lime kiln 3%)",
    "  NO₂: 48.82 µg/m³, within the limit of 188 (Boilers 83%, Lime kiln 17%)",
    "  NO₂ at worst: 49.04 µg/m³ in a wind from 251°, within the limit of 188"
      + " (Boilers 77%, Lime kiln 23%)",
    "  PM₁₀: 7.836 µg/m³, within the limit of 150 (Boilers 65%, Lime kiln 33%, Dryer 2%)",
    "  PM₁₀ at worst: 24.22 µg/m³ in a wind from 232°, within the limit of 150 (Dryer 100%)",
    "3. Care home (x -650 m, y -200 m)",
    "  SO₂: zero",
    "  SO₂ at worst: 269.4 µg/m³ in a wind from 73°, over the limit of 196 (Boilers 100%)",
    "  NO₂: zero",
    "  NO₂ at worst: 102.3 µg/m³ in a wind from 73°, within the limit of 188"
      + " (Boilers 99%, Dryer 1%)",
    "  PM₁₀: zero",
    "  PM₁₀ at worst: 21.63 µg/m³ in a wind from 54°, within the limit of 150 (Lime kiln 100%)",
  ])
}

test "places turn with the plan, and so do their worst winds" with scenarios {
  set_time_limit(120s)
  given = SiteFile {
    ..riverside,
    wind: `{"speed": 4, "from": 10.25, "stability": "C"}`,
    grid: `{"rotation": 120.25}`,
    places: riverside.places[..2],
  }

  expect_printed(given, [
    "SO₂: peak 269.9 µg/m³ in column 231, row 140 (x 615 m, y 224 m), over the limit of 196",
    "NO₂: peak 164.8 µg/m³ in column 239, row 80 (x 550 m, y 520 m), within the limit of 188",
    "PM₁₀: peak 201.7 µg/m³ in column 255, row 199 (x 829 m, y -12 m), over the limit of 150",
    "1. School (x 420 m, y 820 m)",
    "  SO₂: under 0.001 µg/m³",
    "  SO₂ at worst: 312.5 µg/m³ in a wind from 328.25°, over the limit of 196"
      + " (Boilers 72%, Lime kiln 28%)",
    "  NO₂: under 0.001 µg/m³",
    "  NO₂ at worst: 229.2 µg/m³ in a wind from 329.25°, over the limit of 188"
      + " (Lime kiln 65%, Boilers 35%)",
    "  PM₁₀: under 0.001 µg/m³",
    "  PM₁₀ at worst: 57.09 µg/m³ in a wind from 330.25°, within the limit of 150"
      + " (Lime kiln 83%, Boilers 17%)",
    "2. Mill Lane (x 1500 m, y 600 m)",
    "  SO₂: 113.2 µg/m³, within the limit of 196 (Boilers 95%, Lime kiln 5%)",
    "  SO₂ at worst: 115.9 µg/m³ in a wind from 9.25°, within the limit of 196"
      + " (Boilers 97%, Lime kiln 3%)",
    "  NO₂: 48.82 µg/m³, within the limit of 188 (Boilers 83%, Lime kiln 17%)",
    "  NO₂ at worst: 49.04 µg/m³ in a wind from 11.25°, within the limit of 188"
      + " (Boilers 77%, Lime kiln 23%)",
    "  PM₁₀: 7.836 µg/m³, within the limit of 150 (Boilers 65%, Lime kiln 33%, Dryer 2%)",
    "  PM₁₀ at worst: 24.22 µg/m³ in a wind from 352.25°, within the limit of 150 (Dryer 100%)",
  ])
}

test "it numbers a stack that has no name, and says just zero where nothing arrives"
    with scenarios {
  given = SiteFile {
    wind: `{"speed": 5, "from": 270, "stability": "D"}`,
    stacks: [
      `{"x": 0, "y": 0, "height": 30, "rates": [10, 1, 0]}`,
      `{"name": " ", "x": 0, "y": 0, "height": 30, "rates": [10, 0.004, 0]}`,
      `{"name": "Kiln", "x": 0, "y": 0, "height": 30, "rates": [10, 2, 0]}`,
    ],
    grid: `{"cell_size": 10, "downwind": 1000, "crosswind": 200}`,
    places: [`{"name": "Gatehouse", "x": 0, "y": 0}`, `{"name": "Farm", "x": 6000, "y": 130}`],
  }

  expect_printed(given, [
    "SO₂: peak 927 µg/m³ in column 93, row 20 (x 430 m, y 0 m)",
    "NO₂: peak 92.82 µg/m³ in column 93, row 20 (x 430 m, y 0 m)",
    "PM₁₀: zero in every cell",
    "1. Gatehouse (x 0 m, y 0 m)",
    "  SO₂: zero",
    "  SO₂ at worst: zero",
    "  NO₂: zero",
    "  NO₂ at worst: zero",
    "  PM₁₀: zero",
    "  PM₁₀ at worst: zero",
    "2. Farm (x 6000 m, y 130 m)",
    "  SO₂: 40.27 µg/m³ (stack 1 34%, stack 2 33%, Kiln 33%)",
    "  SO₂ at worst: 42.59 µg/m³ in a wind from 269° (stack 1 34%, stack 2 33%, Kiln 33%)",
    "  NO₂: 4.032 µg/m³ (Kiln 67%, stack 1 33%)",
    "  NO₂ at worst: 4.265 µg/m³ in a wind from 269° (Kiln 67%, stack 1 33%)",
    "  PM₁₀: zero",
    "  PM₁₀ at worst: zero",
  ])
}

test "a worst wind from the north is 0°, and a place's amount bears out its verdict"
    with scenarios {
  set_time_limit(120s)
  given = SiteFile {
    wind: `{"speed": 2, "from": 360, "stability": "E"}`,
    pollutants: two_limits,
    stacks: [
      `{"name": "Mill", "x": 512000, "y": 4182000, "height": 25, "rates": [2.7049, 0.6, 0.1]}`,
    ],
    grid: `{"x": 512000, "y": 4182000, "cell_size": 10}`,
    places: [`{"name": "École Sainte-Thérèse", "x": 512000.4, "y": 4181099.6}`],
  }

  expect_printed(given, [
    "SO₂: peak 216.7 µg/m³ in column 118, row 70"
      + " (x 512000 m, y 4181320 m), over the limit of 196",
    "NO₂: peak 48.07 µg/m³ in column 118, row 70"
      + " (x 512000 m, y 4181320 m), within the limit of 188",
    "PM₁₀: peak 8.011 µg/m³ in column 118, row 70 (x 512000 m, y 4181320 m)",
    "1. École Sainte-Thérèse (x 512000 m, y 4181100 m)",
    "  SO₂: 196.03 µg/m³, over the limit of 196 (Mill 100%)",
    "  SO₂ at worst: 196.03 µg/m³ in a wind from 0°, over the limit of 196 (Mill 100%)",
    "  NO₂: 43.48 µg/m³, within the limit of 188 (Mill 100%)",
    "  NO₂ at worst: 43.48 µg/m³ in a wind from 0°, within the limit of 188 (Mill 100%)",
    "  PM₁₀: 7.247 µg/m³ (Mill 100%)",
    "  PM₁₀ at worst: 7.247 µg/m³ in a wind from 0° (Mill 100%)",
  ])
}

test "a place that's over the limit only in another wind causes no warning" with scenarios {
  given = SiteFile {
    wind: `{"speed": 4, "from": 90.5, "stability": "C"}`,
    pollutants: two_limits,
    stacks: [
      `{"name": "A", "x": 0, "y": 0, "height": 40, "rates": [6, 3, 0]}`,
      `{"name": "B", "x": 10, "y": 250, "height": 40, "rates": [6, 0, 1]}`,
    ],
    grid: `{"cell_size": 10, "downwind": 2000}`,
    places: [`{"name": "Park", "x": 35, "y": 600}`],
  }

  expect_printed(given, [
    "SO₂: peak 156.9 µg/m³ in column 86, row 95 (x -358 m, y 253 m), within the limit of 196",
    "NO₂: peak 78.44 µg/m³ in column 86, row 70 (x -360 m, y 3 m), within the limit of 188",
    "PM₁₀: peak 26.15 µg/m³ in column 86, row 95 (x -358 m, y 253 m)",
    "1. Park (x 35 m, y 600 m)",
    "  SO₂: zero",
    "  SO₂ at worst: 266.8 µg/m³ in a wind from 183.5°, over the limit of 196 (B 58%, A 42%)",
    "  NO₂: zero",
    "  NO₂ at worst: 55.52 µg/m³ in a wind from 183.5°, within the limit of 188 (A 100%)",
    "  PM₁₀: zero",
    "  PM₁₀ at worst: 26.02 µg/m³ in a wind from 184.5° (B 100%)",
  ])
}

test "a trace at a place has no wind, verdict or shares" with scenarios {
  given = SiteFile {
    wind: `{"speed": 5, "from": 270, "stability": "D"}`,
    pollutants: two_limits,
    stacks: [
      `{"name": "Boilers", "x": 0, "y": 0, "height": 50, "rates": [20, 2, 0]}`,
      `{"name": "Kiln", "x": 0, "y": -20, "height": 30, "rates": [5, 0.5, 0.2]}`,
    ],
    grid: `{"cell_size": 10, "downwind": 2000, "crosswind": 400}`,
    places: [`{"name": "School", "x": 800, "y": 290}`, `{"name": "Farm", "x": -300, "y": 40}`],
  }

  expect_printed(given, [
    "SO₂: peak 301.4 µg/m³ in column 118, row 41 (x 680 m, y -10 m), over the limit of 196",
    "NO₂: peak 30.14 µg/m³ in column 118, row 41 (x 680 m, y -10 m), within the limit of 188",
    "PM₁₀: peak 6.18 µg/m³ in column 93, row 42 (x 430 m, y -20 m)",
    "1. School (x 800 m, y 290 m)",
    "  SO₂: 0.003291 µg/m³, within the limit of 196 (Boilers 90%, Kiln 10%)",
    "  SO₂ at worst: 286.1 µg/m³ in a wind from 250°, over the limit of 196"
      + " (Boilers 68%, Kiln 32%)",
    "  NO₂: under 0.001 µg/m³",
    "  NO₂ at worst: 28.61 µg/m³ in a wind from 250°, within the limit of 188"
      + " (Boilers 68%, Kiln 32%)",
    "  PM₁₀: under 0.001 µg/m³",
    "  PM₁₀ at worst: 3.848 µg/m³ in a wind from 249° (Kiln 100%)",
    "2. Farm (x -300 m, y 40 m)",
    "  SO₂: zero",
    "  SO₂ at worst: 134.1 µg/m³ in a wind from 101°, within the limit of 196"
      + " (Kiln 92%, Boilers 8%)",
    "  NO₂: zero",
    "  NO₂ at worst: 13.41 µg/m³ in a wind from 101°, within the limit of 188"
      + " (Kiln 92%, Boilers 8%)",
    "  PM₁₀: zero",
    "  PM₁₀ at worst: 4.94 µg/m³ in a wind from 101° (Kiln 100%)",
  ])
}

test "a peak that's a trace has no position or verdict, and isn't called zero" with scenarios {
  given = SiteFile {
    wind: `{"speed": 5, "from": 270, "stability": "D"}`,
    pollutants: with_lead,
    stacks: [`{"name": "Boilers", "x": 0, "y": 0, "height": 50, "rates": [10, 2e-05, 0]}`],
    grid: `{"cell_size": 10, "downwind": 2000, "crosswind": 400}`,
    places: [`{"name": "Clinic", "x": 700, "y": 300}`],
  }

  expect_printed(given, [
    "SO₂: peak 96.87 µg/m³ in column 131, row 40 (x 810 m, y 0 m), within the limit of 196",
    "Lead: under 0.001 µg/m³ in every cell",
    "PM₁₀: zero in every cell",
    "1. Clinic (x 700 m, y 300 m)",
    "  SO₂: under 0.001 µg/m³",
    "  SO₂ at worst: 96.2 µg/m³ in a wind from 247°, within the limit of 196 (Boilers 100%)",
    "  Lead: under 0.001 µg/m³",
    "  Lead at worst: under 0.001 µg/m³",
    "  PM₁₀: zero",
    "  PM₁₀ at worst: zero",
  ])
}

test "a trace goes by the exact amount, and not by the rounded one" with scenarios {
  given = SiteFile {
    wind: `{"speed": 5, "from": 270, "stability": "D"}`,
    stacks: [
      `{"name": "Mill", "x": 0, "y": 0, "height": 30, "rates": [0.000105114, 0.000105118, 3.15347e-05]}`,
    ],
    grid: `{"cell_size": 10, "downwind": 2000, "crosswind": 200}`,
    places: [`{"name": "Park", "x": 1500, "y": 0}`],
  }

  expect_printed(given, [
    "SO₂: peak 0.003248 µg/m³ in column 93, row 20 (x 430 m, y 0 m)",
    "NO₂: peak 0.003248 µg/m³ in column 93, row 20 (x 430 m, y 0 m)",
    "PM₁₀: under 0.001 µg/m³ in every cell",
    "1. Park (x 1500 m, y 0 m)",
    "  SO₂: under 0.001 µg/m³",
    "  SO₂ at worst: under 0.001 µg/m³",
    "  NO₂: 0.001 µg/m³ (Mill 100%)",
    "  NO₂ at worst: 0.001 µg/m³ in a wind from 270° (Mill 100%)",
    "  PM₁₀: under 0.001 µg/m³",
    "  PM₁₀ at worst: under 0.001 µg/m³",
  ])
}

test "a peak that's a trace has no remark about the edge" with scenarios {
  given = SiteFile {
    wind: `{"speed": 5, "from": 270, "stability": "D"}`,
    stacks: [`{"x": 0, "y": 0, "height": 30, "rates": [3.2641e-05, 3.26423e-05, 1.63208e-05]}`],
    grid: `{"cell_size": 10, "downwind": 400, "crosswind": 100}`,
  }

  expect_printed(given, [
    "SO₂: under 0.001 µg/m³ in every cell",
    "NO₂: peak 0.001 µg/m³ in column 90, row 10"
      + " (x 400 m, y 0 m); that's on the grid's edge, so it may be higher outside",
    "PM₁₀: under 0.001 µg/m³ in every cell",
  ])
}

test "a larger spot is warned of after a peak that's a trace" with scenarios {
  given = SiteFile {
    wind: `{"speed": 2, "from": 270, "stability": "F"}`,
    pollutants: [
      `{"name": "SO₂", "limit": 196}`,
      `{"name": "NO₂", "limit": 188}`,
      `{"name": "Mercury"}`,
    ],
    stacks: [`{"x": 0, "y": 0, "height": 90, "rates": [200, 40, 0.0001]}`],
    grid: `{"cell_size": 10, "downwind": 800, "crosswind": 200}`,
  }

  expect_printed(given, [
    "SO₂: under 0.001 µg/m³ in every cell"
      + "; but the grid misses 231.1 µg/m³ (x 13000 m, y 0 m), over the limit of 196",
    "NO₂: under 0.001 µg/m³ in every cell"
      + "; but the grid misses 46.21 µg/m³ (x 13000 m, y 0 m), within the limit of 188",
    "Mercury: under 0.001 µg/m³ in every cell",
  ])
}

test "a spot that's a trace causes no warning" with scenarios {
  given = SiteFile {
    wind: `{"speed": 5, "from": 270, "stability": "D"}`,
    pollutants: with_lead,
    stacks: [`{"x": 3000, "y": 0, "height": 40, "rates": [8, 3e-05, 0]}`],
    grid: `{"cell_size": 10, "downwind": 1000, "crosswind": 200}`,
  }

  expect_printed(given, [
    "SO₂: zero in every cell"
      + "; but the grid misses 129.5 µg/m³ (x 3610 m, y 0 m), within the limit of 196",
    "Lead: zero in every cell",
    "PM₁₀: zero in every cell",
  ])
}

// 8 g/s from such a stack gives 129.5 µg/m³ at 610 m, as above, and this is a millionth of that.
test "an amount that's over its limit is shown in full, however small" with scenarios {
  given = SiteFile {
    wind: `{"speed": 5, "from": 270, "stability": "D"}`,
    pollutants: [
      `{"name": "a", "limit": 0.0001}`,
      `{"name": "b", "limit": 0.0001}`,
      `{"name": "c", "limit": 0.0001}`,
    ],
    stacks: [
      `{"name": "Near", "x": 0, "y": 0, "height": 40, "rates": [8e-6, 8e-7, 0]}`,
      `{"name": "Far", "x": 0, "y": 9000, "height": 40, "rates": [0, 8e-6, 8e-6]}`,
    ],
    grid: `{"cell_size": 10, "downwind": 1000, "crosswind": 200}`,
    places: [`{"name": "Farm", "x": 0, "y": -610}`],
  }

  expect_printed(given, [
    "a: peak 0.0001295 µg/m³ in column 111, row 20 (x 610 m, y 0 m), over the limit of 0.0001",
    "b: peak 1.295e-05 µg/m³ in column 111, row 20 (x 610 m, y 0 m), within the limit of 0.0001"
      + "; but the grid misses 0.0001295 µg/m³ (x 610 m, y 9000 m), over the limit of 0.0001",
    "c: zero in every cell"
      + "; but the grid misses 0.0001295 µg/m³ (x 610 m, y 9000 m), over the limit of 0.0001",
    "1. Farm (x 0 m, y -610 m)",
    "  a: zero",
    "  a at worst: 0.0001295 µg/m³ in a wind from 0°, over the limit of 0.0001 (Near 100%)",
    "  b: zero",
    "  b at worst: 1.904e-05 µg/m³ in a wind from 0°, within the limit of 0.0001"
      + " (Near 68%, Far 32%)",
    "  c: zero",
    "  c at worst: 6.087e-06 µg/m³ in a wind from 0°, within the limit of 0.0001 (Far 100%)",
  ])
}

test "a dioxin that's close to its limit is shown in full" with scenarios {
  given = SiteFile {
    wind: `{"speed": 5, "from": 270, "stability": "D"}`,
    pollutants: [
      `{"name": "Dioxins", "thresholds": [1e-09, 1e-08, 5e-08], "limit": 1e-07}`,
      `{"name": "Cr⁶⁺", "limit": 0.0002}`,
      `{"name": "Cadmium", "limit": 0.005}`,
    ],
    stacks: [
      `{"name": "Incinerator", "x": 0, "y": 0, "height": 50, "rates": [1.03e-08, 2.5e-05, 2e-06]}`,
    ],
    grid: `{"cell_size": 10, "downwind": 2000, "crosswind": 400}`,
    places: [`{"name": "School", "x": 900, "y": 250}`, `{"name": "Farm", "x": -600, "y": 40}`],
  }

  expect_printed(given, [
    "Dioxins: peak 9.977e-08 µg/m³ in column 131, row 40 (x 810 m, y 0 m)"
      + ", within the limit of 1e-7",
    "Cr⁶⁺: peak 0.0002422 µg/m³ in column 131, row 40 (x 810 m, y 0 m), over the limit of 0.0002",
    "Cadmium: under 1% of the limit in every cell",
    "1. School (x 900 m, y 250 m)",
    "  Dioxins: under 1% of the limit",
    "  Dioxins at worst: 9.7e-08 µg/m³ in a wind from 254°"
      + ", within the limit of 1e-7 (Incinerator 100%)",
    "  Cr⁶⁺: under 1% of the limit",
    "  Cr⁶⁺ at worst: 0.0002354 µg/m³ in a wind from 254°"
      + ", over the limit of 0.0002 (Incinerator 100%)",
    "  Cadmium: under 1% of the limit",
    "  Cadmium at worst: under 1% of the limit",
    "2. Farm (x -600 m, y 40 m)",
    "  Dioxins: zero",
    "  Dioxins at worst: 8.629e-08 µg/m³ in a wind from 94°"
      + ", within the limit of 1e-7 (Incinerator 100%)",
    "  Cr⁶⁺: zero",
    "  Cr⁶⁺ at worst: 0.0002094 µg/m³ in a wind from 94°"
      + ", over the limit of 0.0002 (Incinerator 100%)",
    "  Cadmium: zero",
    "  Cadmium at worst: under 1% of the limit",
  ])
}

test "only a limit below 0.1 changes what a trace is, in a peak or a warning" with scenarios {
  given = SiteFile {
    wind: `{"speed": 2, "from": 270, "stability": "F"}`,
    pollutants: [
      `{"name": "Lead", "limit": 0.1}`,
      `{"name": "Nickel", "limit": 0.02}`,
      `{"name": "Arsenic", "limit": 0.006}`,
    ],
    stacks: [`{"name": "Furnace", "x": 0, "y": 0, "height": 90, "rates": [0.0006, 0.0006, 4e-05]}`],
    grid: `{"cell_size": 10, "downwind": 800, "crosswind": 200}`,
  }

  expect_printed(given, [
    "Lead: under 0.001 µg/m³ in every cell",
    "Nickel: under 1% of the limit in every cell"
      + "; but the grid misses 0.0006932 µg/m³ (x 13000 m, y 0 m), within the limit of 0.02",
    "Arsenic: under 1% of the limit in every cell",
  ])
}

test "long names are printed whole" with scenarios {
  given = SiteFile {
    title: `"Within the limit ≠ safe"`,
    wind: `{"speed": 5, "from": 270, "stability": "D"}`,
    pollutants: [
      `{"name": "Sulphur dioxide, SO₂ (1-hour mean)", "limit": 350}`,
      `{"name": "Particulate matter, PM₁₀ (24-hour mean)", "limit": 50}`,
      `{"name": "Fine particulate matter (PM₂.₅)", "limit": 35}`,
    ],
    stacks: [`{"name": "Boilers", "x": 0, "y": 0, "height": 50, "rates": [20, 6, 3]}`],
    grid: `{"cell_size": 10, "downwind": 2000, "crosswind": 400}`,
    places: [
      `{"name": "St Mary's Primary School, Lower Site (north)", "x": 900, "y": 60}`,
      `{"name": "St Mary's Primary School, Lower Site (south)", "x": 900, "y": -200}`,
    ],
  }

  expect_printed(given, [
    "Sulphur dioxide, SO₂ (1-hour mean): peak 193.7 µg/m³ in column 131, row 40 (x 810 m, y 0 m)"
      + ", within the limit of 350",
    "Particulate matter, PM₁₀ (24-hour mean): peak 58.12 µg/m³ in column 131, row 40 (x 810 m, y 0 m)"
      + ", over the limit of 50",
    "Fine particulate matter (PM₂.₅): peak 29.06 µg/m³ in column 131, row 40 (x 810 m, y 0 m)"
      + ", within the limit of 35",
    "1. St Mary's Primary School, Lower Site (north) (x 900 m, y 60 m)",
    "  Sulphur dioxide, SO₂ (1-hour mean): 131.1 µg/m³, within the limit of 350 (Boilers 100%)",
    "  Sulphur dioxide, SO₂ (1-hour mean) at worst: 191.1 µg/m³ in a wind from 266°"
      + ", within the limit of 350 (Boilers 100%)",
    "  Particulate matter, PM₁₀ (24-hour mean): 39.33 µg/m³"
      + ", within the limit of 50 (Boilers 100%)",
    "  Particulate matter, PM₁₀ (24-hour mean) at worst: 57.34 µg/m³ in a wind from 266°"
      + ", over the limit of 50 (Boilers 100%)",
    "  Fine particulate matter (PM₂.₅): 19.66 µg/m³, within the limit of 35 (Boilers 100%)",
    "  Fine particulate matter (PM₂.₅) at worst: 28.67 µg/m³ in a wind from 266°"
      + ", within the limit of 35 (Boilers 100%)",
    "2. St Mary's Primary School, Lower Site (south) (x 900 m, y -200 m)",
    "  Sulphur dioxide, SO₂ (1-hour mean): 2.855 µg/m³, within the limit of 350 (Boilers 100%)",
    "  Sulphur dioxide, SO₂ (1-hour mean) at worst: 189.1 µg/m³ in a wind from 283°"
      + ", within the limit of 350 (Boilers 100%)",
    "  Particulate matter, PM₁₀ (24-hour mean): 0.8565 µg/m³"
      + ", within the limit of 50 (Boilers 100%)",
    "  Particulate matter, PM₁₀ (24-hour mean) at worst: 56.73 µg/m³ in a wind from 283°"
      + ", over the limit of 50 (Boilers 100%)",
    "  Fine particulate matter (PM₂.₅): 0.4283 µg/m³, within the limit of 35 (Boilers 100%)",
    "  Fine particulate matter (PM₂.₅) at worst: 28.37 µg/m³ in a wind from 283°"
      + ", within the limit of 35 (Boilers 100%)",
  ])
}

test "a place with a blank name is refused, and so is a 51st" with scenarios {
  with_tool(kiln, () => {
    blank: List<Text> = [`{"name": "School", "x": 800, "y": 0}`, `{"name": "  ", "x": 900, "y": 0}`]
    houses = List.filled_by(51, i => "\{\"name\": \"House {i + 1}\", \"x\": {i + 1}00, \"y\": 0}")
    for (places, complaint) in [
      (blank, `"places[1].name": can't be blank`),
      (houses, `"places": can list at most 50`),
    ] {
      write_file("site.json", SiteFile { ..kiln, places }.text())
      expect run_command("site.json map.ppm")
        == CommandResult { exit_code: 2, stderr: "plume: site.json: {complaint}\n" }
    }

    expect read_file_bytes("map.ppm") is none
  })
}

test "a mistake in the command is refused, and help isn't a mistake" with scenarios {
  with_tool(kiln, () => {
    for wrong in ["", "site.json", "site.json map.ppm more", "site.json map.ppm --fast"] {
      run = run_command(wrong)
      expect run.exit_code == 2 and run.stdout == "" and run.stderr.starts_with("plume: ")
    }

    help = run_command("site.json map.ppm --help")
    expect help.exit_code == 0 and help.stdout.starts_with("usage: plume SCENARIO MAP")
    expect read_file_bytes("map.ppm") is none
  })
}

test "a scenario that's missing or wrong is refused" with scenarios {
  with_tool(kiln, () => {
    expect run_command("none.json map.ppm")
      == CommandResult { exit_code: 2, stderr: "plume: \"none.json\": no such file or folder\n" }

    write_file("site.json", kiln.text().replace("180", "400"))
    expect run_command("site.json map.ppm") == CommandResult {
      exit_code: 2,
      stderr: "plume: site.json: \"wind.from\": must be from 0 to 360 degrees\n",
    }

    expect read_file_bytes("map.ppm") is none
  })
}

test "the file has three bytes for each pixel that its header declares" with scenarios {
  with_tool(kiln, () => {
    expect run_command("site.json map.ppm").exit_code == 0
    file = read_file_bytes("map.ppm") else panic("there's no map")
    [magic, size, depth, ..] = file[..30].split('\n').list() else panic("there's no header")
    [width, height] = size.words().filter_map(word => word.to_int()) else panic("there's no size")
    expect magic == "P6".bytes and depth == "255".bytes
    expect file.size == "P6\n{width} {height}\n255\n".size + 3 * width * height
  })
}

test "the scenario's picture replaces an older and longer file" with scenarios {
  with_tool(kiln, () => {
    given = scenario.parse(kiln.text())
    picture = poster.draw(given, air_map.compute(given.stacks, given.wind, given.grid)).to_ppm()
    write_file("map.ppm", concat(["P6", List.filled(picture.size, u8(0))]))
    expect run_command("site.json map.ppm").exit_code == 0
    is_that_picture = read_file_bytes("map.ppm") == picture
    expect is_that_picture
  })
}

test "the scenario is never overwritten" with scenarios {
  with_tool(kiln, () => {
    expect run_command("site.json ./site.json")
      == CommandResult { exit_code: 2, stderr: "plume: the map would overwrite the scenario\n" }
    expect read_file("site.json") == kiln.text()
  })
}

test "another scenario, or notes with a picture's name, aren't overwritten" with scenarios {
  (name, contents): (Str, Text) =
    each(("b.json", kiln.text()), ("notes.ppm", "Points to raise at the meeting\n"))
  with_tool(kiln, () => {
    write_file(name, contents)
    expect run_command("site.json {name}") == CommandResult {
      exit_code: 2,
      stderr: "plume: the map would overwrite {name}, which isn't a PPM\n",
    }

    expect read_file(name) == contents
  })
}

test "a file is replaced just when it's empty or begins with P6" (rest: List<u8>) with scenarios {
  set_time_limit(120s)
  with_tool(small_site, () => {
    for start in ["", "P", "P6", "P3", "p6", " P6"] {
      before = concat([start, rest])
      write_file("map.ppm", before)
      run = run_command("site.json map.ppm")
      after = read_file_bytes("map.ppm") else panic("the file is gone")
      if before.is_empty() or before.starts_with("P6") {
        expect run.exit_code == 0 and after.size > 1_000_000
      } else {
        expect run.exit_code == 2 and run.stdout == "" and after == before
      }
    }
  })
}

test "a file that can be written but not read is kept" with scenarios {
  contents = each("", "P6 of an older map", "Notes")
  with_tool(kiln, () => {
    write_file("map.ppm", contents)
    file_details.chmod("map.ppm", 0o200)
    run = run_command("site.json map.ppm")
    expect run.exit_code == 3 and run.stdout == ""
    expect read_file("map.ppm") == contents
  })
}

test "a map that can't be saved is reported" with scenarios {
  with_tool(kiln, () => {
    expect run_command("site.json none/map.ppm") == CommandResult {
      exit_code: 3,
      stderr: "plume: the map wasn't saved: \"none/map.ppm\": no such file or folder\n",
    }
  })
}

test "an older map is replaced whole or not at all" with scenarios {
  set_time_limit(120s)
  with_tool(small_site, () => {
    write_file("map.ppm", "P6 of an older map")
    scenarios.check_all_or_nothing("site.json map.ppm")
  })
}
