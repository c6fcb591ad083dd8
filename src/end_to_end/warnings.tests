// The warnings of air that the grid misses, and of air off the map that's over a limit.
import server/scenarios { run_command }
import ../main { expect_printed, with_tool }
import ./site_files { SiteFile, kiln, riverside, three_limits, two_limits }

test "a grid that finds the worst air gets no warning" with scenarios {
  set_time_limit(120s)
  expect_printed(SiteFile { ..riverside, places: [] }, [
    "SO₂: peak 269.9 µg/m³ in column 231, row 140 (x 615 m, y 224 m), over the limit of 196",
    "NO₂: peak 164.8 µg/m³ in column 239, row 80 (x 550 m, y 520 m), within the limit of 188",
    "PM₁₀: peak 201.7 µg/m³ in column 255, row 199 (x 829 m, y -12 m), over the limit of 150",
  ])
}

test "it warns of a grid that stops short of the peak" with scenarios {
  (downwind, line): (Str, Text) = each(
    (
      "500",
      "SO₂: peak 632.8 µg/m³ in column 7, row 3 (x 30 m, y 570 m)"
        + "; but the grid misses 968.7 µg/m³ (x 30 m, y 880 m)",
    ),
    (
      "800",
      "SO₂: peak 968.3 µg/m³ in column 10, row 3 (x 30 m, y 870 m)"
        + "; that's on the grid's edge, so it may be higher outside",
    ),
  )

  with_tool(SiteFile { ..kiln, grid: kiln.grid.replace("2000", downwind) }, () => {
    expect run_command("site.json map.ppm").stdout.lines()[0] == line
  })
}

test "it warns of air that's over the limit beyond the grid" with scenarios {
  set_time_limit(120s)
  given = SiteFile {
    wind: `{"speed": 3, "from": 270, "stability": "F"}`,
    pollutants: two_limits,
    stacks: [
      `{"x": 0, "y": 0, "height": 100, "rates": [1000, 0, 0]}`,
      `{"x": 0, "y": 400, "height": 10, "rates": [0.6, 0.2, 0.1]}`,
    ],
  }

  expect_printed(given, [
    "SO₂: peak 166.9 µg/m³ in column 199, row 60 (x 495 m, y 400 m), within the limit of 196"
      + "; but the grid misses 467.3 µg/m³ (x 16000 m, y 0 m), over the limit of 196",
    "NO₂: peak 55.64 µg/m³ in column 199, row 60 (x 495 m, y 400 m), within the limit of 188",
    "PM₁₀: peak 27.82 µg/m³ in column 199, row 60 (x 495 m, y 400 m)",
  ])
}

test "it warns of a plume that passes between two rows" with scenarios {
  given = SiteFile {
    wind: `{"speed": 3, "from": 270, "stability": "F"}`,
    pollutants: two_limits,
    stacks: [`{"x": 0, "y": 45, "height": 10, "rates": [1, 0.5, 0.2]}`],
    grid: `{"cell_size": 100}`,
  }

  expect_printed(given, [
    "SO₂: peak 81.01 µg/m³ in column 15, row 7 (x 1000 m, y 0 m), within the limit of 196"
      + "; but the grid misses 278.2 µg/m³ (x 490 m, y 45 m), over the limit of 196",
    "NO₂: peak 40.5 µg/m³ in column 15, row 7 (x 1000 m, y 0 m), within the limit of 188"
      + "; but the grid misses 139.1 µg/m³ (x 490 m, y 45 m), within the limit of 188",
    "PM₁₀: peak 16.2 µg/m³ in column 15, row 7 (x 1000 m, y 0 m)"
      + "; but the grid misses 55.64 µg/m³ (x 490 m, y 45 m)",
  ])
}

test "it warns of a site that's nowhere near the grid" with scenarios {
  set_time_limit(120s)
  given = SiteFile {
    wind: `{"speed": 5, "from": 180, "stability": "D"}`,
    pollutants: [`{"name": "SO₂", "limit": 196}`, `{"name": "NO₂"}`, `{"name": "PM₁₀"}`],
    stacks: [`{"x": 512000, "y": 4182000, "height": 50, "rates": [100, 50, 0]}`],
  }

  expect_printed(given, [
    "SO₂: zero in every cell"
      + "; but the grid misses 968.7 µg/m³ (x 512000 m, y 4182810 m), over the limit of 196",
    "NO₂: zero in every cell" + "; but the grid misses 484.3 µg/m³ (x 512000 m, y 4182810 m)",
    "PM₁₀: zero in every cell",
  ])
}

test "it warns of a spot that's barely higher only if that takes it over the limit" with scenarios {
  given = SiteFile {
    wind: `{"speed": 2, "from": 270, "stability": "D"}`,
    pollutants: three_limits,
    stacks: [`{"x": 0, "y": 0, "height": 20, "rates": [1.0468, 0.9, 1.2]}`],
    grid: `{"cell_size": 175}`,
  }

  expect_printed(given, [
    "SO₂: peak 178.3 µg/m³ in column 5, row 4 (x 350 m, y 0 m), within the limit of 196"
      + "; but the grid misses 196.03 µg/m³ (x 270 m, y 0 m), over the limit of 196",
    "NO₂: peak 153.3 µg/m³ in column 5, row 4 (x 350 m, y 0 m), within the limit of 188",
    "PM₁₀: peak 204.3 µg/m³ in column 5, row 4 (x 350 m, y 0 m), over the limit of 150",
  ])
}

// The farm is over both limits, but only NO₂ is still over at the first spot beyond it.
test "a place on the outer side of the last cell is on the map" with scenarios {
  given = SiteFile {
    wind: `{"speed": 4, "from": 270, "stability": "D"}`,
    pollutants: two_limits,
    stacks: [`{"name": "Kiln", "x": 0, "y": 0, "height": 30, "rates": [10.6, 12, 1]}`],
    grid: `{"cell_size": 100, "downwind": 1000, "crosswind": 300}`,
    places: [`{"name": "Farm", "x": 1050, "y": 0}`],
  }

  expect_printed(given, [
    "SO₂: peak 405.9 µg/m³ in column 9, row 3 (x 400 m, y 0 m), over the limit of 196",
    "NO₂: peak 459.5 µg/m³ in column 9, row 3 (x 400 m, y 0 m), over the limit of 188"
      + "; off the map it reaches 214.5 µg/m³ (x 1100 m, y 0 m), over the limit of 188",
    "PM₁₀: peak 38.29 µg/m³ in column 9, row 3 (x 400 m, y 0 m)",
    "1. Farm (x 1050 m, y 0 m)",
    "  SO₂: 200.8 µg/m³, over the limit of 196 (Kiln 100%)",
    "  SO₂ at worst: 200.8 µg/m³ in a wind from 270°, over the limit of 196 (Kiln 100%)",
    "  NO₂: 227.3 µg/m³, over the limit of 188 (Kiln 100%)",
    "  NO₂ at worst: 227.3 µg/m³ in a wind from 270°, over the limit of 188 (Kiln 100%)",
    "  PM₁₀: 18.94 µg/m³ (Kiln 100%)",
    "  PM₁₀ at worst: 18.94 µg/m³ in a wind from 270° (Kiln 100%)",
  ])
}

test "a warning gives the stacks' total, and its place on a turned plan" with scenarios {
  given = SiteFile {
    wind: `{"speed": 2.5, "from": 290, "stability": "E"}`,
    pollutants: three_limits,
    stacks: [
      `{"x": 0, "y": 0, "height": 80, "rates": [120, 30, 0]}`,
      `{"x": 300, "y": 120, "height": 60, "rates": [40, 45, 0]}`,
      `{"x": -100, "y": -400, "height": 6, "rates": [0, 0, 0.2]}`,
    ],
    grid: `{"cell_size": 50, "downwind": 1500, "rotation": 40}`,
  }

  expect_printed(given, [
    "SO₂: peak 417 µg/m³ in column 40, row 14 (x 1410 m, y 513 m), over the limit of 196"
      + "; but the grid misses 817.9 µg/m³ (x 2631 m, y 958 m), over the limit of 196",
    "NO₂: peak 284 µg/m³ in column 40, row 14 (x 1410 m, y 513 m), over the limit of 188"
      + "; but the grid misses 502.7 µg/m³ (x 2367 m, y 872 m), over the limit of 188",
    "PM₁₀: peak 172.8 µg/m³ in column 9, row 21 (x 73 m, y -346 m), over the limit of 150"
      + "; but the grid misses 250.8 µg/m³ (x 41 m, y -349 m), over the limit of 150",
  ])
}

test "it warns of a place between two plumes that's over the limit" with scenarios {
  given = SiteFile {
    wind: `{"speed": 3, "from": 270, "stability": "D"}`,
    pollutants: two_limits,
    stacks: [
      `{"name": "North", "x": 0, "y": 70, "height": 60, "rates": [13.8, 5, 1]}`,
      `{"name": "South", "x": 0, "y": -70, "height": 60, "rates": [12.65, 5.5, 0]}`,
    ],
    grid: `{"y": 100, "cell_size": 200}`,
    places: [`{"name": "Clinic", "x": 1250, "y": 2}`],
  }

  expect_printed(given, [
    "SO₂: peak 160.1 µg/m³ in column 10, row 4 (x 1400 m, y 100 m), within the limit of 196"
      + "; but the grid misses 203.7 µg/m³ (x 1250 m, y 2 m), over the limit of 196",
    "NO₂: peak 63.69 µg/m³ in column 10, row 5 (x 1400 m, y -100 m), within the limit of 188"
      + "; but the grid misses 80.75 µg/m³ (x 1250 m, y 2 m), within the limit of 188",
    "PM₁₀: peak 9.735 µg/m³ in column 9, row 4 (x 1200 m, y 100 m)",
    "1. Clinic (x 1250 m, y 2 m)",
    "  SO₂: 203.7 µg/m³, over the limit of 196 (North 53%, South 47%)",
    "  SO₂ at worst: 203.7 µg/m³ in a wind from 270°, over the limit of 196"
      + " (North 53%, South 47%)",
    "  NO₂: 80.75 µg/m³, within the limit of 188 (South 52%, North 48%)",
    "  NO₂ at worst: 80.75 µg/m³ in a wind from 270°, within the limit of 188"
      + " (South 52%, North 48%)",
    "  PM₁₀: 7.817 µg/m³ (North 100%)",
    "  PM₁₀ at worst: 10.13 µg/m³ in a wind from 273° (North 100%)",
  ])
}

test "a small patch over the limit doesn't silence the warning of a plume off the map"
    with scenarios {
  set_time_limit(120s)
  given = SiteFile {
    wind: `{"speed": 3, "from": 270, "stability": "F"}`,
    pollutants: two_limits,
    stacks: [
      `{"name": "Smelter", "x": 0, "y": 0, "height": 100, "rates": [1000, 100, 20]}`,
      `{"name": "Vent", "x": 0, "y": 400, "height": 10, "rates": [2, 1, 0.1]}`,
    ],
  }

  expect_printed(given, [
    "SO₂: peak 556.4 µg/m³ in column 199, row 60 (x 495 m, y 400 m), over the limit of 196"
      + "; off the map it reaches 472.3 µg/m³ (x 16000 m, y 0 m), over the limit of 196",
    "NO₂: peak 278.2 µg/m³ in column 199, row 60 (x 495 m, y 400 m), over the limit of 188",
    "PM₁₀: peak 27.82 µg/m³ in column 199, row 60 (x 495 m, y 400 m)",
  ])
}

test "a spot off the map is named after one that the grid misses, but never twice" with scenarios {
  given = SiteFile {
    wind: `{"speed": 3, "from": 270, "stability": "F"}`,
    pollutants: two_limits,
    stacks: [
      `{"name": "Smelter", "x": 0, "y": 0, "height": 100, "rates": [1000, 1200, 20]}`,
      `{"name": "Vent", "x": 0, "y": 440, "height": 10, "rates": [3, 0.5, 0.1]}`,
    ],
    grid: `{"cell_size": 100}`,
  }

  expect_printed(given, [
    "SO₂: peak 281.6 µg/m³ in column 14, row 3 (x 900 m, y 400 m), over the limit of 196"
      + "; but the grid misses 834.5 µg/m³ (x 490 m, y 440 m), over the limit of 196"
      + "; off the map it reaches 474.7 µg/m³ (x 16000 m, y 0 m), over the limit of 196",
    "NO₂: peak 135.3 µg/m³ in column 50, row 7 (x 4500 m, y 0 m), within the limit of 188"
      + "; but the grid misses 559.8 µg/m³ (x 16000 m, y 0 m), over the limit of 188",
    "PM₁₀: peak 9.386 µg/m³ in column 14, row 3 (x 900 m, y 400 m)"
      + "; but the grid misses 27.82 µg/m³ (x 490 m, y 440 m)",
  ])
}

test "a place that's off the map and over the limit is warned of" with scenarios {
  given = SiteFile {
    wind: `{"speed": 4, "from": 200, "stability": "D"}`,
    pollutants: two_limits,
    stacks: [`{"name": "Kiln", "x": 0, "y": 0, "height": 30, "rates": [40, 10, 2]}`],
    grid: `{"rotation": 20, "cell_size": 10, "downwind": 1500, "crosswind": 300}`,
    places: [`{"name": "Clinic", "x": 0, "y": 1540}`],
  }

  expect_printed(given, [
    "SO₂: peak 1545 µg/m³ in column 93, row 30 (x 0 m, y 430 m), over the limit of 196"
      + "; off the map it reaches 459 µg/m³ (x 0 m, y 1540 m), over the limit of 196",
    "NO₂: peak 386.2 µg/m³ in column 93, row 30 (x 0 m, y 430 m), over the limit of 188",
    "PM₁₀: peak 77.25 µg/m³ in column 93, row 30 (x 0 m, y 430 m)",
    "1. Clinic (x 0 m, y 1540 m)",
    "  SO₂: 459 µg/m³, over the limit of 196 (Kiln 100%)",
    "  SO₂ at worst: 459 µg/m³ in a wind from 200°, over the limit of 196 (Kiln 100%)",
    "  NO₂: 114.8 µg/m³, within the limit of 188 (Kiln 100%)",
    "  NO₂ at worst: 114.8 µg/m³ in a wind from 200°, within the limit of 188 (Kiln 100%)",
    "  PM₁₀: 22.95 µg/m³ (Kiln 100%)",
    "  PM₁₀ at worst: 22.95 µg/m³ in a wind from 200° (Kiln 100%)",
  ])
}

test "either warning takes the place of the remark about the edge" with scenarios {
  given = SiteFile {
    wind: `{"speed": 4, "from": 270, "stability": "D"}`,
    pollutants: three_limits,
    stacks: [
      `{"x": 0, "y": 0, "height": 90, "rates": [80, 0, 0]}`,
      `{"x": 0, "y": 300, "height": 45, "rates": [0, 20, 0]}`,
      `{"x": 0, "y": -300, "height": 15, "rates": [0, 0, 2]}`,
    ],
    grid: `{"cell_size": 10, "downwind": 650}`,
  }

  expect_printed(given, [
    "SO₂: peak 23.68 µg/m³ in column 115, row 70 (x 650 m, y 0 m), within the limit of 196"
      + "; but the grid misses 236.9 µg/m³ (x 1900 m, y 0 m), over the limit of 196",
    "NO₂: peak 305.7 µg/m³ in column 115, row 40 (x 650 m, y 300 m), over the limit of 188"
      + "; off the map it reaches 309.1 µg/m³ (x 710 m, y 300 m), over the limit of 188",
    "PM₁₀: peak 345.7 µg/m³ in column 70, row 100 (x 200 m, y -300 m), over the limit of 150",
  ])
}

test "a place that's over the limit only in another wind causes no warning" with scenarios {
  given = SiteFile {
    wind: `{"speed": 4, "from": 90.5, "stability": "C"}`,
    pollutants: two_limits,
    stacks: [
      `{"name": "A", "x": 0, "y": 0, "height": 40, "rates": [6, 3, 0]}`,
      `{"name": "B", "x": 10, "y": 250, "height": 40, "rates": [6, 0, 1]}`,
    ],
    grid: `{"cell_size": 10, "downwind": 2000}`,
    places: [`{"name": "Park", "x": 35, "y": 600}`],
  }

  expect_printed(given, [
    "SO₂: peak 156.9 µg/m³ in column 86, row 95 (x -358 m, y 253 m), within the limit of 196",
    "NO₂: peak 78.44 µg/m³ in column 86, row 70 (x -360 m, y 3 m), within the limit of 188",
    "PM₁₀: peak 26.15 µg/m³ in column 86, row 95 (x -358 m, y 253 m)",
    "1. Park (x 35 m, y 600 m)",
    "  SO₂: zero",
    "  SO₂ at worst: 266.8 µg/m³ in a wind from 183.5°, over the limit of 196 (B 58%, A 42%)",
    "  NO₂: zero",
    "  NO₂ at worst: 55.52 µg/m³ in a wind from 183.5°, within the limit of 188 (A 100%)",
    "  PM₁₀: zero",
    "  PM₁₀ at worst: 26.02 µg/m³ in a wind from 184.5° (B 100%)",
  ])
}
