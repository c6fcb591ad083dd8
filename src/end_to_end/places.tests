// What's printed about each place, in the given wind and in the worst.
import server/scenarios
import ../main { expect_printed }
import ./site_files { SiteFile, riverside, two_limits }

test "it says what reaches each place, from which stack, and in the worst wind" with scenarios {
  set_time_limit(120s)
  expect_printed(riverside, [
    "SO₂: peak 269.9 µg/m³ in column 231, row 140 (x 615 m, y 224 m), over the limit of 196",
    "NO₂: peak 164.8 µg/m³ in column 239, row 80 (x 550 m, y 520 m), within the limit of 188",
    "PM₁₀: peak 201.7 µg/m³ in column 255, row 199 (x 829 m, y -12 m), over the limit of 150",
    "1. School (x 420 m, y 820 m)",
    "  SO₂: under 0.001 µg/m³",
    "  SO₂ at worst: 312.5 µg/m³ in a wind from 208°, over the limit of 196"
      + " (Boilers 72%, Lime kiln 28%)",
    "  NO₂: under 0.001 µg/m³",
    "  NO₂ at worst: 229.2 µg/m³ in a wind from 209°, over the limit of 188"
      + " (Lime kiln 65%, Boilers 35%)",
    "  PM₁₀: under 0.001 µg/m³",
    "  PM₁₀ at worst: 57.09 µg/m³ in a wind from 210°, within the limit of 150"
      + " (Lime kiln 83%, Boilers 17%)",
    "2. Mill Lane (x 1500 m, y 600 m)",
    "  SO₂: 113.2 µg/m³, within the limit of 196 (Boilers 95%, Lime kiln 5%)",
    "  SO₂ at worst: 115.9 µg/m³ in a wind from 249°, within the limit of 196"
      + " (Boilers 97%, Lime kiln 3%)",
    "  NO₂: 48.82 µg/m³, within the limit of 188 (Boilers 83%, Lime kiln 17%)",
    "  NO₂ at worst: 49.04 µg/m³ in a wind from 251°, within the limit of 188"
      + " (Boilers 77%, Lime kiln 23%)",
    "  PM₁₀: 7.836 µg/m³, within the limit of 150 (Boilers 65%, Lime kiln 33%, Dryer 2%)",
    "  PM₁₀ at worst: 24.22 µg/m³ in a wind from 232°, within the limit of 150 (Dryer 100%)",
    "3. Care home (x -650 m, y -200 m)",
    "  SO₂: zero",
    "  SO₂ at worst: 269.4 µg/m³ in a wind from 73°, over the limit of 196 (Boilers 100%)",
    "  NO₂: zero",
    "  NO₂ at worst: 102.3 µg/m³ in a wind from 73°, within the limit of 188"
      + " (Boilers 99%, Dryer 1%)",
    "  PM₁₀: zero",
    "  PM₁₀ at worst: 21.63 µg/m³ in a wind from 54°, within the limit of 150 (Lime kiln 100%)",
  ])
}

test "places turn with the plan, and so do their worst winds" with scenarios {
  set_time_limit(120s)
  given = SiteFile {
    ..riverside,
    wind: `{"speed": 4, "from": 10.25, "stability": "C"}`,
    grid: `{"rotation": 120.25}`,
    places: riverside.places[..2],
  }

  expect_printed(given, [
    "SO₂: peak 269.9 µg/m³ in column 231, row 140 (x 615 m, y 224 m), over the limit of 196",
    "NO₂: peak 164.8 µg/m³ in column 239, row 80 (x 550 m, y 520 m), within the limit of 188",
    "PM₁₀: peak 201.7 µg/m³ in column 255, row 199 (x 829 m, y -12 m), over the limit of 150",
    "1. School (x 420 m, y 820 m)",
    "  SO₂: under 0.001 µg/m³",
    "  SO₂ at worst: 312.5 µg/m³ in a wind from 328.25°, over the limit of 196"
      + " (Boilers 72%, Lime kiln 28%)",
    "  NO₂: under 0.001 µg/m³",
    "  NO₂ at worst: 229.2 µg/m³ in a wind from 329.25°, over the limit of 188"
      + " (Lime kiln 65%, Boilers 35%)",
    "  PM₁₀: under 0.001 µg/m³",
    "  PM₁₀ at worst: 57.09 µg/m³ in a wind from 330.25°, within the limit of 150"
      + " (Lime kiln 83%, Boilers 17%)",
    "2. Mill Lane (x 1500 m, y 600 m)",
    "  SO₂: 113.2 µg/m³, within the limit of 196 (Boilers 95%, Lime kiln 5%)",
    "  SO₂ at worst: 115.9 µg/m³ in a wind from 9.25°, within the limit of 196"
      + " (Boilers 97%, Lime kiln 3%)",
    "  NO₂: 48.82 µg/m³, within the limit of 188 (Boilers 83%, Lime kiln 17%)",
    "  NO₂ at worst: 49.04 µg/m³ in a wind from 11.25°, within the limit of 188"
      + " (Boilers 77%, Lime kiln 23%)",
    "  PM₁₀: 7.836 µg/m³, within the limit of 150 (Boilers 65%, Lime kiln 33%, Dryer 2%)",
    "  PM₁₀ at worst: 24.22 µg/m³ in a wind from 352.25°, within the limit of 150 (Dryer 100%)",
  ])
}

test "it numbers a stack that has no name, and says just zero where nothing arrives"
    with scenarios {
  given = SiteFile {
    wind: `{"speed": 5, "from": 270, "stability": "D"}`,
    stacks: [
      `{"x": 0, "y": 0, "height": 30, "rates": [10, 1, 0]}`,
      `{"name": " ", "x": 0, "y": 0, "height": 30, "rates": [10, 0.004, 0]}`,
      `{"name": "Kiln", "x": 0, "y": 0, "height": 30, "rates": [10, 2, 0]}`,
    ],
    grid: `{"cell_size": 10, "downwind": 1000, "crosswind": 200}`,
    places: [`{"name": "Gatehouse", "x": 0, "y": 0}`, `{"name": "Farm", "x": 6000, "y": 130}`],
  }

  expect_printed(given, [
    "SO₂: peak 927 µg/m³ in column 93, row 20 (x 430 m, y 0 m)",
    "NO₂: peak 92.82 µg/m³ in column 93, row 20 (x 430 m, y 0 m)",
    "PM₁₀: zero in every cell",
    "1. Gatehouse (x 0 m, y 0 m)",
    "  SO₂: zero",
    "  SO₂ at worst: zero",
    "  NO₂: zero",
    "  NO₂ at worst: zero",
    "  PM₁₀: zero",
    "  PM₁₀ at worst: zero",
    "2. Farm (x 6000 m, y 130 m)",
    "  SO₂: 40.27 µg/m³ (stack 1 34%, stack 2 33%, Kiln 33%)",
    "  SO₂ at worst: 42.59 µg/m³ in a wind from 269° (stack 1 34%, stack 2 33%, Kiln 33%)",
    "  NO₂: 4.032 µg/m³ (Kiln 67%, stack 1 33%)",
    "  NO₂ at worst: 4.265 µg/m³ in a wind from 269° (Kiln 67%, stack 1 33%)",
    "  PM₁₀: zero",
    "  PM₁₀ at worst: zero",
  ])
}

test "a worst wind from the north is 0°, and a place's amount bears out its verdict"
    with scenarios {
  set_time_limit(120s)
  given = SiteFile {
    wind: `{"speed": 2, "from": 360, "stability": "E"}`,
    pollutants: two_limits,
    stacks: [
      `{"name": "Mill", "x": 512000, "y": 4182000, "height": 25, "rates": [2.7049, 0.6, 0.1]}`,
    ],
    grid: `{"x": 512000, "y": 4182000, "cell_size": 10}`,
    places: [`{"name": "École Sainte-Thérèse", "x": 512000.4, "y": 4181099.6}`],
  }

  expect_printed(given, [
    "SO₂: peak 216.7 µg/m³ in column 118, row 70"
      + " (x 512000 m, y 4181320 m), over the limit of 196",
    "NO₂: peak 48.07 µg/m³ in column 118, row 70"
      + " (x 512000 m, y 4181320 m), within the limit of 188",
    "PM₁₀: peak 8.011 µg/m³ in column 118, row 70 (x 512000 m, y 4181320 m)",
    "1. École Sainte-Thérèse (x 512000 m, y 4181100 m)",
    "  SO₂: 196.03 µg/m³, over the limit of 196 (Mill 100%)",
    "  SO₂ at worst: 196.03 µg/m³ in a wind from 0°, over the limit of 196 (Mill 100%)",
    "  NO₂: 43.48 µg/m³, within the limit of 188 (Mill 100%)",
    "  NO₂ at worst: 43.48 µg/m³ in a wind from 0°, within the limit of 188 (Mill 100%)",
    "  PM₁₀: 7.247 µg/m³ (Mill 100%)",
    "  PM₁₀ at worst: 7.247 µg/m³ in a wind from 0° (Mill 100%)",
  ])
}

test "each pollutant has its own shares and worst wind, on a grid of uneven reaches"
    with scenarios {
  given = SiteFile {
    wind: `{"speed": 1.5, "from": 135, "stability": "A"}`,
    stacks: [
      `{"name": "Kiln", "x": -120, "y": 35, "height": 60, "rates": [14, 6, 0.8]}`,
      `{"name": "Dryer", "x": -60, "y": -90, "height": 25, "rates": [0, 1.5, 1.1]}`,
    ],
    grid: `{"x": -100, "cell_size": 8, "upwind": 203, "downwind": 1201, "crosswind": 395}`,
    places: [`{"name": "Allotments", "x": -390, "y": 260}`],
  }

  expect_printed(given, [
    "SO₂: peak 556.6 µg/m³ in column 57, row 51 (x -270 m, y 181 m)",
    "NO₂: peak 336.5 µg/m³ in column 26, row 46 (x -123 m, y -23 m)",
    "PM₁₀: peak 246.8 µg/m³ in column 26, row 46 (x -123 m, y -23 m)",
    "1. Allotments (x -390 m, y 260 m)",
    "  SO₂: 355.5 µg/m³ (Kiln 100%)",
    "  SO₂ at worst: 386.3 µg/m³ in a wind from 130° (Kiln 100%)",
    "  NO₂: 183 µg/m³ (Kiln 83%, Dryer 17%)",
    "  NO₂ at worst: 192.9 µg/m³ in a wind from 131° (Kiln 85%, Dryer 15%)",
    "  PM₁₀: 42.81 µg/m³ (Dryer 53%, Kiln 47%)",
    "  PM₁₀ at worst: 43.18 µg/m³ in a wind from 133° (Kiln 50%, Dryer 50%)",
  ])
}

test "long names are printed whole" with scenarios {
  given = SiteFile {
    title: `"Within the limit ≠ safe"`,
    wind: `{"speed": 5, "from": 270, "stability": "D"}`,
    pollutants: [
      `{"name": "Sulphur dioxide, SO₂ (1-hour mean)", "limit": 350}`,
      `{"name": "Particulate matter, PM₁₀ (24-hour mean)", "limit": 50}`,
      `{"name": "Fine particulate matter (PM₂.₅)", "limit": 35}`,
    ],
    stacks: [`{"name": "Boilers", "x": 0, "y": 0, "height": 50, "rates": [20, 6, 3]}`],
    grid: `{"cell_size": 10, "downwind": 2000, "crosswind": 400}`,
    places: [
      `{"name": "St Mary's Primary School, Lower Site (north)", "x": 900, "y": 60}`,
      `{"name": "St Mary's Primary School, Lower Site (south)", "x": 900, "y": -200}`,
    ],
  }

  expect_printed(given, [
    "Sulphur dioxide, SO₂ (1-hour mean): peak 193.7 µg/m³ in column 131, row 40 (x 810 m, y 0 m)"
      + ", within the limit of 350",
    "Particulate matter, PM₁₀ (24-hour mean): peak 58.12 µg/m³ in column 131, row 40 (x 810 m, y 0 m)"
      + ", over the limit of 50",
    "Fine particulate matter (PM₂.₅): peak 29.06 µg/m³ in column 131, row 40 (x 810 m, y 0 m)"
      + ", within the limit of 35",
    "1. St Mary's Primary School, Lower Site (north) (x 900 m, y 60 m)",
    "  Sulphur dioxide, SO₂ (1-hour mean): 131.1 µg/m³, within the limit of 350 (Boilers 100%)",
    "  Sulphur dioxide, SO₂ (1-hour mean) at worst: 191.1 µg/m³ in a wind from 266°"
      + ", within the limit of 350 (Boilers 100%)",
    "  Particulate matter, PM₁₀ (24-hour mean): 39.33 µg/m³"
      + ", within the limit of 50 (Boilers 100%)",
    "  Particulate matter, PM₁₀ (24-hour mean) at worst: 57.34 µg/m³ in a wind from 266°"
      + ", over the limit of 50 (Boilers 100%)",
    "  Fine particulate matter (PM₂.₅): 19.66 µg/m³, within the limit of 35 (Boilers 100%)",
    "  Fine particulate matter (PM₂.₅) at worst: 28.67 µg/m³ in a wind from 266°"
      + ", within the limit of 35 (Boilers 100%)",
    "2. St Mary's Primary School, Lower Site (south) (x 900 m, y -200 m)",
    "  Sulphur dioxide, SO₂ (1-hour mean): 2.855 µg/m³, within the limit of 350 (Boilers 100%)",
    "  Sulphur dioxide, SO₂ (1-hour mean) at worst: 189.1 µg/m³ in a wind from 283°"
      + ", within the limit of 350 (Boilers 100%)",
    "  Particulate matter, PM₁₀ (24-hour mean): 0.8565 µg/m³"
      + ", within the limit of 50 (Boilers 100%)",
    "  Particulate matter, PM₁₀ (24-hour mean) at worst: 56.73 µg/m³ in a wind from 283°"
      + ", over the limit of 50 (Boilers 100%)",
    "  Fine particulate matter (PM₂.₅): 0.4283 µg/m³, within the limit of 35 (Boilers 100%)",
    "  Fine particulate matter (PM₂.₅) at worst: 28.37 µg/m³ in a wind from 283°"
      + ", within the limit of 35 (Boilers 100%)",
  ])
}
