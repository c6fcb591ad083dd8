// Amounts that are too small to be shown as numbers: in peaks, in warnings and at places.
import server/scenarios
import ../main { expect_printed }
import ./site_files { SiteFile, two_limits, with_lead }

test "a peak that's a trace has no position or verdict, and isn't called zero" with scenarios {
  given = SiteFile {
    wind: `{"speed": 5, "from": 270, "stability": "D"}`,
    pollutants: with_lead,
    stacks: [`{"name": "Boilers", "x": 0, "y": 0, "height": 50, "rates": [10, 2e-05, 0]}`],
    grid: `{"cell_size": 10, "downwind": 2000, "crosswind": 400}`,
    places: [`{"name": "Clinic", "x": 700, "y": 300}`],
  }

  expect_printed(given, [
    "SO₂: peak 96.87 µg/m³ in column 131, row 40 (x 810 m, y 0 m), within the limit of 196",
    "Lead: under 0.001 µg/m³ in every cell",
    "PM₁₀: zero in every cell",
    "1. Clinic (x 700 m, y 300 m)",
    "  SO₂: under 0.001 µg/m³",
    "  SO₂ at worst: 96.2 µg/m³ in a wind from 247°, within the limit of 196 (Boilers 100%)",
    "  Lead: under 0.001 µg/m³",
    "  Lead at worst: under 0.001 µg/m³",
    "  PM₁₀: zero",
    "  PM₁₀ at worst: zero",
  ])
}

test "a peak that's a trace has no remark about the edge" with scenarios {
  given = SiteFile {
    wind: `{"speed": 5, "from": 270, "stability": "D"}`,
    stacks: [`{"x": 0, "y": 0, "height": 30, "rates": [3.2641e-05, 3.26423e-05, 1.63208e-05]}`],
    grid: `{"cell_size": 10, "downwind": 400, "crosswind": 100}`,
  }

  expect_printed(given, [
    "SO₂: under 0.001 µg/m³ in every cell",
    "NO₂: peak 0.001 µg/m³ in column 90, row 10"
      + " (x 400 m, y 0 m); that's on the grid's edge, so it may be higher outside",
    "PM₁₀: under 0.001 µg/m³ in every cell",
  ])
}

test "a larger spot is warned of after a peak that's a trace" with scenarios {
  given = SiteFile {
    wind: `{"speed": 2, "from": 270, "stability": "F"}`,
    pollutants: [
      `{"name": "SO₂", "limit": 196}`,
      `{"name": "NO₂", "limit": 188}`,
      `{"name": "Mercury"}`,
    ],
    stacks: [`{"x": 0, "y": 0, "height": 90, "rates": [200, 40, 0.0001]}`],
    grid: `{"cell_size": 10, "downwind": 800, "crosswind": 200}`,
  }

  expect_printed(given, [
    "SO₂: under 0.001 µg/m³ in every cell"
      + "; but the grid misses 231.1 µg/m³ (x 13000 m, y 0 m), over the limit of 196",
    "NO₂: under 0.001 µg/m³ in every cell"
      + "; but the grid misses 46.21 µg/m³ (x 13000 m, y 0 m), within the limit of 188",
    "Mercury: under 0.001 µg/m³ in every cell",
  ])
}

test "a spot that's a trace causes no warning" with scenarios {
  given = SiteFile {
    wind: `{"speed": 5, "from": 270, "stability": "D"}`,
    pollutants: with_lead,
    stacks: [`{"x": 3000, "y": 0, "height": 40, "rates": [8, 3e-05, 0]}`],
    grid: `{"cell_size": 10, "downwind": 1000, "crosswind": 200}`,
  }

  expect_printed(given, [
    "SO₂: zero in every cell"
      + "; but the grid misses 129.5 µg/m³ (x 3610 m, y 0 m), within the limit of 196",
    "Lead: zero in every cell",
    "PM₁₀: zero in every cell",
  ])
}

test "a trace at a place has no wind, verdict or shares" with scenarios {
  given = SiteFile {
    wind: `{"speed": 5, "from": 270, "stability": "D"}`,
    pollutants: two_limits,
    stacks: [
      `{"name": "Boilers", "x": 0, "y": 0, "height": 50, "rates": [20, 2, 0]}`,
      `{"name": "Kiln", "x": 0, "y": -20, "height": 30, "rates": [5, 0.5, 0.2]}`,
    ],
    grid: `{"cell_size": 10, "downwind": 2000, "crosswind": 400}`,
    places: [`{"name": "School", "x": 800, "y": 290}`, `{"name": "Farm", "x": -300, "y": 40}`],
  }

  expect_printed(given, [
    "SO₂: peak 301.4 µg/m³ in column 118, row 41 (x 680 m, y -10 m), over the limit of 196",
    "NO₂: peak 30.14 µg/m³ in column 118, row 41 (x 680 m, y -10 m), within the limit of 188",
    "PM₁₀: peak 6.18 µg/m³ in column 93, row 42 (x 430 m, y -20 m)",
    "1. School (x 800 m, y 290 m)",
    "  SO₂: 0.003291 µg/m³, within the limit of 196 (Boilers 90%, Kiln 10%)",
    "  SO₂ at worst: 286.1 µg/m³ in a wind from 250°, over the limit of 196"
      + " (Boilers 68%, Kiln 32%)",
    "  NO₂: under 0.001 µg/m³",
    "  NO₂ at worst: 28.61 µg/m³ in a wind from 250°, within the limit of 188"
      + " (Boilers 68%, Kiln 32%)",
    "  PM₁₀: under 0.001 µg/m³",
    "  PM₁₀ at worst: 3.848 µg/m³ in a wind from 249° (Kiln 100%)",
    "2. Farm (x -300 m, y 40 m)",
    "  SO₂: zero",
    "  SO₂ at worst: 134.1 µg/m³ in a wind from 101°, within the limit of 196"
      + " (Kiln 92%, Boilers 8%)",
    "  NO₂: zero",
    "  NO₂ at worst: 13.41 µg/m³ in a wind from 101°, within the limit of 188"
      + " (Kiln 92%, Boilers 8%)",
    "  PM₁₀: zero",
    "  PM₁₀ at worst: 4.94 µg/m³ in a wind from 101° (Kiln 100%)",
  ])
}

test "a trace goes by the exact amount, and not by the rounded one" with scenarios {
  given = SiteFile {
    wind: `{"speed": 5, "from": 270, "stability": "D"}`,
    stacks: [
      `{"name": "Mill", "x": 0, "y": 0, "height": 30, "rates": [0.000105114, 0.000105118, 3.15347e-05]}`,
    ],
    grid: `{"cell_size": 10, "downwind": 2000, "crosswind": 200}`,
    places: [`{"name": "Park", "x": 1500, "y": 0}`],
  }

  expect_printed(given, [
    "SO₂: peak 0.003248 µg/m³ in column 93, row 20 (x 430 m, y 0 m)",
    "NO₂: peak 0.003248 µg/m³ in column 93, row 20 (x 430 m, y 0 m)",
    "PM₁₀: under 0.001 µg/m³ in every cell",
    "1. Park (x 1500 m, y 0 m)",
    "  SO₂: under 0.001 µg/m³",
    "  SO₂ at worst: under 0.001 µg/m³",
    "  NO₂: 0.001 µg/m³ (Mill 100%)",
    "  NO₂ at worst: 0.001 µg/m³ in a wind from 270° (Mill 100%)",
    "  PM₁₀: under 0.001 µg/m³",
    "  PM₁₀ at worst: under 0.001 µg/m³",
  ])
}

test "only a limit below 0.1 changes what a trace is, in a peak or a warning" with scenarios {
  given = SiteFile {
    wind: `{"speed": 2, "from": 270, "stability": "F"}`,
    pollutants: [
      `{"name": "Lead", "limit": 0.1}`,
      `{"name": "Nickel", "limit": 0.02}`,
      `{"name": "Arsenic", "limit": 0.006}`,
    ],
    stacks: [`{"name": "Furnace", "x": 0, "y": 0, "height": 90, "rates": [0.0006, 0.0006, 4e-05]}`],
    grid: `{"cell_size": 10, "downwind": 800, "crosswind": 200}`,
  }

  expect_printed(given, [
    "Lead: under 0.001 µg/m³ in every cell",
    "Nickel: under 1% of the limit in every cell"
      + "; but the grid misses 0.0006932 µg/m³ (x 13000 m, y 0 m), within the limit of 0.02",
    "Arsenic: under 1% of the limit in every cell",
  ])
}

// 8 g/s from such a stack gives 129.5 µg/m³ at 610 m, as above, and this is a millionth of that.
test "an amount that's over its limit is shown in full, however small" with scenarios {
  given = SiteFile {
    wind: `{"speed": 5, "from": 270, "stability": "D"}`,
    pollutants: [
      `{"name": "a", "limit": 0.0001}`,
      `{"name": "b", "limit": 0.0001}`,
      `{"name": "c", "limit": 0.0001}`,
    ],
    stacks: [
      `{"name": "Near", "x": 0, "y": 0, "height": 40, "rates": [8e-6, 8e-7, 0]}`,
      `{"name": "Far", "x": 0, "y": 9000, "height": 40, "rates": [0, 8e-6, 8e-6]}`,
    ],
    grid: `{"cell_size": 10, "downwind": 1000, "crosswind": 200}`,
    places: [`{"name": "Farm", "x": 0, "y": -610}`],
  }

  expect_printed(given, [
    "a: peak 0.0001295 µg/m³ in column 111, row 20 (x 610 m, y 0 m), over the limit of 0.0001",
    "b: peak 1.295e-05 µg/m³ in column 111, row 20 (x 610 m, y 0 m), within the limit of 0.0001"
      + "; but the grid misses 0.0001295 µg/m³ (x 610 m, y 9000 m), over the limit of 0.0001",
    "c: zero in every cell"
      + "; but the grid misses 0.0001295 µg/m³ (x 610 m, y 9000 m), over the limit of 0.0001",
    "1. Farm (x 0 m, y -610 m)",
    "  a: zero",
    "  a at worst: 0.0001295 µg/m³ in a wind from 0°, over the limit of 0.0001 (Near 100%)",
    "  b: zero",
    "  b at worst: 1.904e-05 µg/m³ in a wind from 0°, within the limit of 0.0001"
      + " (Near 68%, Far 32%)",
    "  c: zero",
    "  c at worst: 6.087e-06 µg/m³ in a wind from 0°, within the limit of 0.0001 (Far 100%)",
  ])
}

test "a dioxin that's close to its limit is shown in full" with scenarios {
  given = SiteFile {
    wind: `{"speed": 5, "from": 270, "stability": "D"}`,
    pollutants: [
      `{"name": "Dioxins", "thresholds": [1e-09, 1e-08, 5e-08], "limit": 1e-07}`,
      `{"name": "Cr⁶⁺", "limit": 0.0002}`,
      `{"name": "Cadmium", "limit": 0.005}`,
    ],
    stacks: [
      `{"name": "Incinerator", "x": 0, "y": 0, "height": 50, "rates": [1.03e-08, 2.5e-05, 2e-06]}`,
    ],
    grid: `{"cell_size": 10, "downwind": 2000, "crosswind": 400}`,
    places: [`{"name": "School", "x": 900, "y": 250}`, `{"name": "Farm", "x": -600, "y": 40}`],
  }

  expect_printed(given, [
    "Dioxins: peak 9.977e-08 µg/m³ in column 131, row 40 (x 810 m, y 0 m)"
      + ", within the limit of 1e-7",
    "Cr⁶⁺: peak 0.0002422 µg/m³ in column 131, row 40 (x 810 m, y 0 m), over the limit of 0.0002",
    "Cadmium: under 1% of the limit in every cell",
    "1. School (x 900 m, y 250 m)",
    "  Dioxins: under 1% of the limit",
    "  Dioxins at worst: 9.7e-08 µg/m³ in a wind from 254°"
      + ", within the limit of 1e-7 (Incinerator 100%)",
    "  Cr⁶⁺: under 1% of the limit",
    "  Cr⁶⁺ at worst: 0.0002354 µg/m³ in a wind from 254°"
      + ", over the limit of 0.0002 (Incinerator 100%)",
    "  Cadmium: under 1% of the limit",
    "  Cadmium at worst: under 1% of the limit",
    "2. Farm (x -600 m, y 40 m)",
    "  Dioxins: zero",
    "  Dioxins at worst: 8.629e-08 µg/m³ in a wind from 94°"
      + ", within the limit of 1e-7 (Incinerator 100%)",
    "  Cr⁶⁺: zero",
    "  Cr⁶⁺ at worst: 0.0002094 µg/m³ in a wind from 94°"
      + ", over the limit of 0.0002 (Incinerator 100%)",
    "  Cadmium: zero",
    "  Cadmium at worst: under 1% of the limit",
  ])
}
