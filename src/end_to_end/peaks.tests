// What's printed about each pollutant's peak. The expected amounts were worked out separately.
import server/scenarios
import ../main { expect_printed }
import ./site_files { SiteFile, kiln }

test "it prints each pollutant's peak cell, and where that is on the plan" with scenarios {
  expect_printed(kiln, [
    "SO₂: peak 968.3 µg/m³ in column 10, row 3 (x 30 m, y 870 m)",
    "NO₂: peak 484.2 µg/m³ in column 10, row 3 (x 30 m, y 870 m)",
    "PM₁₀: zero in every cell",
  ])
}

test "it says whether each peak is over its limit" with scenarios {
  given = SiteFile {
    ..kiln,
    pollutants: [`{"name": "CO", "limit": 900}`, `{"name": "H₂S", "limit": 900}`, `{"name": "Pb"}`],
  }

  expect_printed(given, [
    "CO: peak 968.3 µg/m³ in column 10, row 3 (x 30 m, y 870 m), over the limit of 900",
    "H₂S: peak 484.2 µg/m³ in column 10, row 3 (x 30 m, y 870 m), within the limit of 900",
    "Pb: zero in every cell",
  ])
}

// These peaks are 968.319 and 484.160, and the second's highest spot is over its limit.
test "a peak that's close to its limit gets enough digits to bear out the verdict" with scenarios {
  given = SiteFile {
    ..kiln,
    pollutants: [
      `{"name": "a", "limit": 968.31}`,
      `{"name": "b", "limit": 484.18}`,
      `{"name": "c"}`,
    ],
  }

  expect_printed(given, [
    "a: peak 968.32 µg/m³ in column 10, row 3 (x 30 m, y 870 m), over the limit of 968.31",
    "b: peak 484.16 µg/m³ in column 10, row 3 (x 30 m, y 870 m), within the limit of 484.18"
      + "; but the grid misses 484.3 µg/m³ (x 30 m, y 880 m), over the limit of 484.18",
    "c: zero in every cell",
  ])
}

test "a peak that's just under a threshold gets enough digits to stay in its band" with scenarios {
  given = SiteFile {
    wind: `{"speed": 2.5, "from": 45, "stability": "B"}`,
    pollutants: [
      `{"name": "SO₂", "thresholds": [50, 100, 200]}`,
      `{"name": "NO₂", "thresholds": [50, 100, 200]}`,
      `{"name": "PM₁₀", "thresholds": [1000]}`,
    ],
    stacks: [`{"x": 0, "y": 0, "height": 40, "rates": [4.5031, 4.5044, 22.5183]}`],
    grid: `{"cell_size": 10, "downwind": 1500, "crosswind": 400}`,
  }

  expect_printed(given, [
    "SO₂: peak 199.97 µg/m³ in column 74, row 40 (x -170 m, y -170 m)",
    "NO₂: peak 200 µg/m³ in column 74, row 40 (x -170 m, y -170 m)",
    "PM₁₀: peak 999.98 µg/m³ in column 74, row 40 (x -170 m, y -170 m)",
  ])
}
