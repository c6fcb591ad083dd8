// Scenario files for the tests that run the whole command.

// Each field is JSON as a user would write it. One that's empty is left out of the file, so that
// the program's default applies.
pub data SiteFile {
  title: Text = "",
  wind: Text,
  pollutants: List<Text> = [],
  stacks: List<Text>,
  grid: Text = "",
  places: List<Text> = [],
}

pub fn SiteFile.text(self) -> Text {
  var members: List<Text> = ["\"wind\": {@wind}", "\"stacks\": [{@stacks.join(", ")}]"]
  if not @title.is_empty() { members.push("\"title\": {@title}") }
  if not @pollutants.is_empty() { members.push("\"pollutants\": [{@pollutants.join(", ")}]") }
  if not @grid.is_empty() { members.push("\"grid\": {@grid}") }
  if not @places.is_empty() { members.push("\"places\": [{@places.join(", ")}]") }
  "\{{members.join(", ")}}"
}

pub const two_limits: List<Text> = [
  `{"name": "SO₂", "limit": 196}`,
  `{"name": "NO₂", "limit": 188}`,
  `{"name": "PM₁₀"}`,
]

pub const three_limits: List<Text> = [
  `{"name": "SO₂", "limit": 196}`,
  `{"name": "NO₂", "limit": 188}`,
  `{"name": "PM₁₀", "limit": 150}`,
]

pub const with_lead: List<Text> = [
  `{"name": "SO₂", "limit": 196}`,
  `{"name": "Lead", "limit": 0.15}`,
  `{"name": "PM₁₀"}`,
]

// A small grid that's pinned to its one stack, in a south wind.
pub const kiln = SiteFile {
  wind: `{"speed": 5, "from": 180, "stability": "D"}`,
  stacks: [`{"name": "Kiln", "x": 30, "y": 70, "height": 50, "rates": [100, 50, 0]}`],
  grid: `{"x": 30, "y": 70, "cell_size": 100, "upwind": 200, "downwind": 2000, "crosswind": 300}`,
}

// This is examples/riverside.json.
pub const riverside = SiteFile {
  title: `"Riverside Works on a summer afternoon"`,
  wind: `{"speed": 4, "from": 250, "stability": "C"}`,
  pollutants: [
    `{"name": "SO₂", "thresholds": [5, 10, 20, 50, 100, 150, 250], "limit": 196}`,
    `{"name": "NO₂", "thresholds": [5, 10, 20, 50, 100, 150, 250], "limit": 188}`,
    `{"name": "PM₁₀", "thresholds": [1, 2, 5, 10, 20, 50, 100], "limit": 150}`,
  ],
  stacks: [
    `{"name": "Boilers", "x": 0, "y": 0, "height": 70, "rates": [32, 12, 1.5]}`,
    `{"name": "Lime kiln", "x": 160, "y": 380, "height": 45, "rates": [5, 8, 2.5]}`,
    `{"name": "Dryer", "x": 620, "y": -90, "height": 25, "rates": [0, 1.2, 3]}`,
  ],
  places: [
    `{"name": "School", "x": 420, "y": 820}`,
    `{"name": "Mill Lane", "x": 1500, "y": 600}`,
    `{"name": "Care home", "x": -650, "y": -200}`,
  ],
}
