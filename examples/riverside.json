{
  "title": "Riverside Works on a summer afternoon",
  "wind": {"speed": 4, "from": 250, "stability": "C"},
  "pollutants": [
    {"name": "SO₂", "thresholds": [5, 10, 20, 50, 100, 150, 250], "limit": 196},
    {"name": "NO₂", "thresholds": [5, 10, 20, 50, 100, 150, 250], "limit": 188},
    {"name": "PM₁₀", "thresholds": [1, 2, 5, 10, 20, 50, 100], "limit": 150}
  ],
  "stacks": [
    {"name": "Boilers", "x": 0, "y": 0, "height": 70, "rates": [32, 12, 1.5]},
    {"name": "Lime kiln", "x": 160, "y": 380, "height": 45, "rates": [5, 8, 2.5]},
    {"name": "Dryer", "x": 620, "y": -90, "height": 25, "rates": [0, 1.2, 3]}
  ],
  "places": [
    {"name": "School", "x": 420, "y": 820},
    {"name": "Mill Lane", "x": 1500, "y": 600},
    {"name": "Care home", "x": -650, "y": -200}
  ]
}
