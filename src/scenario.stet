// The file that describes a site and its weather.
import json { Json }
import vectors { vec2 }
import ./bands { Level, Thresholds }
import ./grid { Bearing, Coordinate, Frame, Grid }
import ./mix { Pollutant }
import ./plume { Height, Speed, Stability, WindPoint }

pub data Wind is Json { speed: Speed, from: Bearing, stability: Stability }

pub type Rate = F64 where 0 <= it <= 1e9, "must be from 0 to 1000000000 grams a second"

// A chimney on the site plan, with an emission rate for each pollutant.
pub data Stack is Json {
  name: Text = "",
  x: Coordinate,
  y: Coordinate,
  height: Height,
  rates: [Rate; 3],
}

pub fn Stack.position(self, frame: Frame) -> WindPoint { frame.from_plan(vec2(@x, @y)) }

pub type PlaceName = Text where not it.is_blank(), "can't be blank"

// Somewhere on the site plan that people ask about, such as a school.
pub data Place is Json { name: PlaceName, x: Coordinate, y: Coordinate }

pub fn Place.position(self, frame: Frame) -> WindPoint { frame.from_plan(vec2(@x, @y)) }

// How a pollutant is shown.
pub data Key is Json {
  name: Text,
  thresholds: Thresholds = [1, 2, 5, 10, 20, 50, 100, 200],
  limit: Level? = none,  // such as a legal standard, which gets a bold line of its own
}

// An amount that only reaches the limit is within it.
pub fn Key.is_over_limit(self, amount: F64) -> Bool { @limit is some(limit) and amount > limit }

const max_places = 50

pub type Places = List<Place> where it.size <= max_places, "can list at most 50"

pub data Scenario is Json {
  title: Text = "Air quality at ground level",
  wind: Wind,
  stacks: List<Stack>,
  pollutants: [Key; 3] = [Key { name: "SO₂" }, Key { name: "NO₂" }, Key { name: "PM₁₀" }],
  grid: Grid = Grid {},
  places: Places = [],
}

pub fn Scenario.key(self, pollutant: Pollutant) -> read Key { @pollutants[Int(pollutant)] }

// The new wind and grid are the old ones, both turned by the same angle.
pub spec fn are_turned_together(wind: Wind, grid: Grid, new_wind: Wind, new_grid: Grid) -> Bool {
  identical(new_wind, Wind { ..wind, from: new_wind.from })
    and identical(new_grid, Grid { ..grid, rotation: new_grid.rotation })
    and ((new_wind.from - wind.from) - (new_grid.rotation - grid.rotation)) % 360 == 0
}

// A misspelled name is refused, since ignoring it would give a plausible map of the wrong thing.
pub fn parse(source: [u8]) -> Scenario {
  json.decode_strict<Scenario>(source, accepts_non_finite: false)
}
