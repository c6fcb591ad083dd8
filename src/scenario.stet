// The file that describes a site and its weather.
import json { Json }
import ./air_map { Place, Stack, Wind }
import ./bands { Level, Thresholds }
import ./grid { Grid }
import ./mix { Pollutant }

// How a pollutant is shown.
pub data Key is Json {
  name: Text,
  thresholds: Thresholds = [1, 2, 5, 10, 20, 50, 100, 200],
  limit: Level? = none,  // such as a legal standard, which gets a bold line of its own
}

const max_places = 50

pub type Places = List<Place> where it.size <= max_places, "can list at most 50"

pub data Scenario is Json {
  title: Text = "Air quality at ground level",
  wind: Wind,
  stacks: List<Stack>,
  pollutants: [Key; 3] = [Key { name: "SO₂" }, Key { name: "NO₂" }, Key { name: "PM₁₀" }],
  grid: Grid = Grid {},
  places: Places = [],
}

pub fn Scenario.key(self, pollutant: Pollutant) -> read Key { @pollutants[Int(pollutant)] }

// A misspelled name is refused, since ignoring it would give a plausible map of the wrong thing.
pub fn parse(source: [u8]) -> Scenario {
  json.decode_strict<Scenario>(source, accepts_non_finite: false)
}
