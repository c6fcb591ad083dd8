// Sites for the tests that take generated inputs, and what tests often do with a site.
import ./air_map { AirMap }
import ./grid { Bearing, Grid }
import ./scenario { Place, Scenario, Stack, Wind }

// A stack near the origin, since one that's drawn from the whole plan would miss a small grid.
pub data NearbyStack { x: i8, y: i8, height: u8, rates: [u8; 3] }

pub fn NearbyStack.stack(self) -> Stack {
  Stack {
    x: F64(@x) * 3.7,
    y: F64(@y) * 3.7,
    height: F64(@height) / 3,
    rates: [F64(@rates[0]), F64(@rates[1]), F64(@rates[2])],
  }
}

// It stops at five, since the spots' work grows with the square of the number of stacks.
pub fn few_stacks(nearby: [NearbyStack]) -> List<Stack> {
  nearby.first_items(5).map(stack => stack.stack())
}

// A place among the nearby stacks. It's never within rounding of where one of their plumes starts,
// a meter behind the stack, which air_map.tests tries separately.
pub data NearbyPlace { x: i8, y: i8 }

pub fn NearbyPlace.place(self) -> Place {
  Place { name: "Farm", x: F64(@x) * 7.4 + 0.123, y: F64(@y) * 7.4 + 0.456 }
}

pub fn few_places(listed: [NearbyPlace], at_most: Int) -> List<Place> {
  listed.first_items(at_most).map(place => place.place())
}

pub fn map_of(site: Scenario) -> AirMap {
  air_map.compute(site.stacks, site.wind, site.grid, site.places)
}

// The same site, with its wind and its grid both turned clockwise.
pub fn turned_by(site: Scenario, angle: Bearing) -> Scenario {
  Scenario {
    ..site,
    wind: Wind { ..site.wind, from: (site.wind.from + angle) % 360 },
    grid: Grid { ..site.grid, rotation: (site.grid.rotation + angle) % 360 },
  }
}
