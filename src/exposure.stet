// What reaches a place in the given wind and in the worst one, and from which stacks.
import ./air_map { Place, Wind }
import ./grid { Bearing, Degrees }
import ./mix { Pollutant }
import ./scenario { Scenario }
import ./shares { Share }

// How much of one pollutant reaches a place in one wind. An amount of zero has no shares.
pub data Exposure { wind_from: Bearing, amount: F64, shares: List<Share> }

fn amount(site: Scenario, place: Place, pollutant: Pollutant, from: Bearing) -> F64 {
  place.air(site.stacks, Wind { ..site.wind, from }, site.grid).amount(pollutant)
}

fn in_wind(site: Scenario, place: Place, pollutant: Pollutant, from: Bearing) -> Exposure {
  wind = Wind { ..site.wind, from }
  parts = site.stacks.map(stack => place.air([stack], wind, site.grid).amount(pollutant))
  Exposure {
    wind_from: from,
    amount: amount(site, place, pollutant, from),
    shares: shares.split(parts),
  }
}

pub fn given(site: Scenario, place: Place, pollutant: Pollutant) -> Exposure {
  in_wind(site, place, pollutant, site.wind.from)
}

fn turned(from: Bearing, degrees: Int) -> Bearing {
  require 0 <= degrees < 360

  (from + Degrees(degrees)) % 360
}

// The least turn of the wind, in whole degrees clockwise, that brings the place the most.
fn worst_turn(site: Scenario, place: Place, pollutant: Pollutant) -> Int {
  amounts =
    List.filled_by(360, turn => amount(site, place, pollutant, turned(site.wind.from, turn)))
  amounts.find_max_by(found => found) else panic("there are 360")
}

pub fn worst(site: Scenario, place: Place, pollutant: Pollutant) -> Exposure {
  in_wind(site, place, pollutant, turned(site.wind.from, worst_turn(site, place, pollutant)))
}
