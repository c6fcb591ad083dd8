// What reaches a place in the given wind and in the worst one, and from which stacks.
import ./air_map
import ./grid { Bearing, Degrees, Grid }
import ./mix { Pollutant }
import ./scenario { Place, Scenario, Wind, are_turned_together }
import ./shares { Share }

// How much of one pollutant reaches a place in one wind. An amount of zero has no shares.
pub data Exposure { wind_from: Bearing, amount: F64, shares: List<Share> }

fn amount(site: Scenario, place: Place, pollutant: Pollutant, from: Bearing) -> F64 {
  air_map.air_at(place, site.stacks, Wind { ..site.wind, from }, site.grid).amount(pollutant)
}

fn in_wind(site: Scenario, place: Place, pollutant: Pollutant, from: Bearing) -> Exposure {
  claim if result.amount > 0 { result.shares.sum(share => share.percent) == 100 }

  wind = Wind { ..site.wind, from }
  total = amount(site, place, pollutant, from)
  parts =
    site.stacks.map(stack => air_map.air_at(place, [stack], wind, site.grid).amount(pollutant))
  Exposure { wind_from: from, amount: total, shares: shares.split(total, parts) }
}

pub fn given(site: Scenario, place: Place, pollutant: Pollutant) -> Exposure {
  in_wind(site, place, pollutant, site.wind.from)
}

fn turned(from: Bearing, degrees: Int) -> Bearing {
  require 0 <= degrees < 360

  // Bearings grow clockwise.
  claim result < 360 and (result - from - Degrees(degrees)) % 360 == 0

  (from + Degrees(degrees)) % 360
}

// The least turn of the wind, in whole degrees clockwise, that brings the place the most.
fn worst_turn(site: Scenario, place: Place, pollutant: Pollutant) -> Int {
  claim 0 <= result < 360
  claim every turn in 0..360 {
    amount(site, place, pollutant, turned(site.wind.from, turn)) returns _
  }

  claim every turn in 0..360 {
    amount(site, place, pollutant, turned(site.wind.from, turn))
      <= amount(site, place, pollutant, turned(site.wind.from, result))
  }

  claim every turn in 0..result {
    amount(site, place, pollutant, turned(site.wind.from, turn))
      < amount(site, place, pollutant, turned(site.wind.from, result))
  }

  amounts =
    List.filled_by(360, turn => amount(site, place, pollutant, turned(site.wind.from, turn)))
  amounts.find_max_by(found => found) else panic("there are 360")
}

pub fn worst(site: Scenario, place: Place, pollutant: Pollutant) -> Exposure {
  in_wind(site, place, pollutant, turned(site.wind.from, worst_turn(site, place, pollutant)))
}

proof fn no_turn_is_worse(
  site: Scenario,
  place: Place,
  pollutant: Pollutant,
  from: Bearing,
  turn: Int,
) {
  require 0 <= turn < 360, (turned(site.wind.from, turn) - from) % 360 == 0

  claim if worst_turn(site, place, pollutant) returns worst_at
      and amount(site, place, pollutant, from) returns tried {
    tried <= amount(site, place, pollutant, turned(site.wind.from, worst_at))
  }

  // The two bearings are the same or a full turn apart, so they bring the same amount.
  turning_keeps_an_amount(site, site, place, pollutant, turned(site.wind.from, turn), from)
}

// `from` is any bearing that's a whole number of degrees from the given one.
pub proof fn no_wind_is_worse(site: Scenario, place: Place, pollutant: Pollutant, from: Bearing) {
  require (from - site.wind.from) % 1 == 0

  spec again = Scenario { ..site, wind: Wind { ..site.wind, from } }
  claim if worst(site, place, pollutant) returns found
      and given(again, place, pollutant) returns other {
    other.amount <= found.amount
  }

  no_turn_is_worse(
    site,
    place,
    pollutant,
    from,
    (from - site.wind.from).units.floor_mod(36_000) / 100,
  )
}

pub proof fn the_worst_wind_repeats_it(site: Scenario, place: Place, pollutant: Pollutant) {
  claim if worst(site, place, pollutant) returns found {
    found.wind_from < 360
      and (found.wind_from - site.wind.from) % 1 == 0
      and identical(
        given(
          Scenario { ..site, wind: Wind { ..site.wind, from: found.wind_from } },
          place,
          pollutant,
        ),
        found,
      )
  }
}

// `other` in a wind from `other_from` is `site` in a wind from `from`, turned as a whole.
spec fn is_turned(site: Scenario, from: Bearing, other: Scenario, other_from: Bearing) -> Bool {
  identical(other.stacks, site.stacks)
    and are_turned_together(
      Wind { ..site.wind, from },
      site.grid,
      Wind { ..other.wind, from: other_from },
      other.grid,
    )
}

proof fn turning_keeps_an_amount(
  site: Scenario,
  other: Scenario,
  place: Place,
  pollutant: Pollutant,
  from: Bearing,
  other_from: Bearing,
) {
  require is_turned(site, from, other, other_from)

  claim if amount(site, place, pollutant, from) returns before
      and amount(other, place, pollutant, other_from) returns after {
    identical(after, before)
  }
}

proof fn turning_keeps_an_exposure(
  site: Scenario,
  other: Scenario,
  place: Place,
  pollutant: Pollutant,
  from: Bearing,
  other_from: Bearing,
) {
  require is_turned(site, from, other, other_from)

  claim if in_wind(site, place, pollutant, from) returns before
      and in_wind(other, place, pollutant, other_from) returns after {
    identical(after.amount, before.amount) and after.shares == before.shares
  }
}

proof fn turning_keeps_the_worst_turn(
  site: Scenario,
  other: Scenario,
  place: Place,
  pollutant: Pollutant,
) {
  require is_turned(site, site.wind.from, other, other.wind.from)

  claim if worst_turn(site, place, pollutant) returns before
      and worst_turn(other, place, pollutant) returns after {
    after == before
  }

  prove every turn in 0..360 {
    if amount(site, place, pollutant, turned(site.wind.from, turn)) returns before
        and amount(other, place, pollutant, turned(other.wind.from, turn)) returns after {
      identical(after, before)
    }
  }
}

pub proof fn turning_only_turns_the_wind(
  site: Scenario,
  place: Place,
  pollutant: Pollutant,
  new_wind: Wind,
  new_grid: Grid,
) {
  require are_turned_together(site.wind, site.grid, new_wind, new_grid)

  spec other = Scenario { ..site, wind: new_wind, grid: new_grid }
  claim if given(site, place, pollutant) returns before
      and given(other, place, pollutant) returns after {
    identical(after.amount, before.amount) and after.shares == before.shares
  }

  claim if worst(site, place, pollutant) returns before
      and worst(other, place, pollutant) returns after {
    identical(after.amount, before.amount)
      and after.shares == before.shares
      and ((after.wind_from - before.wind_from) - (new_wind.from - site.wind.from)) % 360 == 0
  }

  turning_keeps_the_worst_turn(site, other, place, pollutant)
  turn = worst_turn(site, place, pollutant)
  turning_keeps_an_exposure(
    site,
    other,
    place,
    pollutant,
    turned(site.wind.from, turn),
    turned(new_wind.from, turn),
  )
}
