// What's said about each pollutant's peak, and any worse air that the grid misses, in print and in
// the picture.
import printf
import ./air_map { AirMap, Spot }
import ./amounts
import ./exposure
import ./grid { Grid }
import ./mix { Pollutant }
import ./numbers
import ./scenario { Key, Scenario, Wind, are_turned_together }
import ./traces

spec fn is_highest(amount: F64, map: AirMap, pollutant: Pollutant) -> Bool {
  (every cell in map.cells { cell.amount(pollutant) <= amount })
    and any cell in map.cells { cell.amount(pollutant) == amount }
}

spec fn is_highest_spot(amount: F64, map: AirMap, pollutant: Pollutant) -> Bool {
  (every spot in map.spots { spot.air.amount(pollutant) <= amount })
    and any spot in map.spots { spot.air.amount(pollutant) == amount }
}

spec fn has_cell_over_limit(key: Key, map: AirMap, pollutant: Pollutant) -> Bool {
  key.limit is some(limit) and any cell in map.cells { cell.amount(pollutant) > limit }
}

spec fn has_spot_over_limit(key: Key, map: AirMap, pollutant: Pollutant) -> Bool {
  key.limit is some(limit) and any spot in map.spots { spot.air.amount(pollutant) > limit }
}

spec fn has_spot_off_map_over_limit(key: Key, map: AirMap, pollutant: Pollutant) -> Bool {
  key.limit is some(limit)
    and any spot in map.spots { spot.is_off_map and spot.air.amount(pollutant) > limit }
}

spec fn has_cell_that_matters(key: Key, map: AirMap, pollutant: Pollutant) -> Bool {
  any cell in map.cells { traces.matters(key, cell.amount(pollutant)) }
}

spec fn has_only_traces(key: Key, map: AirMap, pollutant: Pollutant) -> Bool {
  not has_cell_that_matters(key, map, pollutant)
    and any cell in map.cells { cell.amount(pollutant) > 0 }
}

// A spot that's more than this many times the peak cell is worth a warning, even within the limit.
const tolerated_ratio = 1.1

fn is_worth_a_warning(key: Key, spot: F64, peak: F64) -> Bool {
  if not amounts.is_shown_as_number(key, spot) { return false }
  spot > tolerated_ratio * peak or (key.is_over_limit(spot) and not key.is_over_limit(peak))
}

// Returns the highest spot, if the cells understate it.
fn missed_spot(key: Key, map: AirMap, pollutant: Pollutant) -> Spot? {
  claim if result is some(missed) { identical(map.highest_spot(pollutant), some(missed)) }
  claim (result is not none)
    == ((any spot in map.spots {
      traces.matters(key, spot.air.amount(pollutant))
        and every cell in map.cells { spot.air.amount(pollutant) > 1.1 * cell.amount(pollutant) }
    })
      or (has_spot_over_limit(key, map, pollutant)
        and not has_cell_over_limit(key, map, pollutant)))

  spot = try map.highest_spot(pollutant)
  peak = map.peak(pollutant)
  if is_worth_a_warning(key, spot.air.amount(pollutant), peak.amount) { spot } else { none }
}

// How a warning names a spot.
fn spot_words(key: Key, spot: Spot, pollutant: Pollutant) -> Text {
  claim result.contains(amounts.rounded(key, spot.air.amount(pollutant)))
    and result.contains(numbers.position(spot.at))

  amount = spot.air.amount(pollutant)
  verdict = amounts.against_limit(key, amount)
  "{amounts.rounded(key, amount)} µg/m³ {numbers.position(spot.at)}{verdict}"
}

// The warning of worse air than the cells show, on the map or off it.
fn missed_warning(key: Key, map: AirMap, pollutant: Pollutant) -> Text? {
  claim (result is none) == (missed_spot(key, map, pollutant) is none)
  claim before numbers.position(at) {
    map.highest_spot(pollutant) is some(highest) and identical(at, highest.at)
  }

  // The amount that's shown, and the one that's compared with the limit, is the highest spot's.
  claim before numbers.concentration(shown, _) { is_highest_spot(shown, map, pollutant) }
  claim before amounts.against_limit(used, compared) {
    identical(used, key) and is_highest_spot(compared, map, pollutant)
  }

  // Air that's over the limit is never passed over because the cells missed it.
  claim if has_spot_over_limit(key, map, pollutant)
      and not has_cell_over_limit(key, map, pollutant) {
    result is some(words) and words.contains("over the limit")
  }

  spot = try missed_spot(key, map, pollutant)
  "but the grid misses {spot_words(key, spot, pollutant)}"
}

// Returns the highest spot off the map, if it's over the limit and isn't the missed spot.
fn spot_beyond(key: Key, map: AirMap, pollutant: Pollutant) -> Spot? {
  claim if result is some(beyond) { identical(map.highest_spot_off_map(pollutant), some(beyond)) }
  claim (result is not none)
    == (has_spot_off_map_over_limit(key, map, pollutant)
      and not identical(missed_spot(key, map, pollutant), map.highest_spot_off_map(pollutant)))

  // The missed spot is the highest of all, so if it's off the map, it's the highest there too.
  if missed_spot(key, map, pollutant) is some(missed) and missed.is_off_map { return none }

  spot = try map.highest_spot_off_map(pollutant)
  if key.is_over_limit(spot.air.amount(pollutant)) { spot } else { none }
}

fn off_map_warning(key: Key, map: AirMap, pollutant: Pollutant) -> Text? {
  spot = try spot_beyond(key, map, pollutant)
  "off the map it reaches {spot_words(key, spot, pollutant)}"
}

// All the warnings of air that the map doesn't show, in the order that they're given.
fn warnings(key: Key, map: AirMap, pollutant: Pollutant) -> List<Text> {
  var found = List<Text>()
  if missed_warning(key, map, pollutant) is some(missed) { found.push(missed) }
  if off_map_warning(key, map, pollutant) is some(beyond) { found.push(beyond) }

  found
}

// Returns the index of the peak's cell, if there's enough there to be worth pointing out.
pub fn notable_peak(key: Key, map: AirMap, pollutant: Pollutant) -> Int? {
  claim if result is not none { result == map.peak(pollutant).index }
  claim (result is not none) == has_cell_that_matters(key, map, pollutant)

  peak = map.peak(pollutant)
  if amounts.is_shown_as_number(key, peak.amount) { peak.index } else { none }
}

// What the cells show. A warning takes the place of the remark about the grid's edge.
fn summary(key: Key, map: AirMap, pollutant: Pollutant, location: Str, has_warning: Bool) -> Text {
  // The amount that's shown, and the one that's compared with the limit, is the map's highest.
  claim before numbers.concentration(shown, _) { is_highest(shown, map, pollutant) }
  claim before amounts.against_limit(used, compared) {
    identical(used, key) and is_highest(compared, map, pollutant)
  }

  // Nobody is told that polluted air is clean.
  claim (result == "zero in every cell") == every cell in map.cells { cell.amount(pollutant) == 0 }

  claim (result == "under 0.001 µg/m³ in every cell")
    == (has_only_traces(key, map, pollutant) and not traces.has_low_limit(key))
  claim (result == "under 1% of the limit in every cell")
    == (has_only_traces(key, map, pollutant) and traces.has_low_limit(key))

  // No amount that matters is played down.
  claim if any cell in map.cells { cell.amount(pollutant) >= 0.001 } { result.starts_with("peak ") }
  claim if key.limit is some(limit) and any cell in map.cells {
    cell.amount(pollutant) > 0 and cell.amount(pollutant) >= limit / 100
  } {
    result.starts_with("peak ")
  }

  claim if has_cell_over_limit(key, map, pollutant) { result.contains("over the limit") }

  peak = map.peak(pollutant)
  amount = amounts.with_unit(key, peak.amount)
  if not amounts.is_shown_as_number(key, peak.amount) { return "{amount} in every cell" }

  var line = "peak {amount}{location}{amounts.against_limit(key, peak.amount)}"
  if map.grid.is_on_edge(map.grid.cell(peak.index)) and not has_warning {
    line += "; that's on the grid's edge, so it may be higher outside"
  }

  line
}

// All that's said about a pollutant, both in its printed line and in its heading.
pub data Findings { summary: Text, warnings: List<Text> }

// `location` says where the peak is. The picture leaves it out, since it has a cross there.
pub fn findings(key: Key, map: AirMap, pollutant: Pollutant, location: Str = "") -> Findings {
  claim if has_spot_off_map_over_limit(key, map, pollutant) {
    map.highest_spot_off_map(pollutant) is some(highest)
      and result.warnings.last() is some(last)
      and last.contains(spot_words(key, highest, pollutant))
  }

  warned = warnings(key, map, pollutant)
  Findings {
    summary: summary(key, map, pollutant, location, has_warning: not warned.is_empty()),
    warnings: warned,
  }
}

fn Findings.in_one_line(self) -> Text {
  claim result.starts_with(@summary)
  claim every warning in @warnings { result.contains(warning) }

  var line = copy @summary
  for warning in @warnings { line += "; {warning}" }
  line
}

fn peak_location(scenario: Scenario, map: AirMap, pollutant: Pollutant) -> Text {
  cell = map.grid.cell(map.peak(pollutant).index)
  on_plan = map.grid.frame(scenario.wind.from).to_plan(map.grid.center(cell))
  " in column {cell.column}, row {cell.row} {numbers.position(on_plan)}"
}

fn printed_line(scenario: Scenario, map: AirMap, pollutant: Pollutant) -> Text {
  claim if has_cell_over_limit(scenario.key(pollutant), map, pollutant)
      or has_spot_over_limit(scenario.key(pollutant), map, pollutant) {
    result.contains("over the limit")
  }

  // Whatever is on the map, the worst air beyond it is named if it's over the limit.
  claim if has_spot_off_map_over_limit(scenario.key(pollutant), map, pollutant) {
    map.highest_spot_off_map(pollutant) is some(highest)
      and result.contains(spot_words(scenario.key(pollutant), highest, pollutant))
  }

  key = scenario.key(pollutant)
  found = findings(key, map, pollutant, peak_location(scenario, map, pollutant))
  "{printf.replace_control_chars(key.name)}: {found.in_one_line()}"
}

pub fn peaks(scenario: Scenario, map: AirMap) -> Text {
  var lines = ""
  for pollutant in Pollutant.all { lines += "{printed_line(scenario, map, pollutant)}\n" }

  lines
}

pub proof fn no_line_reassures_while_a_place_is_over(
  site: Scenario,
  index: Int,
  pollutant: Pollutant,
) {
  require 0 <= index < site.places.size

  claim if air_map.compute(site.stacks, site.wind, site.grid, site.places) returns map
      and exposure.given(site, site.places[index], pollutant) returns found
      and site.key(pollutant).limit is some(limit)
      and found.amount > limit
      and printed_line(site, map, pollutant) returns line {
    line.contains("over the limit")
  }
}

pub proof fn turning_changes_no_line(
  site: Scenario,
  new_wind: Wind,
  new_grid: Grid,
  pollutant: Pollutant,
) {
  require are_turned_together(site.wind, site.grid, new_wind, new_grid)

  spec turned = Scenario { ..site, wind: new_wind, grid: new_grid }
  claim if air_map.compute(site.stacks, site.wind, site.grid, site.places) returns map
      and air_map.compute(
        turned.stacks, turned.wind, turned.grid, turned.places,
      ) returns turned_map {
    printed_line(turned, turned_map, pollutant) == printed_line(site, map, pollutant)
  }

  prove every index in 0..site.stacks.size * air_map.spots_per_stack + site.places.size {
    if air_map.compute(site.stacks, site.wind, site.grid, site.places) returns map
        and air_map.compute(
          turned.stacks, turned.wind, turned.grid, turned.places,
        ) returns turned_map {
      identical(turned_map.spots[index], map.spots[index])
    }
  } by {
    air_map.turning_changes_no_spot(
      site.stacks, site.wind, site.grid, site.places, new_wind, new_grid, index,
    )
  }

  prove if air_map.compute(site.stacks, site.wind, site.grid, site.places) returns map
      and air_map.compute(
        turned.stacks, turned.wind, turned.grid, turned.places,
      ) returns turned_map {
    identical(turned_map.spots, map.spots) and identical(turned_map.cells, map.cells)
  }
}
