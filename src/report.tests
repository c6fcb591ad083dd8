import vectors { vec2 }
import ./bands { Level }
import ./grid { Bearing, Coordinate, Grid }
import ./mix { Mix }
import ./plume { Source }
import ./samples { NearbyPlace, NearbyStack, few_places, few_stacks, map_of, turned_by }
import ./scenario { Rate, Stack, Wind }
import ./textbook

test "a spot is worth a warning if it's over 1.1 times the peak, or only it is over the limit" {
  plain = Key { name: "a" }
  expect [9.0, 10.0, 11.0, 11.000001].map(spot => is_worth_a_warning(plain, spot, 10))
    == [false, false, false, true]
  expect [0.0, 0.001].map(spot => is_worth_a_warning(plain, spot, 0)) == [false, true]

  limited = Key { name: "a", limit: 196 }
  expect [196.0, 196.000001].map(spot => is_worth_a_warning(limited, spot, 190)) == [false, true]
  expect [196.0, 196.000001].map(peak => is_worth_a_warning(limited, 200, peak)) == [true, false]
}

test "a spot that's under 0.001 is only worth a warning if it's 1% of the limit or more" {
  (spot, peak) = (each(0.0003, 0.00099998), each(0.0, 0.0001))
  expect not is_worth_a_warning(Key { name: "a" }, each(5e-324, spot), peak)
  expect not is_worth_a_warning(Key { name: "a", limit: Level(spot * 101) }, spot, peak)
  expect is_worth_a_warning(Key { name: "a", limit: Level(spot * each(1.0, 99.0)) }, spot, peak)
  expect is_worth_a_warning(Key { name: "a", limit: each(Level(0.0002), Level(1e-9)) }, spot, peak)
}

// Scales a stack's rates, to bring its plume down to traces.
fn scaled(stack: Stack, scale: F64) -> Stack {
  var smaller = copy stack
  for edit rate in smaller.rates { rate = Rate(rate * scale) }
  smaller
}

// A stack on one of the grid's 6 by 5 cells, or halfway between two rows, where their cells tie.
data GridStack { column: u8, half_row: u8, height: u8, rates: [u8; 3] }

fn GridStack.stack(self) -> Stack {
  Stack {
    x: F64(@column % 6) * 100 - 100,
    y: 200 - F64(@half_row % 9) * 50,
    height: F64(@height % 40),
    rates: [F64(@rates[0]), F64(@rates[1]), F64(@rates[2])],
  }
}

// The spots' work grows with the square of this.
type GridStacks = List<GridStack> where it.size <= 64

data ModelSpot { x: F64, y: F64, amount: F64 }

// The first of the highest spots in a west wind, and the first of those beyond that grid's cells.
// Each is one of zero if they're all clean.
data ModelSpots { highest: ModelSpot, off_map: ModelSpot }

fn model_spots(site: Scenario, pollutant: Int) -> ModelSpots {
  var highest = ModelSpot { x: 0, y: 0, amount: 0 }, off_map = highest
  for behind in site.stacks {
    for meters in textbook.spot_distances() {
      var spot = ModelSpot { x: behind.x + F64(meters), y: behind.y, amount: 0 }
      for stack in site.stacks {
        rates = Mix { first: stack.rates[pollutant], second: 0, third: 0 }
        source = Source { at: vec2(stack.x, stack.y), height: stack.height, rates }
        air = source.concentration(vec2(spot.x, spot.y), site.wind.speed, site.wind.stability)
        spot.amount += air.first
      }

      if spot.amount > highest.amount { highest = spot }
      if spot.x > 450 and spot.amount > off_map.amount { off_map = spot }
    }
  }

  ModelSpots { highest, off_map }
}

// The line for one pollutant, in a west wind over that grid.
fn model_line(name: Str, in_cells: [F64], spots: ModelSpots, limit: Level) -> Text {
  (spot, far) = (spots.highest, spots.off_map)
  highest = in_cells.max() else panic("there are cells")
  is_over = in_cells.any(amount => amount > limit)
  (least, trace) = if limit < 0.1 {
    (limit / 100, "1% of the limit")
  } else {
    (0.001, "0.001 µg/m³")
  }

  is_missed =
    spot.amount >= least and (spot.amount > highest * 1.1 or (spot.amount > limit and not is_over))
  missed = "; but the grid misses {amounts.rounded(Key { name, limit }, spot.amount)} µg/m³"
    + " (x {spot.x} m, y {spot.y} m), {if spot.amount > limit { "over" } else { "within" }}"
    + " the limit of {limit}"
  var warned: Text = if is_missed { missed } else { "" }
  if far.amount > limit and not (is_missed and far == spot) {
    warned += "; off the map it reaches {amounts.rounded(Key { name, limit }, far.amount)} µg/m³"
      + " (x {far.x} m, y {far.y} m), over the limit of {limit}"
  }

  if highest == 0 { return "{name}: zero in every cell{warned}" }
  if highest < least { return "{name}: under {trace} in every cell{warned}" }

  first = in_cells.find(highest) else panic("it's one of them")
  (column, row) = (first % 6, first / 6)
  shown = amounts.rounded(Key { name, limit }, highest)
  verdict = if is_over { "over" } else { "within" }
  is_inside = 1 <= column <= 4 and 1 <= row <= 3
  edge = if is_inside { "" } else { "; that's on the grid's edge, so it may be higher outside" }
  "{name}: peak {shown} µg/m³ in column {column}, row {row}"
    + " (x {column * 100 - 100} m, y {200 - row * 100} m), {verdict} the limit of {limit}"
    + if warned.is_empty() { edge } else { warned }
}

test "each line gives its own pollutant's first highest cell and spot, against its own limit" (
  placed: GridStacks,
) {
  set_time_limit(120s)
  (scale, low_limit) = each((1.0, Level(10)), (1e-8, Level(0.0002)), (1e-8, Level(0.05)))
  site = Scenario {
    wind: Wind { speed: 3, from: 270, stability: :c },
    stacks: placed.map(stack => scaled(stack.stack(), scale)),
    pollutants: [
      Key { name: "a", limit: low_limit },
      Key { name: "b", limit: 1000 },
      Key { name: "c", limit: 30000 },
    ],
    grid: Grid { cell_size: 100, upwind: 100, downwind: 400, crosswind: 200 },
  }

  map = map_of(site)
  expect peaks(site, map).lines() == [
    model_line("a", map.cells.map(cell => cell.first), model_spots(site, 0), low_limit),
    model_line("b", map.cells.map(cell => cell.second), model_spots(site, 1), 1000),
    model_line("c", map.cells.map(cell => cell.third), model_spots(site, 2), 30000),
  ]
}

// Each limit is just under or just over the worst air, wherever that is and however slight.
test "a line says that the air is over the limit just when some cell or spot is" (
  nearby: List<NearbyStack>,
  wind: Wind,
  rotation: Bearing,
  cell_size: u8,
) {
  set_time_limit(120s)
  (is_over, scale) = (each(true, false), each(1.0, 1e-12))
  size = Int(cell_size) + 1
  var site = Scenario {
    wind,
    stacks: few_stacks(nearby).map(stack => scaled(stack, scale)),
    grid: Grid { rotation, cell_size: size, upwind: size, downwind: 9 * size, crosswind: 3 * size },
  }

  map = map_of(site)
  for index, pollutant in Pollutant.all {
    spots = textbook.spot_amounts(site.stacks, wind, site.grid, index)
    sampled = map.cells.map(cell => cell.amount(pollutant))
      + spots.map(spot => if is_over { spot.least } else { spot.most })
    worst = sampled.max() else panic("there are cells")
    if worst == 0 { continue }

    site.pollutants[index].limit = Level(worst * if is_over { 0.999999 } else { 1.000001 })
    expect peaks(site, map).lines()[index].contains("over the limit") == is_over
  }
}

// Each limit is just under or just over the worst air off the map, whatever the map itself holds.
// The grid's pin keeps the spots clear of its edge, where the model's rounding could differ.
test "a line names the highest spot off the map, once, if it's over the limit" (
  nearby: List<NearbyStack>,
  listed: List<NearbyPlace>,
  wind: Wind,
  rotation: Bearing,
  cell_size: u8,
) {
  set_time_limit(120s)
  is_over = each(true, false)
  size = Int(cell_size) + 1
  var site = Scenario {
    wind,
    stacks: few_stacks(nearby),
    places: few_places(listed, at_most: 5),
    grid: Grid {
      x: 31.4159,
      y: -15.9265,
      rotation,
      cell_size: size,
      upwind: size,
      downwind: 9 * size,
      crosswind: 3 * size,
    },
  }

  map = map_of(site)
  outside = map.spots.filter(spot => textbook.is_off_map(spot.at.x, spot.at.y, wind, site.grid))
  for index, pollutant in Pollutant.all {
    highest = outside.max_by(spot => spot.air.amount(pollutant)) else continue
    amount = highest.air.amount(pollutant)
    limit = Level.of(if is_over { amount.nextafter(0) } else { amount }) else continue
    site.pollutants[index].limit = limit
    line = "{peaks(site, map).lines()[index]}"
    if is_over {
      shown = amounts.rounded(site.pollutants[index], amount)
      named = " {shown} µg/m³ {numbers.position(highest.at)}, over the limit of {limit}"
      expect line.ends_with("; off the map it reaches{named}")
        or line.ends_with("; but the grid misses{named}")
      expect not line.contains("misses{named}; off") and not line.contains("edge")
    } else {
      expect not line.contains("off the map")
    }
  }
}

// The stacks are alike and far apart. Only the one at y = 50 is on the map, between two rows.
test "of equal spots off the map, the first is named, even if it ties with one on the map" {
  (ys, expected): ([F64; 3], Str) = each(
    ([50.0, 9e4, -9e4], "but the grid misses (x 490 m, y 50 m); off the map (x 490 m, y 90000 m)"),
    ([50.0, -9e4, 9e4], "but the grid misses (x 490 m, y 50 m); off the map (x 490 m, y -90000 m)"),
    ([9e4, 50.0, -9e4], "but the grid misses (x 490 m, y 90000 m)"),
  )

  stacks = ys.map(y => Stack { x: 0, y: Coordinate(y), height: 10, rates: [1, 0, 0] })
  map = air_map.compute(
    stacks,
    Wind { speed: 3, from: 270, stability: :f },
    Grid { cell_size: 100 },
  )
  said = warnings(Key { name: "a", limit: 196 }, map, :first).join("; ")
  expect said
      .replace(" it reaches", "")
      .replace(" 278.2 µg/m³", "")
      .replace(", over the limit of 196", "")
    == expected
}

// Peaks run from about 1e-13 to 1e19, and the level shares from none to all of a peak's digits.
test "a reader who compares the peak that's shown with the limit or the legend isn't misled" (
  rate: u16,
  magnitude: u8,
  shared_digits: u8,
  nudge: i8,
) {
  rates = [Rate((F64(rate) + 1) * (10.0).powi(4 - Int(magnitude) % 28)); 3]
  map = air_map.compute(
    [Stack { x: -1, y: 0, height: 0, rates }],
    Wind { speed: 0.03, from: 270, stability: :f },
    Grid { upwind: 0, downwind: 0, crosswind: 0 },
  )

  peak = map.cells[0].first
  level = Level(peak * (1 + F64(nudge) / 200 / (10.0).powi(Int(shared_digits) % 17)))
  key = each(
    Key { name: "a", thresholds: [1e30], limit: level },
    Key { name: "a", thresholds: [level] },
    Key { name: "a", thresholds: [level], limit: level },
  )

  line = findings(key, map, :first).summary
  if peak < 0.001 and (key.limit else 1) >= 0.1 {
    expect line == "under 0.001 µg/m³ in every cell"
    return
  }

  shown = line.words().get(1)?.to_float() else panic("the peak comes second")
  expect (shown - peak).abs() <= peak * 0.0005001
  expect (shown >= key.thresholds[0]) == (peak >= key.thresholds[0])
  if key.limit is some(limit) {
    expect line.contains(if shown > limit { "over the limit" } else { "within the limit" })
  }
}

test "a peak is placed on the plan, however that's turned" {
  // A north wind blows along the x axis of a plan whose y axis points east.
  site = Scenario {
    wind: Wind { speed: 3, from: 0, stability: :d },
    stacks: [Stack { x: 1000, y: 2100, height: 0, rates: [1, 0, 0] }],
    grid: Grid { x: 1000, y: 2000, rotation: 90, cell_size: 100 },
  }

  map = map_of(site)
  expect peak_location(site, map, :first) == " in column 6, row 6 (x 1100 m, y 2100 m)"
}

test "turning the wind and the grid together changes no line" (
  nearby: List<NearbyStack>,
  wind: Wind,
  angle: Bearing,
) {
  site = Scenario {
    wind,
    stacks: few_stacks(nearby),
    grid: Grid { x: 31.4, y: -15.9, cell_size: 100, downwind: 900 },
  }

  turned = turned_by(site, angle)
  expect peaks(turned, map_of(turned)) == peaks(site, map_of(site))
}

test "a name can't add a line of its own" {
  var site = Scenario {
    wind: Wind { speed: 3, from: 0, stability: :d },
    stacks: [],
    grid: Grid { cell_size: 1000 },
  }

  site.pollutants[0].name = "a: zero in every cell\nb"
  expect peaks(site, map_of(site)).lines().size == 3
}
