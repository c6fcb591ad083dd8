import ./grid { Coordinate, Grid }
import ./samples { NearbyPlace, NearbyStack, few_stacks }
import ./scenario { Stack }
import ./textbook { agrees_to_nine_digits }

fn site_of(nearby: [NearbyStack], wind: Wind, rotation: Bearing) -> Scenario {
  Scenario { wind, stacks: few_stacks(nearby), grid: Grid { rotation } }
}

test "the worst amount is the textbook's highest of 360, and comes in the wind that's named" (
  nearby: List<NearbyStack>,
  listed: NearbyPlace,
  wind: Wind,
  rotation: Bearing,
  pollutant: Pollutant,
) {
  (site, place) = (site_of(nearby, wind, rotation), listed.place())
  found = worst(site, place, pollutant)
  expect found.wind_from < 360 and (found.wind_from - wind.from) % 1 == 0

  for degrees in 0..360 {
    from = Bearing(wind.from % 1 + Degrees(degrees))
    expected =
      textbook.place_amount(place, site.stacks, Wind { ..wind, from }, site.grid, Int(pollutant))
    expect expected < found.amount or agrees_to_nine_digits(found.amount, expected)
    if from == found.wind_from { expect agrees_to_nine_digits(found.amount, expected) }
  }
}

test "each share is less than a point from what the textbook gives for that stack alone" (
  nearby: List<NearbyStack>,
  listed: NearbyPlace,
  wind: Wind,
  rotation: Bearing,
  pollutant: Pollutant,
) {
  (site, place) = (site_of(nearby, wind, rotation), listed.place())
  for found in [given(site, place, pollutant), worst(site, place, pollutant)] {
    expect found.shares.sum(share => share.percent) == if found.amount == 0 { 0 } else { 100 }

    blowing = Wind { ..wind, from: found.wind_from }
    for index, stack in site.stacks {
      part = textbook.place_amount(place, [stack], blowing, site.grid, Int(pollutant))
      percent = found.shares.first_where(share => share.stack == index)?.percent else 0

      // The two formulas round differently near the smallest float, and agree above this.
      expect (F64(percent) * found.amount - 100 * part).abs() < found.amount + 1e-290
    }
  }
}

test "running again in the worst wind gives exactly the worst amount and shares" (
  nearby: List<NearbyStack>,
  listed: NearbyPlace,
  wind: Wind,
  rotation: Bearing,
  pollutant: Pollutant,
) {
  (site, place) = (site_of(nearby, wind, rotation), listed.place())
  found = worst(site, place, pollutant)
  again = Scenario { ..site, wind: Wind { ..wind, from: found.wind_from } }
  expect given(again, place, pollutant) == found
  expect worst(again, place, pollutant) == found
}

const kiln = Stack { x: 0, y: 0, height: 20, rates: [1, 1, 0] }

fn worst_wind(
  stacks: List<Stack>,
  place: Place,
  from: Bearing,
  pollutant: Pollutant = :first,
) -> Bearing {
  site = Scenario { wind: Wind { speed: 3, from, stability: :d }, stacks }
  worst(site, place, pollutant).wind_from
}

test "of two winds that pass a place equally closely, the worst is the least turn" {
  (x, y, straight): (Coordinate, Coordinate, Bearing) =
    each((500, 0, 270), (0, 500, 180), (-500, 0, 90), (400, 400, 225), (-400, 400, 135))
  place = Place { name: "Farm", x, y }
  expect worst_wind([kiln], place, 10.5) == straight - 0.5
  expect worst_wind([kiln], place, straight - 0.5) == straight - 0.5
  expect worst_wind([kiln], place, straight + 0.5) == straight + 0.5
  expect worst_wind([kiln], place, straight + 1.5) == straight - 0.5
}

test "of two stacks that are alike on either side of a place, the worst is the next clockwise" {
  stacks: List<Stack> = [kiln, Stack { ..kiln, y: 1000 }]
  place = Place { name: "Farm", x: 0, y: 500 }
  expect [Bearing(0), 1, 180, 181, 360].map(from => worst_wind(stacks, place, from))
    == [0, 180, 180, 0, 0]

  // Nobody emits the third, so every wind ties.
  expect worst_wind(stacks, place, 77.25, :third) == 77.25
}
