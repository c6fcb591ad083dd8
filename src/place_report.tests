import ./grid { Bearing, Grid }
import ./samples { NearbyPlace, NearbyStack, few_places, few_stacks, turned_by }
import ./scenario { Wind }

const stacks: List<Stack> = [Stack { x: 0, y: 0, height: 20, rates: [1, 1, 1] }]

test "an amount is rounded and judged as a peak is, and only zero is called zero" {
  key = Key { name: "a", thresholds: [200], limit: 196 }
  (amount, shown) = each(
    (0.0, "zero"),
    (5e-324, "under 0.001 µg/m³"),
    (0.00099998, "under 0.001 µg/m³"),
    (0.001, "0.001 µg/m³, within the limit of 196 (stack 1 100%)"),
    (196.0, "196 µg/m³, within the limit of 196 (stack 1 100%)"),
    (196.0004, "196.0004 µg/m³, over the limit of 196 (stack 1 100%)"),
    (199.96, "199.96 µg/m³, over the limit of 196 (stack 1 100%)"),
  )
  found = Exposure { wind_from: 0, amount, shares: shares.split(amount, [amount]) }
  expect describe(key, stacks, found, "") == shown
}

test "a trace has no wind, verdict or shares, but 1% of a low limit does" {
  key = Key { name: "a", limit: 0.0002 }
  (amount, shown) = each(
    (0.0000019, "under 1% of the limit"),
    (0.0000021, "2.1e-06 µg/m³ in a wind from 9°, within the limit of 0.0002 (stack 1 100%)"),
    (0.0002, "0.0002 µg/m³ in a wind from 9°, within the limit of 0.0002 (stack 1 100%)"),
    (0.0003, "0.0003 µg/m³ in a wind from 9°, over the limit of 0.0002 (stack 1 100%)"),
  )
  found = Exposure { wind_from: 9, amount, shares: shares.split(amount, [amount]) }
  expect describe(key, stacks, found, " in a wind from 9°") == shown
}

test "no name can add a line of its own" {
  site = Scenario {
    wind: Wind { speed: 3, from: 270, stability: :d },
    stacks: [Stack { ..stacks[0], name: "Kiln\n2. Farm" }],
    pollutants: [Key { name: "a\nb" }, Key { name: "c\r\nd" }, Key { name: "e" }],
    places: [Place { name: "School\n  a: zero", x: 500, y: 0 }],
  }

  expect lines(site).lines().size == 7
}

// Turns the wind that a line names, if it names one.
fn with_wind_turned(printed: Str, angle: Bearing) -> Text {
  (before, some(rest)) = printed.cut_text(" from ") else return printed
  (bearing, some(after)) = rest.cut_text("°") else panic("a bearing is in degrees")
  degrees = bearing.to_float() else panic("a bearing is a number")
  hundredths = ((degrees + F64(angle)) * 100).round().floor_mod(36_000)
  "{before} from {hundredths / 100}°{after}"
}

test "turning the wind and the grid together turns each worst wind, and changes nothing else" (
  nearby: List<NearbyStack>,
  listed: List<NearbyPlace>,
  wind: Wind,
  angle: Bearing,
) {
  site = Scenario { wind, stacks: few_stacks(nearby), places: few_places(listed, at_most: 3) }

  expect lines(turned_by(site, angle)).lines().map(printed => "{printed}")
    == lines(site).lines().map(printed => with_wind_turned(printed, angle))
}
