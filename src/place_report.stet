// The lines that are printed about each place.
import printf
import vectors { vec2 }
import ./amounts
import ./exposure { Exposure }
import ./mix { Pollutant }
import ./numbers
import ./scenario { Key, Place, Scenario, Stack }
import ./shares { Share }
import ./traces

fn share_text(stacks: [Stack], share: Share) -> Text {
  name = stacks[share.stack].name
  if name.is_blank() { return "stack {share.stack + 1} {share.percent}%" }
  "{printf.replace_control_chars(name)} {share.percent}%"
}

// What follows the colon. `wind` names the wind, unless it's the given one.
fn describe(key: Key, stacks: [Stack], found: Exposure, wind: Str) -> Text {
  // The amount that's shown, and the one that's compared with the limit, is the one that was found.
  claim before numbers.concentration(shown, _) { identical(shown, found.amount) }
  claim before amounts.against_limit(used, compared) {
    identical(used, key) and identical(compared, found.amount)
  }

  claim (result == "zero") == (found.amount == 0)

  spec is_trace = found.amount > 0 and not traces.matters(key, found.amount)
  claim (result == "under 0.001 µg/m³") == (is_trace and not traces.has_low_limit(key))
  claim (result == "under 1% of the limit") == (is_trace and traces.has_low_limit(key))

  // Anything from 1% of the limit up is shown as a number.
  claim if key.limit is some(limit) and found.amount > 0 and found.amount >= limit / 100 {
    result.starts_with(amounts.rounded(key, found.amount))
  }

  claim if key.limit is some(limit) and found.amount > limit { result.contains("over the limit") }

  amount = amounts.with_unit(key, found.amount)
  if not amounts.is_shown_as_number(key, found.amount) { return amount }

  listed = found.shares.map(share => share_text(stacks, share)).join(", ")
  "{amount}{wind}{amounts.against_limit(key, found.amount)} ({listed})"
}

type WhichWind = given | worst

fn line(site: Scenario, place: Place, pollutant: Pollutant, which: WhichWind) -> Text {
  claim if which is :given
      and exposure.given(site, place, pollutant) returns found
      and site.key(pollutant).limit is some(limit)
      and found.amount > limit {
    result.contains("over the limit")
  }

  claim if which is :worst
      and exposure.worst(site, place, pollutant) returns found
      and site.key(pollutant).limit is some(limit)
      and found.amount > limit {
    result.contains("over the limit")
  }

  (found, after_name, wind): (Exposure, Str, Text) = match which {
    :given => (exposure.given(site, place, pollutant), "", "")
    :worst => {
      worst = exposure.worst(site, place, pollutant)
      (worst, " at worst", " in a wind from {numbers.bearing(worst.wind_from)}")
    }
  }

  key = site.key(pollutant)
  name = printf.replace_control_chars(key.name)
  "  {name}{after_name}: {describe(key, site.stacks, found, wind)}"
}

pub fn lines(site: Scenario) -> Text {
  var printed = ""
  for index, place in site.places {
    name = printf.replace_control_chars(place.name)
    printed += "{index + 1}. {name} {numbers.position(vec2(place.x, place.y))}\n"
    for pollutant in Pollutant.all {
      for which in WhichWind.all { printed += "{line(site, place, pollutant, which)}\n" }
    }
  }

  printed
}
