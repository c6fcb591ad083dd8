// How a pollutant's amount is shown: as a peak, in a warning or at a place.
import ./bands
import ./numbers
import ./scenario { Key }
import ./traces

type Form = zero | trace | number

fn form(key: Key, amount: F64) -> Form {
  // A verdict of "over the limit" needs a number to go with it.
  claim if key.limit is some(limit) and amount > limit { result is :number }

  prove if key.limit is some(limit) { limit / 100 <= limit }
  if amount == 0 { :zero } else if traces.is_trace(key, amount) { :trace } else { :number }
}

// Only an amount that's shown as a number gets a position, a wind, a verdict, shares or a warning.
pub fn is_shown_as_number(key: Key, amount: F64) -> Bool { form(key, amount) is :number }

fn words(key: Key, amount: F64, unit: Str) -> Text {
  match form(key, amount) {
    :zero => "zero"
    :trace => traces.words(key, unit)
    :number => "{rounded(key, amount)}{unit}"
  }
}

pub fn with_unit(key: Key, amount: F64) -> Text { words(key, amount, " µg/m³") }
pub fn without_unit(key: Key, amount: F64) -> Text { words(key, amount, "") }

// Four significant digits, or as many more as it takes to stay in the amount's band and on its side
// of the limit.
pub fn rounded(key: Key, amount: F64) -> Text {
  for digits in 4..=17 {
    text = numbers.concentration(amount, digits)
    shown = text.to_float() else panic("a concentration is finite")
    is_same_band = bands.band(key.thresholds, shown) == bands.band(key.thresholds, amount)
    is_same_side = key.is_over_limit(shown) == key.is_over_limit(amount)
    if is_same_band and is_same_side { return text }
  }

  panic("17 digits give any float exactly")
}

// Compares the exact amount, and not the rounded one that's shown.
pub fn against_limit(key: Key, amount: F64) -> Text {
  claim if key.limit is some(limit) {
    result.starts_with(", over") == (amount > limit)
      and result.starts_with(", within") == (not (amount > limit))
  }

  claim if key.limit is some(limit) and amount > limit { result.contains("over the limit") }

  limit = key.limit else return ""
  if key.is_over_limit(amount) {
    ", over the limit of {limit}"
  } else {
    ", within the limit of {limit}"
  }
}
