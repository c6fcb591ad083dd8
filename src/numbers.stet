// Numbers as they're shown to people.
import printf

// Four significant digits, or all of the whole part if that's longer.
pub fn concentration(amount: F64) -> Text {
  if amount >= 1000 { amount.to_fixed(0) } else { printf.format_double(amount, 'g', 4) }
}

// To the nearest meter.
pub fn meters(length: F64) -> Text {
  whole = length.round().to_int() else panic("coordinates and reaches have ranges")
  "{whole} m"
}

expect [0.0, 0.000012344, 0.5, 12.346, 999.96, 123456.7].map(concentration)
  == ["0", "1.234e-05", "0.5", "12.35", "1000", "123457"]

expect [-0.2, -12.6, 4500.0].map(meters) == ["0 m", "-13 m", "4500 m"]
