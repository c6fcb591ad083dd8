// Numbers as they're shown to people.
import printf
import ./grid { Bearing, PlanPoint }

// That many significant digits, or all of the whole part if that's longer.
pub fn concentration(amount: F64, digits: Int) -> Text {
  if amount >= (10.0).powi(digits - 1) { return amount.to_fixed(0) }
  printf.format_double(amount, 'g', digits)
}

// To the nearest meter.
fn meters(length: F64) -> Text {
  whole = length.round().to_int() else panic("coordinates and reaches have ranges")
  "{whole} m"
}

pub fn position(at: PlanPoint) -> Text { "(x {meters(at.x)}, y {meters(at.y)})" }

pub fn bearing(degrees: Bearing) -> Text { "{degrees.text().without_trailing_zeros()}°" }

expect [0.0, 0.000012344, 0.5, 12.346, 999.96, 123456.7].map(amount => concentration(amount, 4))
  == ["0", "1.234e-05", "0.5", "12.35", "1000", "123457"]

expect [12.34567, 1000.44, 99999.96].map(amount => concentration(amount, 6))
  == ["12.3457", "1000.44", "100000"]

expect [-0.2, -12.6, 4500.0].map(meters) == ["0 m", "-13 m", "4500 m"]

expect [Bearing(0), 90.5, 100, 328.25].map(degrees => bearing(degrees))
  == ["0°", "90.5°", "100°", "328.25°"]
