import ./bands { Level }

test "an amount is zero, a trace or a number, and only a number of µg/m³ has the unit" {
  (limit, amount, printed, in_table, is_number): (Level, F64, Str, Str, Bool) = each(
    (196, 0, "zero", "zero", false),
    (196, 0.0009, "under 0.001 µg/m³", "under 0.001", false),
    (196, 0.001, "0.001 µg/m³", "0.001", true),
    (0.05, 0.0004, "under 1% of the limit", "under 1% of the limit", false),
    (0.05, 0.0009, "0.0009 µg/m³", "0.0009", true),
  )

  key = Key { name: "a", limit }
  expect with_unit(key, amount) == printed and without_unit(key, amount) == in_table
  expect is_shown_as_number(key, amount) == is_number
}

test "an amount that only reaches the limit is within it" {
  key = Key { name: "a", limit: 196 }
  expect against_limit(key, 196) == ", within the limit of 196"
  expect against_limit(key, 196.001) == ", over the limit of 196"
  expect against_limit(Key { name: "a" }, 196) == ""
}

test "an amount has four digits, unless that would put it past its limit or in another band" {
  key = Key { name: "a", thresholds: [200], limit: 196 }
  expect [123.456, 195.996, 196.0004, 199.96, 200.04].map(amount => rounded(key, amount))
    == ["123.5", "196", "196.0004", "199.96", "200"]
}
