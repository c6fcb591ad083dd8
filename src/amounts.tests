test "an amount that only reaches the limit is within it" {
  key = Key { name: "a", limit: 196 }
  expect against_limit(key, 196) == ", within the limit of 196"
  expect against_limit(key, 196.001) == ", over the limit of 196"
  expect against_limit(Key { name: "a" }, 196) == ""
}

test "an amount has four digits, unless that would put it past its limit or in another band" {
  key = Key { name: "a", thresholds: [200], limit: 196 }
  expect [123.456, 195.996, 196.0004, 199.96, 200.04].map(amount => rounded(key, amount))
    == ["123.5", "196", "196.0004", "199.96", "200"]
}
