test "a trace is above zero and under 0.001, by its exact amount" {
  key = each(Key { name: "a" }, Key { name: "a", limit: 196 }, Key { name: "a", limit: 0.001 })
  expect is_negligible(key, each(5e-324, 2.552e-11, 0.00099998, (0.001).nextafter(0)))
  expect not is_negligible(key, each(0.0, -0.0, 0.001, 0.0010001, 200.0))
}

test "a trace matters if it's over its limit, but not if it only reaches it" {
  key = Key { name: "a", limit: 0.0002 }
  expect [0.0001, 0.0002, 0.00020000001].map(amount => is_negligible(key, amount))
    == [true, true, false]
}
