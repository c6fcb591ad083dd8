test "a trace is above zero and under 0.001, by its exact amount" {
  key = each(Key { name: "a" }, Key { name: "a", limit: 196 }, Key { name: "a", limit: 0.1 })
  expect is_trace(key, each(5e-324, 2.552e-11, 0.00099998, (0.001).nextafter(0)))
  expect not is_trace(key, each(0.0, -0.0, 0.001, 0.0010001, 200.0))
  expect words(key, "") == "under 0.001"
}

test "with a limit below 0.1, a trace is above zero and under a hundredth of it" {
  (limit, hundredth) = each((0.0999, 0.000999), (0.001, 0.00001), (0.0002, 0.000002), (1e-7, 1e-9))
  key = Key { name: "a", limit: Level(limit) }
  expect is_trace(key, each(5e-324, hundredth * 0.999999999))
  expect not is_trace(key, each(0.0, -0.0, hundredth * 1.000000001, limit, limit * 2, 0.001))
  expect words(key, " µg/m³") == "under 1% of the limit"
}

// A float holds both of these numbers exactly.
test "just 1% of the limit isn't a trace" {
  key = Key { name: "a", limit: 100.0 / 4096 }
  expect not is_trace(key, 1.0 / 4096) and is_trace(key, (1.0 / 4096).nextafter(0))
}
