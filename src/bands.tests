test "a concentration that equals a threshold is in the band above it" {
  expect [0.0, 0.99, 1.0, 9.99, 10.0, 1e30].map(amount => band([1, 10], amount))
    == [0, 0, 1, 1, 2, 2]
}

fn luminance(shade: Rgb) -> F32 { 0.2126 * shade.r + 0.7152 * shade.g + 0.0722 * shade.b }

test "each band is plainly darker than the one below it" {
  count = each(1..=max_thresholds)
  thresholds: Thresholds =
    List.filled_by(count, i => Level.of(F64(i + 1)) else panic("it's above 0"))
  for upper in 1..=count {
    expect luminance(color(thresholds, upper)) < luminance(color(thresholds, upper - 1)) - 0.015
  }
}
