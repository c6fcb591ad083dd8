import vectors { vec2 }

fn source(height: Height) -> Source {
  Source { at: vec2(0, 0), height, rates: Mix { first: 100, second: 50, third: 0 } }
}

// The expected values were worked out separately from Briggs's table, for 100 g/s from a height of
// 50 m in a wind of 5 m/s, 1 km downwind and 30 m to the side.
table worked_example(stability: Stability) -> F64 {
  :a => 145.5829
  :b => 312.7365
  :c => 631.1463
  :d => 854.5226
  :e => 401.9261
  :f => 2.5954
}

test "each stability class matches its worked example" {
  stability = each(Stability.all)
  found = source(50).concentration(vec2(1000, 30), 5, stability)
  expect found.first.is_near(worked_example(stability), 0.0001)
  expect found.second == found.first / 2
  expect found.third == 0
}

test "the wind carries all that a source emits through each cross section" {
  stability = each(Stability.all)
  x = each(200.0, 3000.0)

  // A ground-level plume is half a bell in height, whose area is its peak times this depth.
  depth = spread(stability, x).vertical * (pi / 2).sqrt()
  var micrograms_per_second = 0.0
  for y in -5000..=5000 {
    micrograms_per_second += source(0).concentration(vec2(x, F64(y)), 5, stability).first * depth
      * 5
  }

  expect micrograms_per_second.is_near(100e6, 1)
}

test "a plume starts a meter downwind of its source" {
  expect source(0).concentration(vec2(each(-500.0, 0.0, 1e-300, 0.99), 0), 5, :d) == clean
  expect source(0).concentration(vec2(1, 0), 5, :d).first > 0
}

test "a taller stack never makes the air at ground level worse" (
  a: Height,
  b: Height,
  x: u16,
  y: i16,
  speed: Speed,
  stability: Stability,
) {
  at = vec2(F64(x), F64(y))
  under_taller = source(max(a, b)).concentration(at, speed, stability).first
  under_shorter = source(min(a, b)).concentration(at, speed, stability).first
  expect 0 <= under_taller <= under_shorter
}

test "the check on exp passes for any exponent that isn't positive" (size: F64) {
  if not size.is_nan() { expect 0 <= decay(-size.abs()) <= 1 }
}

expect [0.0, -0.0, -5e-324, -1e-17, -746.0, -F64.infinity()].map(exponent => F64(decay(exponent)))
  == [1, 1, 1, 1, 0, 0]
