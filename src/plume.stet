// The Gaussian plume: what one steady source adds to the air at ground level.
import json { Json }
import math { pi }
import vectors { Vec2 }
import ./mix { Mix, clean }

// Meters in the wind's frame: x runs downwind, and y to the left of someone who faces that way.
pub type WindPoint = Vec2<F64>

// Every stack and every cell is this close to the wind frame's origin.
pub spec fn is_on_site(point: WindPoint) -> Bool {
  -1e9 <= point.x <= 1e9 and -1e9 <= point.y <= 1e9
}

// These ranges are far wider than any real site needs. They keep every concentration finite.
pub type Speed = F64 where 0.01 <= it <= 1000, "must be from 0.01 to 1000 meters a second"
pub type Height = F64 where 0 <= it <= 100_000, "must be from 0 to 100000 meters"

// Pasquill's classes, from very unstable air (a) to stable air (f).
pub type Stability = a | b | c | d | e | f

pub Stability is Json {
  a as "A"
  b as "B"
  c as "C"
  d as "D"
  e as "E"
  f as "F"
}

// A source in the wind's frame.
pub data Source { at: WindPoint, height: Height, rates: Mix }

// The standard deviations of a plume's cross section, in meters.
data Spread { sideways: F64, vertical: F64 }

const micrograms_per_gram = 1e6

// A plume starts as a point, where the formula divides by zero. So it counts from this far
// downwind.
const nearest_meters = 1.0

// Briggs's 1973 formulas for open country, x meters downwind.
fn spread(stability: Stability, x: F64) -> Spread {
  claim if 1 <= x <= 3e9 {
    1e-5 <= result.sideways <= 1e9 and 1e-9 <= result.vertical <= 1e9
  }

  (sideways_slope, vertical) = match stability {
    :a => (0.22, 0.20 * x)
    :b => (0.16, 0.12 * x)
    :c => (0.11, 0.08 * x / (1 + 0.0002 * x).sqrt())
    :d => (0.08, 0.06 * x / (1 + 0.0015 * x).sqrt())
    :e => (0.06, 0.03 * x / (1 + 0.0003 * x))
    :f => (0.04, 0.016 * x / (1 + 0.0003 * x))
  }

  Spread { sideways: sideways_slope * x / (1 + 0.0001 * x).sqrt(), vertical }
}

type Fraction = F64 where 0 <= it <= 1

// The prover can't follow `exp`, so its range is checked on every call.
fn decay(exponent: F64) -> Fraction { Fraction(exponent.exp()) }

// The ground reflects the plume, which doubles it there. That's why this divides by pi, not 2 pi.
pub fn Source.concentration(self, at: WindPoint, speed: Speed, stability: Stability) -> Mix {
  // No smoke travels against the wind.
  claim if at.x < @at.x { identical(result, clean) }

  // This bound is loose. It's here to show that each amount is a finite number, and isn't negative.
  claim if is_on_site(at) and is_on_site(@at) and @rates.is_within(1e9) { result.is_within(1e32) }

  // So only a fault in `exp` itself could fail the check in `decay`.
  claim before decay(exponent) {
    if is_on_site(at) and is_on_site(@at) { exponent <= 0 }
  }

  offset = at - @at
  if offset.x < nearest_meters { return clean }

  Spread { sideways, vertical } = spread(stability, offset.x)
  aside = offset.y / sideways
  below = @height / vertical
  seconds_per_cubic_meter =
    decay(-(aside * aside + below * below) / 2) / (pi * speed * sideways * vertical)
  @rates * (seconds_per_cubic_meter * micrograms_per_gram)
}
