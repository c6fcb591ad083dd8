// Amounts that are too small to matter, and so are shown without a number.
import ./scenario { Key }

pub const words = "under 0.001"

// Goes by the exact amount. A limit can be lower still, and a trace that's over it does matter, so
// that one is shown as any larger amount is.
pub fn is_negligible(key: Key, amount: F64) -> Bool {
  // Nothing that's 1% of its limit or more is played down, however small it is.
  claim if key.limit is some(limit) and amount >= limit / 100 { not result }

  0 < amount < 0.001 and not (key.limit is some(limit) and amount > limit)
}
