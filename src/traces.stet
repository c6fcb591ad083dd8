// Amounts that are too small to matter, and so are shown without a number.
import ./bands { Level }
import ./scenario { Key }

pub spec fn has_low_limit(key: Key) -> Bool { key.limit is some(limit) and limit < 0.1 }

// It's more than a trace.
pub spec fn matters(key: Key, amount: F64) -> Bool {
  amount >= 0.001
    or (key.limit is some(limit) and limit < 0.1 and amount > 0 and amount >= limit / 100)
}

// Returns the limit, if it's so low that 0.001 µg/m³ would be more than 1% of it.
fn low_limit(key: Key) -> Level? {
  limit = try key.limit
  if limit < 0.1 { limit } else { none }
}

// Goes by the exact amount. Zero isn't a trace.
pub fn is_trace(key: Key, amount: F64) -> Bool {
  // Nothing that's 1% of its limit or more is played down, however small it is.
  claim if key.limit is some(limit) and amount >= limit / 100 { not result }

  0 < amount < (low_limit(key).map(limit => limit / 100) else 0.001)
}

// What's shown in place of a trace. `unit` follows an amount, but not a percent.
pub fn words(key: Key, unit: Str) -> Text {
  if low_limit(key) is none { "under 0.001{unit}" } else { "under 1% of the limit" }
}
