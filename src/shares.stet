// Splits an amount among the stacks, in whole percents that add up to 100.

// `stack` counts from 0.
pub data Share { stack: Int, percent: Int }

// Shares are first worked out to billionths of a point. That's coarse enough that a float's
// rounding doesn't break a tie, as between 12.5% and 87.5%.
const point = 1_000_000_000

// Rounds each share down, and gives the points left over to the largest remainders, one each.
fn whole_percents(billionths: [Int]) -> List<Int> {
  require every share in billionths { share >= 0 }
  require 99 * point < billionths.sum() < 101 * point

  var percents = billionths.map(share => share / point)
  var remainders = billionths.map(share => share % point)
  for _ in percents.sum()..100 {
    largest = remainders.find_max_by(remainder => remainder) else panic("there are shares")
    percents[largest] += 1
    remainders[largest] -= point
  }

  percents
}

// `parts` is what each stack adds. The largest percent comes first, and those of 0% are left out.
pub fn split(parts: [F64]) -> List<Share> {
  total = parts.sum()
  if total == 0 { return [] }

  percents = whole_percents(parts.map(part => {
    (part / total * F64(100 * point)).round().to_int() else panic("a part is finite")
  }))

  List
    .filled_by(parts.size, stack => Share { stack, percent: percents[stack] })
    .filter(share => share.percent > 0)
    .sorted_by(share => -share.percent)
}
