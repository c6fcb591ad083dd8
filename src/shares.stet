// Splits an amount among the stacks, in whole percents that add up to 100.

// `stack` counts from 0.
pub data Share { stack: Int, percent: Int }

// Shares are first worked out to billionths of a point. That's coarse enough that a float's
// rounding doesn't break a tie, as between 12.5% and 87.5%.
const point = 1_000_000_000

// Rounds each share down, and gives the points left over to the largest remainders, one each.
fn whole_percents(billionths: [Int]) -> List<Int> {
  require every share in billionths { share >= 0 }
  require 99 * point < billionths.sum() < 101 * point

  claim result.size == billionths.size and result.sum() == 100
  claim every i in 0..result.size { -point < result[i] * point - billionths[i] < point }

  // A share that's rounded up had a larger remainder than one that isn't, or tied and came first.
  claim every up in 0..result.size {
    every down in 0..result.size {
      if result[up] * point > billionths[up] and result[down] * point <= billionths[down] {
        billionths[up] % point > billionths[down] % point
          or (billionths[up] % point == billionths[down] % point and up < down)
      }
    }
  }

  var percents = billionths.map(share => share / point)
  var remainders = billionths.map(share => share % point)
  for given in percents.sum()..100 {
    invariant percents.sum() == given and remainders.sum() == billionths.sum() - given * point
    invariant every i in 0..percents.size {
      remainders[i] == billionths[i] - percents[i] * point and -point < remainders[i] < point
    }

    largest = remainders.find_max_by(remainder => remainder) else panic("there are shares")
    percents[largest] += 1
    remainders[largest] -= point
  }

  percents
}

// The largest percent comes first, and those of 0% are left out.
fn listed(percents: [Int]) -> List<Share> {
  require every percent in percents { percent >= 0 }

  claim result.sum(share => share.percent) == percents.sum()
  claim every share in result {
    0 <= share.stack < percents.size
      and share.percent == percents[share.stack]
      and share.percent > 0
  }

  claim every i in 1..result.size {
    result[i - 1].percent > result[i].percent
      or (result[i - 1].percent == result[i].percent and result[i - 1].stack < result[i].stack)
  }

  var shares = List<Share>()
  for stack, percent in percents {
    invariant every i in 0..shares.size {
      every j in 0..i { shares[j].stack < shares[i].stack }
    }

    if percent > 0 { shares.push(Share { stack, percent }) }
  }

  shares.sorted_by(share => -share.percent)
}

// `parts` is what each stack adds to the total.
pub fn split(total: F64, parts: [F64]) -> List<Share> {
  claim if total == 0 { result.is_empty() } else { result.sum(share => share.percent) == 100 }

  if total == 0 { return [] }

  percents = whole_percents(parts.map(part => {
    (part / total * F64(100 * point)).round().to_int() else panic("a part is finite")
  }))

  listed(percents)
}
