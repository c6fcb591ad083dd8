fn pairs(parts: [F64]) -> List<(Int, Int)> {
  split(parts.sum(), parts).map(share => (share.stack, share.percent))
}

test "the points left over go to the largest remainders, and the largest percent is first" {
  expect pairs([10.4, 20.7, 68.9]) == [(2, 69), (1, 21), (0, 10)]
  expect pairs([10.4, 20.3, 69.3]) == [(2, 69), (1, 20), (0, 11)]
  expect pairs([10.6, 20.7, 68.7]) == [(2, 69), (1, 21), (0, 10)]
}

test "shares of 0% are left out, and nothing has no shares" {
  expect pairs([0, 0.4, 99.6]) == [(2, 100)]
  expect pairs([0, 0.6, 99.4]) == [(2, 99), (1, 1)]
  expect pairs([0, 0]) == [] and pairs([]) == []
}

test "every tie goes to the stack listed first, however small or large the amounts" {
  unit = each(1.0, 0.1, 3.3e-7, 5e-324, 1e32)
  expect pairs([unit, unit, unit]) == [(0, 34), (1, 33), (2, 33)]
  expect pairs([unit, 7 * unit]) == [(1, 87), (0, 13)]
  expect pairs([7 * unit, unit]) == [(0, 88), (1, 12)]
  expect pairs([4 * unit, unit, unit]) == [(0, 67), (1, 17), (2, 16)]
  expect pairs([unit, unit, 4 * unit]) == [(2, 66), (0, 17), (1, 17)]
}

test "equal percents are in the order listed, and not that of their exact shares" {
  expect pairs([49.9, 50.1]) == [(0, 50), (1, 50)]
}

test "of 3000 equal stacks, the first 100 get a point each" {
  expect pairs(List.filled(3000, 0.1)) == List.filled_by(100, stack => (stack, 1))
}

// The rule for rounding shares that NOTES.md gives, in exact whole numbers.
fn model(weights: [Int]) -> List<(Int, Int)> {
  total = weights.sum()
  if total == 0 { return [] }

  var percents = weights.map(weight => 100 * weight / total)
  by_remainder = List
    .filled_by(weights.size, stack => stack)
    .sorted_by(stack => (-(100 * weights[stack] % total), stack))
  for stack in by_remainder[..100 - percents.sum()] { percents[stack] += 1 }

  var listed = List<(Int, Int)>()
  for percent in reverse 1..101 {
    for stack in 0..weights.size {
      if percents[stack] == percent { listed.push((stack, percent)) }
    }
  }

  listed
}

test "it matches the rule in exact arithmetic" (weights: List<u8>, scale: u16) {
  bound = each(4, 256)
  whole = weights.map(weight => Int(weight) % bound)
  expect pairs(whole.map(weight => F64(weight) * (F64(scale) + 1) / 977)) == model(whole)
}

test "shares add up to 100, and each is less than a point from the true one" (
  drawn: List<(u16, u8)>,
  magnitude: u8,
) {
  parts = drawn.map(((digits, shift)) => {
    F64(digits).ldexp(4 * Int(magnitude) - 1074 + Int(shift) % 64)
  })

  total = parts.sum()
  if total == 0 { return }

  shares = split(total, parts)
  expect shares.sum(share => share.percent) == 100
  for stack, part in parts {
    percent = shares.first_where(share => share.stack == stack)?.percent else 0
    expect (F64(percent) - part / total * 100).abs() < 1
  }
}
