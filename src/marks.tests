import ./grid { Grid }

const whole_map = View(Grid {}, 0, 0)

fn kiln(x: F32, y: F32) -> StackMark { StackMark { name: "Kiln", at: vec2(x, y) } }

// Which way each name lies from a point.
fn sides(stacks: [StackMark], peak: Vec2?) -> List<Vec2> {
  place_names(whole_map, stacks, peak)
    .map(((_, spot)) => (spot.center - stacks[0].at).normalize_or_zero())
}

test "a name goes upwind of its stack, unless the edge or the peak is in the way" {
  expect sides([kiln(200, 100)], none) == [vec2(-1, 0)]
  expect sides([kiln(25, 100)], none) == [vec2(0, -1)]
  expect sides([kiln(2, 100)], none) == [vec2(1, 0)]
  expect sides([kiln(200, 100)], vec2(180, 100)) == [vec2(0, -1)]
}

test "of many stacks in one place, only those with room are named" {
  expect sides(List.filled(9, kiln(200, 100)), none)
    == [vec2(-1, 0), vec2(0, -1), vec2(0, 1), vec2(1, 0)]
}

test "no name covers another, or a stack" (places: List<(u8, u8)>) {
  stacks = places.map(((x, y)) => kiln(F32(x), F32(y)))
  spots = place_names(whole_map, stacks, none).map(((_, spot)) => spot)
  for spot in spots {
    expect spots.count(other => other.overlaps(spot)) == 1
    expect not stacks.any(stack => Spot { center: stack.at, reach: vec2(6, 6) }.overlaps(spot))
  }
}
