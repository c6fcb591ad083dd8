import ./grid { Grid }
import ./pixels { expect_only }

const whole_map = View(Grid {}, 0, 0)

fn kiln(x: F32, y: F32) -> StackMark { StackMark { name: "Kiln", at: vec2(x, y) } }

// Which way each name lies from a point.
fn sides(stacks: [StackMark], peak: Vec2?) -> List<Vec2> {
  arrange_names(whole_map, stacks, peak, [])
    .map(((_, footprint)) => (footprint.center - stacks[0].at).normalize_or_zero())
}

test "a name goes upwind of its stack, unless the edge or the peak is in the way" {
  expect sides([kiln(200, 100)], none) == [vec2(-1, 0)]
  expect sides([kiln(25, 100)], none) == [vec2(0, -1)]
  expect sides([kiln(2, 100)], none) == [vec2(1, 0)]
  expect sides([kiln(200, 100)], vec2(180, 100)) == [vec2(0, -1)]
}

test "of many stacks at one point, only those with room are named" {
  expect sides(List.filled(9, kiln(200, 100)), none)
    == [vec2(-1, 0), vec2(0, -1), vec2(0, 1), vec2(1, 0)]
}

test "no name covers another, or a stack" (positions: List<(u8, u8)>) {
  stacks = positions.map(((x, y)) => kiln(F32(x), F32(y)))
  footprints = arrange_names(whole_map, stacks, none, []).map(((_, footprint)) => footprint)
  for footprint in footprints {
    expect footprints.count(other => other.overlaps(footprint)) == 1
    expect not stacks.any(
      stack => Footprint { center: stack.at, reach: vec2(6, 6) }.overlaps(footprint)
    )
  }
}

test "every stack is drawn, with its own name" {
  stacks = [
    kiln(100, 20),
    StackMark { name: "", at: vec2(150, 50) },
    StackMark { name: "Dryer", at: vec2(100, 80) },
  ]
  var picture = Image.blank(200, 100)
  draw(edit picture, whole_map, stacks, vec2(180, 20), [])
  expect_only(picture, picture.area(), (edit alone) => {
    for (name, y) in [("Kiln", F32(20)), ("Dryer", F32(80))] {
      label = theme.body.label(name)
      label.draw(edit alone, vec2(100 - (label.width() / 2 + 2 + 8), y), :middle)
    }

    for stack in stacks { draw_stack(edit alone, stack.at) }
    draw_peak(edit alone, vec2(180, 20))
  })
}

fn school(x: F32, y: F32) -> PlaceMark { PlaceMark { number: 7, name: "School", at: vec2(x, y) } }

test "each place's number fits in its box, and looks like no other" {
  var seen = Set<List<u8>>()
  for number in 1..=50 {
    expect theme.number.label("{number}").width() + theme.number.pen.width < 2 * box_reach.x - 2

    var picture = Image.blank(24, 20)
    draw_box(edit picture, vec2(12, 10), number)
    expect seen.add(picture.to_ppm())
  }
}

test "a place's name goes beside its box, in the room that the stacks' names leave" {
  // Both names would go between the two symbols, since there's no room for the stack's upwind.
  names = arrange_names(whole_map, [kiln(2, 100)], none, [
    PlaceBox { place: school(85, 100), center: vec2(85, 100) },
  ])
  expect names.map(((name, _)) => name.width())
    == ["Kiln", "School"].map(name => theme.body.label(name).width())
  expect names[0].1.center.x > 2 and names[0].1.center.y == 100
  expect names[1].1.center == vec2(85, 100 - 17)
}

fn box_center(place: PlaceMark, stacks: [StackMark], peak: Vec2?, limit_line: [Segment]) -> Vec2 {
  arrange_boxes(whole_map, whole_map.area(), stacks, peak, [place], limit_line)[0].center
}

test "a box stays on its place, unless a stack, the peak, the limit's line or an edge is there" {
  place = school(200, 100)
  expect box_center(place, [kiln(217, 100)], vec2(200, 85), []) == place.at
  expect box_center(place, [kiln(200, 100)], none, []) == vec2(200, 80)
  expect box_center(place, [], vec2(200, 90), []) == vec2(200, 120)
  expect box_center(place, [], none, polyline([vec2(205, 0), vec2(205, 200)])) == vec2(178, 100)
  expect box_center(school(2, 100), [], none, []) == vec2(24, 100)
  expect box_center(school(200, 2), [], none, []) == vec2(200, 22)
  expect box_center(school(200, 280), [], none, []) == vec2(200, 260)
}

test "a box that has moved points to its place" {
  var picture = Image.blank(100, 100)
  draw(edit picture, whole_map, [], none, [
    PlaceBox { place: school(80.5, 70.5), center: vec2(80.5, 30.5) },
  ])
  expect picture.get(81, 70) == pixel(theme.dot.color)
  for y in 40..67 { expect picture.get(80, y) == pixel(theme.rule.color) }
}

test "one place's pointer doesn't rub out another's dot" {
  crossed = PlaceBox { place: school(80.5, 50.5), center: vec2(50.5, 50.5) }
  crossing = PlaceBox { place: school(81.5, 70.5), center: vec2(81.5, 20.5) }
  var picture = Image.blank(100, 100)
  draw(edit picture, whole_map, [], none, [crossed, crossing])
  for x in 79..=81 { expect picture.get(x, 50) == pixel(theme.dot.color) }
}

// The flat and the narrow map are each one pixel across, and have the least room that any map gets.
test "50 crowded places all get boxes and names that cover nothing, however small the map" (
  scatter: List<(u8, u8)>,
) {
  view = View(each(Grid {}, Grid { crosswind: 0 }, Grid { upwind: 0, downwind: 0 }), 0, 0)
  room = Area { left: 0, top: 0, right: max(view.width(), 1000), bottom: max(view.height(), 110) }
  places = List.filled_by(50, index => {
    (x, y) = scatter.get(index) else (0, 0)
    PlaceMark {
      number: index + 1,
      name: "Farm",
      at: vec2(F32(Int(x) % view.width()), F32(Int(y) % view.height())),
    }
  })

  stacks = [kiln(0, 0)]
  boxes = arrange_boxes(view, room, stacks, none, places, [])
  expect boxes.map(box => box.place) == places and boxes.all(box => box.fits(view, room))

  footprints = [round_symbol(stacks[0].at)]
    + boxes.map(box => box.footprint())
    + arrange_names(view, stacks, none, boxes).map(((_, footprint)) => footprint)
  for footprint in footprints {
    expect footprints.count(other => other.overlaps(footprint)) == 1
  }

  for box in boxes {
    expect places.all(place => place == box.place or not place.dot().overlaps(box.footprint()))
  }
}
