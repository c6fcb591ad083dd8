// The symbols for stacks, peaks and places, and the names beside them.
import shading { Vec2, vec2, white }
import ./axes
import ./image { Area, Image, pixel }
import ./lettering { Label }
import ./pen { Pen, Segment, circle, outline, polyline }
import ./theme
import ./view { View }

// A stack that's on the map, and where it is in the picture.
pub data StackMark { name: Text, at: Vec2 }

// A place that's on the map. It's numbered as it is in print.
pub data PlaceMark { number: Int, name: Text, at: Vec2 }

// The box with a place's number is centered on the place, unless it had to move aside.
pub data PlaceBox { place: PlaceMark, center: Vec2 }

const stack_radius: F32 = 6

// How far a stack's symbol or the peak's cross reaches from its center, with its white border.
pub const symbol_reach: F32 = stack_radius + 1.5

const name_room: F32 = 160

// Half the width and half the height of a place's box, which has room for two digits.
const box_reach: Vec2 = vec2(10, 8)

pub fn draw_stack(edit picture: Image, at: Vec2) {
  dot = [Segment { from: at, to: at }]
  Pen { color: white, width: 2 * stack_radius + 2 }.draw(edit picture, dot)
  theme.arrow.draw(edit picture, circle(at, stack_radius - 1))
  Pen { ..theme.arrow, width: 4 }.draw(edit picture, dot)
}

pub fn draw_peak(edit picture: Image, at: Vec2) {
  cross =
    polyline([at - vec2(5, 0), at + vec2(5, 0)]) + polyline([at - vec2(0, 5), at + vec2(0, 5)])
  theme.arrow.halo().draw(edit picture, cross)
  theme.arrow.draw(edit picture, cross)
}

pub fn draw_box(edit picture: Image, center: Vec2, number: Int) {
  at = center.map(coordinate => coordinate.round())
  (low, high) = (at - box_reach, at + box_reach)
  inside = Area {
    left: Int(low.x) + 1,
    top: Int(low.y) + 1,
    right: Int(high.x) - 1,
    bottom: Int(high.y) - 1,
  }

  picture.fill(inside, pixel(white))
  theme.rule.draw(edit picture, outline(inside))
  theme.number.label("{number}").draw(edit picture, at, :middle)
}

// Joins each box that has moved aside to a dot on its place.
fn draw_pointers(edit picture: Image, boxes: [PlaceBox]) {
  moved = boxes.filter(box => box.center != box.place.at)
  lines = moved.map(box => Segment { from: box.center, to: box.place.at })
  dots = moved.map(box => Segment { from: box.place.at, to: box.place.at })
  theme.rule.halo().draw(edit picture, lines)
  theme.dot.halo().draw(edit picture, dots)
  theme.rule.draw(edit picture, lines)
  theme.dot.draw(edit picture, dots)
}

// The room that a symbol or a name takes up. `reach` is half its width and half its height.
data Footprint { center: Vec2, reach: Vec2 }

fn Footprint.overlaps(self, other: Footprint) -> Bool {
  gap = (@center - other.center).abs() - @reach - other.reach
  gap.x < 0 and gap.y < 0
}

// Returns the first side of a symbol that has room for its name. Upwind is the likeliest to be
// clear.
fn room_for_name(view: View, symbol: Footprint, name: Label, taken: [Footprint]) -> Footprint? {
  reach = vec2(name.width() / 2 + 2, 8)
  step = reach + (symbol.reach + vec2(1, 1))
  for side in [vec2(-1, 0), vec2(0, -1), vec2(0, 1), vec2(1, 0)] {
    footprint = Footprint { center: symbol.center + step * side, reach }
    is_on_map = view.shows(footprint.center - reach) and view.shows(footprint.center + reach)
    if is_on_map and not taken.any(other => other.overlaps(footprint)) { return footprint }
  }

  none
}

fn round_symbol(center: Vec2) -> Footprint {
  Footprint { center, reach: vec2(stack_radius + 1, stack_radius + 1) }
}

fn PlaceMark.dot(self) -> Footprint { Footprint { center: @at, reach: vec2(3, 3) } }
fn PlaceBox.footprint(self) -> Footprint { Footprint { center: @center, reach: box_reach } }

// The ways that a box can move, shortest first. There are enough for 50 places in one corner.
const moves: List<Vec2> = List
  .filled_by(41 * 41, i => vec2(F32(i % 41 - 20) * 22, F32(i / 41 - 20) * 20))
  .sorted_by(move => move.length_squared())

// Whether a box is inside `room`, and clear of the distances that are lettered below the map.
fn PlaceBox.fits(self, view: View, room: Area) -> Bool {
  (low, high) = (@center - box_reach, @center + box_reach)
  axis = axes.area_below(view)
  is_on_axis = high.y > F32(axis.top) and low.y < F32(axis.bottom) and low.x < F32(axis.right)
  F32(room.left) <= low.x
    and high.x <= F32(room.right)
    and F32(room.top) <= low.y
    and high.y <= F32(room.bottom)
    and not is_on_axis
}

// Moves each box as little as it takes for its number to be read and for it to hide no other mark.
// `room` is the map and the blank paper beside and below it, which a small map needs.
pub fn arrange_boxes(
  view: View,
  room: Area,
  stacks: [StackMark],
  peak: Vec2?,
  places: [PlaceMark],
  limit_line: [Segment],
) -> List<PlaceBox> {
  var taken = stacks.map(stack => round_symbol(stack.at))
  if peak is some(center) { taken.push(round_symbol(center)) }

  var boxes = List<PlaceBox>()
  for place in places {
    dots = places.filter(other => other.number != place.number).map(other => other.dot())
    move = moves.first_where(move => {
      box = PlaceBox { place, center: place.at + move }
      box.fits(view, room)
        and not taken.any(other => other.overlaps(box.footprint()))
        and not dots.any(other => other.overlaps(box.footprint()))
        and limit_line.all(segment => segment.distance(box.center) > box_reach.length())
    }) else vec2(0, 0)

    box = PlaceBox { place, center: place.at + move }
    taken.push(box.footprint())
    boxes.push(box)
  }

  boxes
}

// A name is left out if it would cover a symbol or an earlier name. The stacks' names come first.
fn arrange_names(
  view: View,
  stacks: [StackMark],
  peak: Vec2?,
  boxes: [PlaceBox],
) -> List<(Label, Footprint)> {
  named = stacks.map(stack => (stack.name, round_symbol(stack.at)))
    + boxes.map(box => (box.place.name, box.footprint()))
  var taken = named.map(((_, symbol)) => symbol) + boxes.map(box => box.place.dot())
  if peak is some(center) { taken.push(round_symbol(center)) }

  var names = List<(Label, Footprint)>()
  for (text, symbol) in named {
    if text.is_blank() { continue }
    name = theme.body.label(text, name_room)
    footprint = room_for_name(view, symbol, name, taken) else continue
    taken.push(footprint)
    names.push((name, footprint))
  }

  names
}

pub fn draw(edit picture: Image, view: View, stacks: [StackMark], peak: Vec2?, boxes: [PlaceBox]) {
  draw_pointers(edit picture, boxes)
  for (name, footprint) in arrange_names(view, stacks, peak, boxes) {
    name.halo().draw(edit picture, footprint.center, :middle)
    name.draw(edit picture, footprint.center, :middle)
  }

  for box in boxes { draw_box(edit picture, box.center, box.place.number) }
  for stack in stacks { draw_stack(edit picture, stack.at) }
  if peak is some(at) { draw_peak(edit picture, at) }
}
