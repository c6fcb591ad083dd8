// The symbols for stacks, peaks and places, and the names beside them.
import shading { Vec2, vec2, white }
import ./image { Area, Image, pixel }
import ./lettering { Label }
import ./pen { Pen, Segment, circle, outline, polyline }
import ./theme
import ./view { View }

// A stack that's on the map, at its place in the picture.
pub data StackMark { name: Text, at: Vec2 }

// A place that's on the map. It's numbered as it is in print.
pub data PlaceMark { number: Int, name: Text, at: Vec2 }

const stack_radius: F32 = 6
const name_room: F32 = 160

// Half the width and half the height of a place's box, which has room for two digits.
const box_reach: Vec2 = vec2(10, 8)

pub fn draw_stack(edit picture: Image, at: Vec2) {
  dot = [Segment { from: at, to: at }]
  Pen { color: white, width: 2 * stack_radius + 2 }.draw(edit picture, dot)
  theme.arrow.draw(edit picture, circle(at, stack_radius - 1))
  Pen { ..theme.arrow, width: 4 }.draw(edit picture, dot)
}

pub fn draw_peak(edit picture: Image, at: Vec2) {
  cross =
    polyline([at - vec2(5, 0), at + vec2(5, 0)]) + polyline([at - vec2(0, 5), at + vec2(0, 5)])
  theme.arrow.halo().draw(edit picture, cross)
  theme.arrow.draw(edit picture, cross)
}

pub fn draw_box(edit picture: Image, center: Vec2, number: Int) {
  at = center.map(coordinate => coordinate.round())
  (low, high) = (at - box_reach, at + box_reach)
  inside = Area {
    left: Int(low.x) + 1,
    top: Int(low.y) + 1,
    right: Int(high.x) - 1,
    bottom: Int(high.y) - 1,
  }

  picture.fill(inside, pixel(white))
  theme.rule.draw(edit picture, outline(inside))
  theme.number.label("{number}").draw(edit picture, at, :middle)
}

// The room that a symbol or a name takes up. `reach` is half its width and half its height.
data Spot { center: Vec2, reach: Vec2 }

fn Spot.overlaps(self, other: Spot) -> Bool {
  gap = (@center - other.center).abs() - @reach - other.reach
  gap.x < 0 and gap.y < 0
}

// Returns the first side of a symbol that has room for its name. Upwind is the likeliest to be
// clear.
fn find_spot(view: View, symbol: Spot, name: Label, taken: [Spot]) -> Spot? {
  reach = vec2(name.width() / 2 + 2, 8)
  step = reach + (symbol.reach + vec2(1, 1))
  for side in [vec2(-1, 0), vec2(0, -1), vec2(0, 1), vec2(1, 0)] {
    spot = Spot { center: symbol.center + step * side, reach }
    is_on_map = view.shows(spot.center - reach) and view.shows(spot.center + reach)
    if is_on_map and not taken.any(other => other.overlaps(spot)) { return spot }
  }

  none
}

fn round_symbol(center: Vec2) -> Spot {
  Spot { center, reach: vec2(stack_radius + 1, stack_radius + 1) }
}

// A name is left out if it would cover a symbol or an earlier name. The stacks' names come first.
fn place_names(
  view: View,
  stacks: [StackMark],
  peak: Vec2?,
  places: [PlaceMark] = [],
) -> List<(Label, Spot)> {
  named = stacks.map(stack => (stack.name, round_symbol(stack.at)))
    + places.map(place => (place.name, Spot { center: place.at, reach: box_reach }))
  var taken = named.map(((_, symbol)) => symbol)
  if peak is some(center) { taken.push(round_symbol(center)) }

  var names = List<(Label, Spot)>()
  for (text, symbol) in named {
    if text.is_blank() { continue }
    name = theme.body.label(text, name_room)
    spot = find_spot(view, symbol, name, taken) else continue
    taken.push(spot)
    names.push((name, spot))
  }

  names
}

pub fn draw(
  edit picture: Image,
  view: View,
  stacks: [StackMark],
  peak: Vec2?,
  places: [PlaceMark] = [],
) {
  for (name, spot) in place_names(view, stacks, peak, places) {
    name.halo().draw(edit picture, spot.center, :middle)
    name.draw(edit picture, spot.center, :middle)
  }

  for place in places { draw_box(edit picture, place.at, place.number) }
  for stack in stacks { draw_stack(edit picture, stack.at) }
  if peak is some(at) { draw_peak(edit picture, at) }
}
