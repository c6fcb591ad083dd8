// The symbols for stacks and peaks, and the stacks' names.
import shading { Vec2, vec2, white }
import ./image { Image }
import ./lettering { Label }
import ./pen { Pen, Segment, circle, polyline }
import ./theme
import ./view { View }

// A stack that's on the map, at its place in the picture.
pub data StackMark { name: Text, at: Vec2 }

const stack_radius: F32 = 6
const name_room: F32 = 160

pub fn draw_stack(edit picture: Image, at: Vec2) {
  dot = [Segment { from: at, to: at }]
  Pen { color: white, width: 2 * stack_radius + 2 }.draw(edit picture, dot)
  theme.arrow.draw(edit picture, circle(at, stack_radius - 1))
  Pen { ..theme.arrow, width: 4 }.draw(edit picture, dot)
}

pub fn draw_peak(edit picture: Image, at: Vec2) {
  cross =
    polyline([at - vec2(5, 0), at + vec2(5, 0)]) + polyline([at - vec2(0, 5), at + vec2(0, 5)])
  theme.arrow.halo().draw(edit picture, cross)
  theme.arrow.draw(edit picture, cross)
}

// The room that a symbol or a name takes up. `reach` is half its width and half its height.
data Spot { center: Vec2, reach: Vec2 }

fn Spot.overlaps(self, other: Spot) -> Bool {
  gap = (@center - other.center).abs() - @reach - other.reach
  gap.x < 0 and gap.y < 0
}

// Returns the first side of a stack that has room for its name. Upwind is the likeliest to be
// clear.
fn find_spot(view: View, stack: Vec2, name: Label, taken: [Spot]) -> Spot? {
  reach = vec2(name.width() / 2 + 2, 8)
  step = reach + vec2(stack_radius + 2, stack_radius + 2)
  for side in [vec2(-1, 0), vec2(0, -1), vec2(0, 1), vec2(1, 0)] {
    spot = Spot { center: stack + step * side, reach }
    is_on_map = view.shows(spot.center - reach) and view.shows(spot.center + reach)
    if is_on_map and not taken.any(other => other.overlaps(spot)) { return spot }
  }

  none
}

// A name is left out if it would cover a symbol or an earlier name.
fn place_names(view: View, stacks: [StackMark], peak: Vec2?) -> List<(Label, Spot)> {
  symbol_reach = vec2(stack_radius + 1, stack_radius + 1)
  var taken = stacks.map(stack => Spot { center: stack.at, reach: symbol_reach })
  if peak is some(center) { taken.push(Spot { center, reach: symbol_reach }) }

  var names = List<(Label, Spot)>()
  for stack in stacks {
    if stack.name.is_blank() { continue }
    name = theme.body.label(stack.name, name_room)
    spot = find_spot(view, stack.at, name, taken) else continue
    taken.push(spot)
    names.push((name, spot))
  }

  names
}

pub fn draw(edit picture: Image, view: View, stacks: [StackMark], peak: Vec2?) {
  for (name, spot) in place_names(view, stacks, peak) {
    name.halo().draw(edit picture, spot.center, :middle)
    name.draw(edit picture, spot.center, :middle)
  }

  for stack in stacks { draw_stack(edit picture, stack.at) }
  if peak is some(at) { draw_peak(edit picture, at) }
}
