// Antialiased lines. A pixel's center is half a unit right of and below its coordinates.
import math { tau }
import shading { Rgb, Vec2, direction, saturate, vec2, white }
import ./image { Area, Image }

pub data Segment { from: Vec2, to: Vec2 }

pub data Pen { color: Rgb, width: F32 }

// A wider white pen, to go under this one so that it shows against any band.
pub fn Pen.halo(self) -> Pen { Pen { color: white, width: @width + 2 } }

// How far from a line it leaves any ink.
pub fn Pen.reach(self) -> F32 { @width / 2 + 0.5 }

pub fn Segment.distance(self, point: Vec2) -> F32 {
  along = @to - @from
  length_squared = along.length_squared()
  if length_squared == 0 { return (point - @from).length() }
  (point - @from.mix(@to, saturate((point - @from).dot(along) / length_squared))).length()
}

// The pixels within reach of a segment.
fn Segment.surroundings(self, reach: F32) -> Area {
  low = @from.min(@to) - vec2(reach, reach)
  high = @from.max(@to) + vec2(reach, reach)
  Area {
    left: whole(low.x.floor()),
    top: whole(low.y.floor()),
    right: whole(high.x.ceil()),
    bottom: whole(high.y.ceil()),
  }
}

fn whole(coordinate: F32) -> Int { coordinate.to_int() else panic("lines are near the picture") }

pub fn polyline(points: [Vec2]) -> List<Segment> {
  var segments = List<Segment>()
  for i in 1..points.size {
    segments.push(Segment { from: points[i - 1], to: points[i] })
  }

  segments
}

// Runs through the pixels just outside an area.
pub fn outline(area: Area) -> List<Segment> {
  (left, right) = (F32(area.left) - 0.5, F32(area.right) + 0.5)
  (top, bottom) = (F32(area.top) - 0.5, F32(area.bottom) + 0.5)
  polyline([
    vec2(left, top),
    vec2(right, top),
    vec2(right, bottom),
    vec2(left, bottom),
    vec2(left, top),
  ])
}

pub fn circle(center: Vec2, radius: F32) -> List<Segment> {
  sides = 48
  polyline(
    List.filled_by(sides + 1, i => center + direction(F32(tau * F64(i) / F64(sides))) * radius)
  )
}

pub fn Pen.draw(self, edit picture: Image, segments: [Segment]) {
  @draw_within(edit picture, segments, picture.area())
}

// Each pixel is blended just once, for its nearest segment, so that joints don't show as dark
// beads.
pub fn Pen.draw_within(self, edit picture: Image, segments: [Segment], clip: Area) {
  reach = @reach()
  var coverage = Map<(Int, Int), F32>()
  for segment in segments {
    near = segment.surroundings(reach).intersection(clip)
    for y in near.top..near.bottom {
      for x in near.left..near.right {
        covered = saturate(reach - segment.distance(vec2(F32(x) + 0.5, F32(y) + 0.5)))
        if covered > 0 {
          edit most = coverage.get_or_insert((x, y), 0)
          most = max(most, covered)
        }
      }
    }
  }

  for (x, y), covered in coverage { picture.blend(x, y, @color, covered) }
}
