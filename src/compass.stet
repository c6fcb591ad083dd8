// Shows how the map is turned: an arrow for the wind, and a needle for north.
import shading { Vec2, vec2 }
import extra/space
import ./grid { Bearing }
import ./image { Image }
import ./pen { Segment, circle, polyline }
import ./theme

const radius: F32 = 22

// The wind blows to the right, so a west wind has north at the top. The picture's y runs down.
fn north(wind_from: Bearing) -> Vec2 { space.direction_from_degrees(180 - F64(wind_from)).to_f32() }

fn arrow(tail: Vec2, tip: Vec2) -> List<Segment> {
  back = (tail - tip).normalize_or_zero() * 9
  side = back.perpendicular() * 0.5
  polyline([tail, tip]) + polyline([tip + back + side, tip, tip + back - side])
}

pub fn draw(edit picture: Image, center: Vec2, wind_from: Bearing) {
  needle = north(wind_from)
  theme.rule.draw(edit picture, circle(center, radius))
  theme.arrow.draw(
    edit picture,
    arrow(center - needle * (radius - 5), center + needle * (radius - 4)),
  )
  theme.body.label("N").draw(edit picture, center + needle * (radius + 11), :middle)

  tail = center - vec2(radius + 90, -6)
  theme.arrow.draw(edit picture, arrow(tail, tail + vec2(60, 0)))
  theme.body.label("wind").draw(edit picture, tail + vec2(24, -14), :middle)
}
