import shading { black }

const thin = Pen { color: black, width: 1 }

fn drawn(segments: [Segment]) -> Image {
  var picture = Image.blank(8, 4)
  thin.draw(edit picture, segments)
  picture
}

fn column(picture: Image, x: Int) -> List<u8> { List.filled_by(4, y => picture.get(x, y)[0]) }

test "a line through pixels' centers is sharp, and one between them shades both" {
  expect column(drawn(polyline([vec2(0, 1.5), vec2(8, 1.5)])), 3) == [255, 0, 255, 255]
  expect column(drawn(polyline([vec2(0, 2), vec2(8, 2)])), 3) == [255, 188, 188, 255]
}

test "a joint doesn't show" {
  expect drawn(polyline([vec2(0, 2), vec2(3.5, 2), vec2(8, 2)])).to_ppm()
    == drawn(polyline([vec2(0, 2), vec2(8, 2)])).to_ppm()
}

test "a segment of no length is a dot" {
  expect column(drawn(polyline([vec2(3.5, 2.5), vec2(3.5, 2.5)])), 3) == [255, 255, 0, 255]
}

test "nothing is drawn outside the clip" {
  var picture = Image.blank(8, 4)
  line = polyline([vec2(3.5, -50), vec2(3.5, 50)])
  thin.draw_within(edit picture, line, Area { left: 0, top: 1, right: 8, bottom: 3 })
  expect column(picture, 3) == [255, 0, 0, 255]
}

test "a circle is closed and round" {
  ring = circle(vec2(5, 5), 10)
  expect (ring[0].from - ring[ring.size - 1].to).length() < 0.001
  expect ring.all(side => (side.distance(vec2(5, 5)) - 10).abs() < 0.05)
}
