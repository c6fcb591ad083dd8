test "a slope's contour is interpolated between cells, and runs past both edges" {
  field = Field { columns: 2, rows: 1, values: [0, 8] }
  expect field.contour(2) == [
    Segment { from: vec2(0.75, -0.5), to: vec2(0.75, 0.5) },
    Segment { from: vec2(0.75, 0.5), to: vec2(0.75, 1.5) },
  ]
}

test "a flat field has no contour, even at its own level" {
  expect Field { columns: 2, rows: 2, values: [3, 3, 3, 3] }.contour(each(1.0, 3.0, 5.0)).is_empty()
}

test "a cone's contour is a circle" {
  center = vec2(10.5, 10.5)
  values = List.filled_by(21 * 21, i => 20 - F64(i % 21 - 10).hypot(F64(i / 21 - 10)))
  ring = Field { columns: 21, rows: 21, values }.contour(12.7)
  expect ring.all(segment => ((segment.from - center).length() - 7.3).abs() < 0.05)
  expect (ring.sum(segment => (segment.to - segment.from).length()) - 45.87).abs() < 0.2
}

test "a saddle joins the corners that agree with its middle" {
  field = Field { columns: 2, rows: 2, values: [10, 0, 0, 10] }
  (level, cut_corner) = each((2.0, vec2(1.4, 0.6)), (8.0, vec2(0.6, 0.6)))
  expect field.contour(level).any(segment => segment.distance(cut_corner) < 0.001)
}

test "a contour crosses between two neighbors just if they're on opposite sides of its level" (
  heights: [u8; 12],
  below: u8,
) {
  level = F64(below % 4) + 0.5
  values = heights.map(height => F64(height % 5))
  segments = Field { columns: 4, rows: 3, values }.contour(level)
  for index, value in values {
    for other in [index + 1, index + 4] {
      if other >= 12 or (other == index + 1 and other % 4 == 0) { continue }
      link = Segment { from: center_of(index), to: center_of(other) }
      ends = segments.flat_map(segment => [segment.from, segment.to])
      expected = if (value > level) == (values[other] > level) { 0 } else { 2 }
      expect ends.count(end => link.distance(end) < 0.001) == expected
    }
  }
}

fn center_of(index: Int) -> Vec2 { vec2(F32(index % 4) + 0.5, F32(index / 4) + 0.5) }

test "a cell that's exactly at the level is inside its contour, as it's in the band above" {
  expect Field { columns: 2, rows: 1, values: [0, 8] }.contour(8).size == 2
  expect Field { columns: 2, rows: 1, values: [8, 9] }.contour(8).is_empty()
}
