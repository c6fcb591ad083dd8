// Traces the lines where a concentration crosses a level, by marching squares.
import shading { Vec2, vec2 }
import ./pen { Segment }

// A value for each cell, row by row.
pub data Field { columns: Int, rows: Int, values: List<F64> }
  where columns > 0 and rows > 0 and values.size == columns * rows

// A cell's center, measured in cells from the field's top left corner, and the value there.
data Sample { at: Vec2, value: F64 }

// Just outside the field, a cell repeats its neighbor, so that lines run all the way to the edge.
fn Field.sample(self, column: Int, row: Int) -> Sample {
  Sample {
    at: vec2(F32(column) + 0.5, F32(row) + 0.5),
    value: @values[row.clamp(0, @rows - 1) * @columns + column.clamp(0, @columns - 1)],
  }
}

fn crossing(a: Sample, b: Sample, level: F64) -> Vec2 {
  a.at.mix(b.at, F32((level - a.value) / (b.value - a.value)))
}

// `corners` go in order around a square. As in the bands, a value at the level counts as above it.
fn trace_square(edit segments: List<Segment>, corners: [Sample; 4], level: F64) {
  var crossings = List<Vec2>()
  for i, corner in corners {
    next = corners[(i + 1) % 4]
    if (corner.value >= level) != (next.value >= level) {
      crossings.push(crossing(corner, next, level))
    }
  }

  // At a saddle there are four crossings, and the lines cut off the corners that differ from the
  // middle.
  if crossings.size == 4 {
    middle = corners.sum(corner => corner.value) / 4
    if (middle >= level) != (corners[0].value >= level) { crossings.swap(1, 3) }
  }

  for pair in crossings.chunks(2) { segments.push(Segment { from: pair[0], to: pair[1] }) }
}

// The segments are measured in cells from the field's top left corner.
pub fn Field.contour(self, level: F64) -> List<Segment> {
  var segments = List<Segment>()
  for row in 0..=@rows {
    for column in 0..=@columns {
      corners = [
        @sample(column - 1, row - 1),
        @sample(column, row - 1),
        @sample(column, row),
        @sample(column - 1, row),
      ]
      trace_square(edit segments, corners, level)
    }
  }

  segments
}
