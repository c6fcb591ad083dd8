import vectors
import ./grid { Grid }
import ./image { Area }
import ./pixels { expect_only }

expect north(270) == vec2(0, -1)
expect north(180) == vec2(1, 0)

test "the needle points to where a stack that's due north would be drawn" (wind_from: Bearing) {
  // On a plan whose y axis points east, north is along the negative x axis.
  (rotation, due_north) =
    each((Bearing(0), vectors.vec2(0.0, 1.0)), (Bearing(90), vectors.vec2(-1.0, 0.0)))
  in_wind = Grid { rotation }.frame(wind_from).from_plan(due_north).to_f32()
  expect (north(wind_from) - vec2(in_wind.x, -in_wind.y)).length() < 1e-6
}

test "the needle is marked N, and the other arrow is marked wind" {
  var picture = Image.blank(200, 100)
  draw(edit picture, vec2(150, 50), 270)
  expect_only(picture, Area { ..picture.area(), bottom: 26 }, (edit alone) => {
    theme.body.label("N").draw(edit alone, vec2(150, 17), :middle)
  })

  expect_only(picture, Area { left: 0, top: 0, right: 86, bottom: 52 }, (edit alone) => {
    theme.body.label("wind").draw(edit alone, vec2(62, 42), :middle)
  })
}
