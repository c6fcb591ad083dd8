// A helper for the tests that look at a picture.
import ./image { Area, Image }

// Draws something by itself, and expects that part of the picture to hold just the same.
pub fn expect_only(picture: Image, area: Area, draw_alone: fn(edit Image)) {
  var alone = Image.blank(picture.width, picture.height)
  draw_alone(edit alone)
  var wrong_pixels = 0
  for y in area.top..area.bottom {
    for x in area.left..area.right {
      if picture.get(x, y) != alone.get(x, y) { wrong_pixels += 1 }
    }
  }

  expect wrong_pixels == 0
}
