import shading { black, srgb }

test "a PPM has its header, and then each row of pixels from the top" {
  var image = Image.blank(3, 2)
  image.fill(Area { left: 1, top: 0, right: 3, bottom: 1 }, [1, 2, 3])
  image.set(0, 1, [4, 5, 6])
  rows: List<u8> = [255, 255, 255, 1, 2, 3, 1, 2, 3, 4, 5, 6, 255, 255, 255, 255, 255, 255]
  expect image.to_ppm() == concat(["P6\n3 2\n255\n", rows])
}

expect pixel(srgb(0x1280fe)) == [0x12, 0x80, 0xfe]

test "half of white's light is 188 in sRGB" {
  var image = Image.blank(1, 1)
  image.blend(0, 0, black, 0.5)
  expect image.get(0, 0) == [188, 188, 188]
}

test "covering none of a pixel leaves it as it was" (color: Pixel) {
  var image = Image.blank(1, 1)
  image.set(0, 0, color)
  image.blend(0, 0, black, 0)
  expect image.get(0, 0) == color
}
