// A picture in memory, and its form as a binary PPM file.
import shading { Rgb, Rgba }

// A color as the file has it: red, green and blue in sRGB.
pub type Pixel = [u8; 3]

pub fn pixel(color: Rgb) -> Pixel {
  bytes = color.opaque().to_packed().le_bytes()
  [bytes[0], bytes[1], bytes[2]]
}

fn light(pixel: Pixel) -> Rgb {
  Rgba.from_packed(u32(pixel[0]) | (u32(pixel[1]) << 8) | (u32(pixel[2]) << 16)).rgb()
}

// A rectangle of pixels, which stops just short of its right and bottom.
pub data Area { left: Int, top: Int, right: Int, bottom: Int }

pub fn Area.intersection(self, other: Area) -> Area {
  Area {
    left: max(@left, other.left),
    top: max(@top, other.top),
    right: min(@right, other.right),
    bottom: min(@bottom, other.bottom),
  }
}

// The origin is at the top left.
pub type Image { pub readonly width: Int, pub readonly height: Int, bytes: List<u8> }
  claim @width > 0 and @height > 0 and @bytes.size == 3 * @width * @height

pub fn Image.blank(width: Int, height: Int) -> Image {
  require width > 0, height > 0

  Image { width, height, bytes: List.filled(3 * width * height, u8(255)) }
}

pub fn Image.area(self) -> Area { Area { left: 0, top: 0, right: @width, bottom: @height } }
pub fn Image.has(self, x: Int, y: Int) -> Bool { 0 <= x < @width and 0 <= y < @height }

pub fn Image.get(self, x: Int, y: Int) -> Pixel {
  require @has(x, y)

  at = 3 * (y * @width + x)
  [@bytes[at], @bytes[at + 1], @bytes[at + 2]]
}

pub fn Image.set(edit self, x: Int, y: Int, color: Pixel) {
  require @has(x, y)

  at = 3 * (y * @width + x)
  for channel in 0..3 { @bytes[at + channel] = color[channel] }
}

pub fn Image.fill(edit self, area: Area, color: Pixel) {
  for y in area.top..area.bottom {
    for x in area.left..area.right { @set(x, y, color) }
  }
}

// Covers a fraction of a pixel with a color. The two are mixed as light, and not as sRGB values.
pub fn Image.blend(edit self, x: Int, y: Int, color: Rgb, coverage: F32) {
  @set(x, y, pixel(light(@get(x, y)).mix(color, coverage)))
}

spec fn ppm_header(width: Int, height: Int) -> [u8] {
  "P6\n".bytes + signed_decimal(width) + " ".bytes + signed_decimal(height) + "\n255\n".bytes
}

// The file starts with a header that declares this size, and has three bytes for each such pixel.
pub spec fn is_whole_ppm(file: [u8], width: Int, height: Int) -> Bool {
  width > 0
    and height > 0
    and ppm_header(width, height).is_prefix_of(file)
    and file.size == ppm_header(width, height).size + 3 * width * height
}

pub fn Image.to_ppm(self) -> List<u8> {
  claim is_whole_ppm(result, @width, @height)
  claim result == ppm_header(@width, @height) + @bytes

  var file = "P6\n{@width} {@height}\n255\n".into_bytes()
  file.extend(@bytes)
  file
}
