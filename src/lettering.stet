// Turns a line of text into strokes, and draws them.
import shading { Vec2, direction, vec2 }
import unicode
import ./glyphs
import ./image { Image }
import ./pen { Pen, Segment, polyline }

// `size` is the height of a capital, in pixels.
pub data Style { size: F32, pen: Pen }

// Strokes in the font's units, with y upward, and how far right they reach.
data Shape { strokes: List<Segment> = [], width: F32 = 0 }

const capital_height: F32 = 14
const letter_gap: F32 = 3.2
const space_width: F32 = 3

fn stroke_points(stroke: Str) -> List<Vec2> {
  var points = List<Vec2>()
  for word in stroke.words() {
    match word.split(',').map(number => number.to_f32() else panic("a glyph has a bad number")) {
      [x, y] => points.push(vec2(x, y))
      [x, y, x_radius, y_radius, first, last] => for step in 0..=24 {
        angle = (first + (last - first) * F32(step) / 24).to_radians()
        points.push(vec2(x, y) + direction(angle) * vec2(x_radius, y_radius))
      }
      else => panic("a glyph has something that's neither a point nor an arc")
    }
  }

  points
}

fn Shape.parse(outline: Str) -> Shape {
  strokes = outline.split(';').list().flat_map(stroke => polyline(stroke_points(stroke)))
  width = strokes.map(stroke => max(stroke.from.x, stroke.to.x)).max() else space_width
  Shape { strokes, width }
}

fn Shape.height(self) -> F32 {
  @strokes.map(stroke => max(stroke.from.y, stroke.to.y)).max() else 0
}

fn Shape.add(edit self, other: Shape, at: Vec2, scale: F32 = 1) {
  for stroke in other.strokes {
    @strokes.push(Segment { from: at + stroke.from * scale, to: at + stroke.to * scale })
  }

  @width = max(@width, at.x + other.width * scale)
}

const full_size = "0123456789+-x".char_list()
const lowered = "₀₁₂₃₄₅₆₇₈₉₊₋ₓ".char_list()
const raised = "⁰¹²³⁴⁵⁶⁷⁸⁹⁺⁻".char_list()

// Puts a character after the others, and returns its outline.
fn Shape.add_character(edit self, character: Char) -> Shape {
  (plain, scale, baseline): (Char, F32, F32) = if lowered.find(character) is some(index) {
    (full_size[index], 0.65, -3)
  } else if raised.find(character) is some(index) {
    (full_size[index], 0.6, 6.5)
  } else {
    (if character.is_space() { ' ' } else { character }, 1, 0)
  }

  glyph = Shape.parse(glyphs.outline(plain))
  @add(glyph, vec2(if @width == 0 { 0 } else { @width + letter_gap }, baseline), scale)
  glyph
}

// Splits each accent from its letter, but joins each stroke to the character that it strikes. That
// makes a sign such as ≠, or else one that the font lacks.
fn spell_out(text: Str) -> List<Char> {
  var characters = List<Char>(), last_letter: Int? = none
  for character in unicode.nfd(text).chars {
    if glyphs.is_stroke(character) and last_letter is some(at) {
      characters[at] = unicode.compose_chars(characters[at], character) else glyphs.missing
    } else {
      if not glyphs.is_accent(character) { last_letter = characters.size }
      characters.push(character)
    }
  }

  characters
}

// A line of text that's ready to be drawn.
pub type Label { shape: Shape, style: Style }

// Text that's wider than `room` pixels is cut short, and ends with three dots.
pub fn Style.label(self, text: Str, room: F32 = F32.infinity()) -> Label {
  limit = room * capital_height / @size
  dots = Shape.parse(glyphs.outline('…'))
  var line = Shape {}, letter = Shape {}
  var kept_strokes = 0, kept_width: F32 = 0
  characters = spell_out(text)
  for index, character in characters {
    if glyphs.accent_above(character) is some(accent) {
      line.add(Shape.parse(accent), vec2(line.width - letter.width / 2, letter.height()))
    } else if glyphs.other_accent(character) is some(accent) {
      line.add(Shape.parse(accent), vec2(line.width - letter.width / 2, 0))
    } else {
      is_accented =
        characters.get(index + 1) is some(next) and glyphs.accent_above(next) is not none
      letter = line.add_character(if character == 'i' and is_accented { 'ı' } else { character })
    }

    if line.width > limit {
      line.strokes.truncate(kept_strokes)
      line.width = kept_width
      _ = line.add_character('…')
      break
    }

    if line.width + letter_gap + dots.width <= limit {
      kept_strokes = line.strokes.size
      kept_width = line.width
    }
  }

  Label { shape: line, style: self }
}

const longest_whole_name = 60

// A name of up to 60 characters is whole, however wide that makes it, and only a longer one is cut
// short to `room`. An accent or a stroke that's typed separately doesn't count.
pub fn Style.name_label(self, name: Str, room: F32) -> Label {
  length = name.char_list()
    .count(character => not glyphs.is_accent(character) and not glyphs.is_stroke(character))
  if length <= longest_whole_name { @label(name) } else { @label(name, room) }
}

// Text that's wider than `room` pixels is lettered smaller, so that it can be read to its end.
pub fn Style.shrunk_label(self, text: Str, room: F32) -> Label {
  label = @label(text)
  if label.width() <= room { return label }
  Label { ..label, style: Style { ..self, size: @size * room / label.width() } }
}

pub fn Label.halo(self) -> Label {
  Label { ..self, style: Style { ..@style, pen: @style.pen.halo() } }
}

fn Label.scale(self) -> F32 { @style.size / capital_height }

pub fn Label.width(self) -> F32 { @shape.width * @scale() }

// The width, rounded up to whole pixels.
pub fn Label.pixel_width(self) -> Int {
  @width().ceil().to_int() else panic("a label has a finite width")
}

// `start` is the left end of the baseline.
fn Label.strokes(self, start: Vec2) -> List<Segment> {
  flip = vec2(@scale(), -@scale())
  @shape.strokes.map(stroke => Segment {
    from: start + stroke.from * flip,
    to: start + stroke.to * flip,
  })
}

// Which part of a label is at the point where it's drawn.
pub table Anchor | fraction: F32 {
  start          | 0
  middle         | 0.5
  end            | 1
}

// The capitals are centered on the height of `at`.
pub fn Label.draw(self, edit picture: Image, at: Vec2, anchor: Anchor = :start) {
  start = at + vec2(-@width() * anchor.fraction, @style.size / 2)
  @style.pen.draw(edit picture, @strokes(start))
}

// Whether any ink would come within `reach` of a point, if the label were drawn starting `at`.
pub fn Label.is_near(self, at: Vec2, point: Vec2, reach: F32) -> Bool {
  @strokes(at + vec2(0, @style.size / 2))
    .any(stroke => stroke.distance(point) < reach + @style.pen.reach())
}
