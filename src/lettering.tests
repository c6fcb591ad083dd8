import shading { black }

const style = Style { size: 14, pen: Pen { color: black, width: 2 } }

fn strokes_of(text: Str) -> List<Segment> { style.label(text).strokes(vec2(0, 0)) }

fn characters_from(first: Char, last: Char) -> List<Char> {
  List.filled_by(
    Int(last) - Int(first) + 1,
    i => Char.of(u32(Int(first) + i)) else panic("it's below the surrogates"),
  )
}

// These are ASCII, the letters of Latin-1 and Latin Extended-A, Romanian's, and what formulas and
// units need. The snowman stands for the box. Đ is left out, since it does look just like Ð.
test "every letter, digit and sign has a shape of its own" {
  characters = characters_from('!', '~')
    + characters_from('À', 'ſ').filter(letter => letter != 'Đ')
    + "ȘșȚț°µ₀₁₂₃₄₅₆₇₈₉₊₋ₓ⁰¹²³⁴⁵⁶⁷⁸⁹⁺⁻≠≮≯☃".char_list()
  shapes = characters.map(character => strokes_of("{character}"))
  var alike = ""
  for index, shape in shapes {
    if shapes.count(other => other == shape) > 1 { alike.push_char(characters[index]) }
  }

  expect alike == ""
}

test "a character that looks like a plainer one is drawn as that" {
  (plain, variants) =
    each((" ", "\t\n\u{a0}\u{2002}\u{2009}\u{202f}"), ("-", "\u{2010}\u{2011}\u{2212}"), ("Ð", "Đ"))

  for variant in variants.chars { expect strokes_of("a{variant}b") == strokes_of("a{plain}b") }
}

test "the name of a pollutant or a town is spelled as it was given" {
  expect strokes_of("NOₓ") != strokes_of("NO☃")
  expect strokes_of("Gießen") != strokes_of("Gie☃en")
  expect strokes_of("Tromsø") != strokes_of("Troms☃")
  expect strokes_of("Besançon") != strokes_of("Besancon")
  expect strokes_of("Unit\u{a0}1") == strokes_of("Unit 1")

  // An accent takes the place of an i's dot.
  expect strokes_of("Almería") == strokes_of("Almerı\u{301}a")
}

test "a struck-through sign isn't drawn as its opposite" {
  (struck, plain) = each(("≠", "="), ("≮", "<"), ("≯", ">"), ("=\u{338}", "="))
  expect strokes_of("Within the limit {struck} safe") != strokes_of("Within the limit {plain} safe")
}

// Unicode's strokes, bars and slashes that are laid over the character before them.
const overlays =
  "\u{334}\u{335}\u{336}\u{337}\u{338}\u{20d2}\u{20d3}\u{20e0}\u{20e5}\u{20e6}\u{20eb}"

// It's the box, or else all of the plain character with one more stroke that runs right across it.
fn expect_struck(struck: Str, plain: Str) {
  if strokes_of("a{struck}b") == strokes_of("a☃b") { return }

  (with_stroke, without) = (strokes_of(struck), strokes_of(plain))
  expect with_stroke.size == without.size + 1 and with_stroke[..without.size] == without

  stroke = with_stroke[without.size]
  expect without.all(part => stroke.from.y > part.from.y > stroke.to.y)
}

test "any character keeps a stroke that's typed after it, or is the box" {
  set_time_limit(120s)
  for plain in characters_from(' ', '~') + "µ°×÷−–₂³ø≤☃".char_list() {
    for overlay in overlays.chars { expect_struck("{plain}{overlay}", "{plain}") }
  }
}

test "any sign that comes with a stroke keeps it, or is the box" {
  var tried = 0
  for sign in characters_from(' ', '\u{2fff}') {
    [plain, overlay] = unicode.nfd("{sign}").char_list() else continue
    if not overlays.char_list().has(overlay) { continue }

    expect_struck("{sign}", "{plain}")
    tried += 1
  }

  expect tried == 45
}

test "a stroke is the same however it's typed, and isn't lost behind an accent or another stroke" {
  expect strokes_of("=\u{338} <\u{338} >\u{338}") == strokes_of("≠ ≮ ≯")
  expect strokes_of("=\u{301}\u{338}") == strokes_of("≠\u{301}")
  expect strokes_of("=\u{34f}\u{338}") == strokes_of("≠")
  expect strokes_of("≠\u{338}") == strokes_of("☃")
}

test "every glyph stays within its width and its line" {
  for code in 32..0x2100 {
    label = style.label("{Char.of(u32(code)) else panic("it's below the surrogates")}")
    for stroke in label.strokes(vec2(0, 0)) {
      expect -3 <= stroke.to.x <= label.width() + 0.01 and -20 <= stroke.to.y <= 4.01
    }
  }
}

test "an accent sits over its letter, and takes no room" {
  expect style.label("Malmö").width() == style.label("Malmo").width()
  expect strokes_of("ö").count(stroke => stroke.to.y < -11) == 2
}

test "text that's too wide is cut short with dots" {
  expect style.label("Boiler house", 60).strokes(vec2(0, 0)) == strokes_of("Boiler…")
  expect style.label("Boiler", 60).strokes(vec2(0, 0)) == strokes_of("Boiler")
}

test "a name is only cut short from its 61st character, however its accents are typed" {
  letter = each("e", "é", "e\u{301}", "=\u{20d2}")
  expect style.name_label(letter.repeat(60), 99).shape == style.label(letter.repeat(60)).shape
  expect style.name_label(letter.repeat(61), 99).shape == style.label(letter.repeat(61), 99).shape
}

test "a label never overflows its room" (text: Text, extra: u8) {
  room = 20 + F32(extra)
  expect style.label(text, room).width() <= room + 0.01
}

test "a shrunk label keeps every stroke, and is only made smaller if it has to be" (
  text: Text,
  extra: u8,
) {
  room = 20 + F32(extra)
  shrunk = style.shrunk_label(text, room)
  expect shrunk.shape == style.label(text).shape
  expect (shrunk.width() - min(room, style.label(text).width())).abs() <= 0.01
}

test "a label is drawn around its anchor" {
  (anchor, left) = each((Anchor.start, 20), (Anchor.middle, 15), (Anchor.end, 10))
  var picture = Image.blank(40, 20)
  style.label("H").draw(edit picture, vec2(20, 10), anchor)
  inked = List.filled_by(40, x => x).filter(x => picture.get(x, 5) != [255, 255, 255])
  expect inked == [left - 1, left, left + 9, left + 10]
}
