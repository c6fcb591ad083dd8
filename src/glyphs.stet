// A font of single strokes, for a pen to draw.
//
// The baseline is at y = 0, small letters rise to 10 and capitals to 14, and each glyph starts at
// x = 0. Semicolons separate its strokes. A stroke joins up points, written `x,y`, and arcs,
// written `x,y,x radius,y radius,first angle,last angle`, in degrees counterclockwise from the
// right.

pub const missing = '\u{fffd}'

// A character that the font lacks is an empty box.
pub table outline(character: Char) -> Str {
  'A'                => "0,0 5.5,14 11,0; 1.8,4.4 9.2,4.4"
  'B'                => "0,0 0,14 5,10.7,3.5,3.3,90,-90 0,7.4 5.2,3.7,3.9,3.7,90,-90 0,0"
  'C'                => "6.2,7,6.2,7,42,318"
  'D'                => "0,0 0,14 4,7,6.4,7,90,-90 0,0"
  'E'                => "8,14 0,14 0,0 8,0; 0,7.2 7,7.2"
  'F'                => "8,14 0,14 0,0; 0,7 7,7"
  'G'                => "6.2,7,6.2,7,42,325 11.3,6.5 7,6.5"
  'H'                => "0,0 0,14; 10,0 10,14; 0,7.2 10,7.2"
  'I'                => "0.5,0 0.5,14"
  'J'                => "6.6,14 3.3,3.5,3.3,3.5,0,-175"
  'K'                => "0,0 0,14; 9,14 0,5; 3.3,8.3 9.4,0"
  'L'                => "0,14 0,0 7.5,0"
  'M'                => "0,0 0,14 6,2 12,14 12,0"
  'N'                => "0,0 0,14 10,0 10,14"
  'O'                => "6.2,7,6.2,7,0,360"
  'P'                => "0,0 0,14 5,10,4,4,90,-90 0,6"
  'Q'                => "6.2,7,6.2,7,0,360; 7.5,3.5 12,-1"
  'R'                => "0,0 0,14 5,10.2,4,3.8,90,-90 0,6.4; 5,6.4 9.3,0"
  'S'                => "4.6,10.6,4.2,3.4,25,255 4.5,3.6,4.5,3.6,75,-160"
  'T'                => "0,14 10,14; 5,14 5,0"
  'U'                => "0,14 5,4.8,5,4.8,180,360 10,14"
  'V'                => "0,14 5.3,0 10.6,14"
  'W'                => "0,14 3.7,0 7.7,14 11.7,0 15.4,14"
  'X'                => "0,0 10,14; 0,14 10,0"
  'Y'                => "0,14 5,6.3 10,14; 5,6.3 5,0"
  'Z'                => "0.3,14 9.3,14 0,0 9.5,0"
  'a'                => "3.8,7,3.4,3,155,0 7.2,0; 7.2,5.7 3.4,2.8,3.4,2.8,90,310 7.2,2.5"
  'b'                => "0,14 0,0; 4,5,4,5,0,360"
  'c'                => "4.2,5,4.2,5,42,318"
  'd'                => "8,14 8,0; 4,5,4,5,0,360"
  'e'                => "0,5.3 8,5.3 4,5,4,5,4,322"
  'f'                => "2,0 4.5,11.7,2.5,2.3,180,75; 0,9.7 5,9.7"
  'g'                => "8,10 4.2,-0.6,3.8,3.4,0,-150; 4,5.2,4,4.8,0,360"
  'h'                => "0,14 0,0; 3.7,6.3,3.7,3.7,180,0 7.4,0"
  'i'                => "0.3,0 0.3,10; 0.3,13.5 0.3,14"
  'j'                => "2,10 0,-2,2,2,0,-90; 2,13.5 2,14"
  'k'                => "0,14 0,0; 6.5,10 0,3.7; 2.5,6 7,0"
  'l'                => "0.3,0 0.3,14"
  'm'                => "0,10 0,0; 3,6.8,3,3.2,180,0 6,0; 9,6.8,3,3.2,180,0 12,0"
  'n'                => "0,10 0,0; 3.7,6.3,3.7,3.7,180,0 7.4,0"
  'o'                => "4.2,5,4.2,5,0,360"
  'p'                => "0,10 0,-4; 4,5,4,5,0,360"
  'q'                => "8,10 8,-4; 4,5,4,5,0,360"
  'r'                => "0,10 0,0; 3.8,5.8,3.8,4.2,180,80"
  's'                => "3.5,7.5,3.2,2.5,25,255 3.4,2.6,3.4,2.6,75,-160"
  't'                => "1.8,13 4,2.2,2.2,2.2,180,295; 0,9.7 5,9.7"
  'u'                => "0,10 3.7,3.7,3.7,3.7,180,360; 7.4,10 7.4,0"
  'v'                => "0,10 4,0 8,10"
  'w'                => "0,10 3,0 6,10 9,0 12,10"
  'x'                => "0,0 7.5,10; 0,10 7.5,0"
  'y'                => "0,10 4.1,0; 8,10 3,-3 2,-3.9 0.6,-4"
  'z'                => "0.3,10 7,10 0,0 7.2,0"
  'Æ'                => "0,0 7.5,14 15,14; 7.5,14 7.5,0 15,0; 7.5,7.2 14,7.2; 2.4,4.4 7.5,4.4"
  'Ð' or 'Đ'         => "1.5,0 1.5,14 5.5,7,6.4,7,90,-90 1.5,0; 0,7.2 5.5,7.2"
  'Ħ'                => "1.5,0 1.5,14; 11.5,0 11.5,14; 1.5,6.7 11.5,6.7; 0,10.7 13,10.7"
  'Ĳ'                => "0.5,0 0.5,14; 10,14 6.7,3.5,3.3,3.5,0,-175"
  'Ŀ'                => "0,14 0,0 7.5,0; 5,7 5,7.6"
  'Ł'                => "2,14 2,0 9.5,0; 0,5.5 6,9"
  'Ŋ'                => "0,0 0,14 10,0; 10,14 7,-1,3,3,0,-100"
  'Ø'                => "6.2,7,6.2,7,0,360; 0.7,-0.7 11.7,14.7"
  'Œ'                => "16,14 6.2,7,6.2,7,90,270 16,0; 8.5,14 8.5,0; 8.5,7.2 15,7.2"
  'Ŧ'                => "0,14 10,14; 5,14 5,0; 2,7 8,7"
  'Þ'                => "0,0 0,14; 0,11 5,7,4,4,90,-90 0,3"
  'æ'                => "3.6,7,3.2,3,155,0; 14,5.3 3.2,2.65,3.2,2.65,90,360; 10.4,5,3.6,5,4,322"
  'ð'                => "4.2,4.6,4.2,4.6,0,360; 0,4.6,8.4,9.7,0,75; 2.5,11 7.5,13.5"
  'đ'                => "8,14 8,0; 4,5,4,5,0,360; 4.5,12.2 10,12.2"
  'ħ'                => "1.5,14 1.5,0; 5.2,6.3,3.7,3.7,180,0 8.9,0; 0,12.2 5.5,12.2"
  'ı'                => "0.3,0 0.3,10"
  'ĳ'                => "0.3,0 0.3,10; 0.3,13.5 0.3,14; 4,10 2,-2,2,2,0,-90; 4,13.5 4,14"
  'ĸ'                => "0,10 0,0; 6.5,10 0,3.7; 2.5,6 7,0"
  'ŀ'                => "0.3,0 0.3,14; 3.5,7 3.5,7.6"
  'ł'                => "2.5,0 2.5,14; 0,5.5 5,9"
  'ŉ'                => "0.8,14 0,10.5; 3.5,10 3.5,0; 7.2,6.3,3.7,3.7,180,0 10.9,0"
  'ŋ'                => "0,10 0,0; 3.7,6.3,3.7,3.7,180,0 4.9,-1.5,2.5,2.5,0,-100"
  'ø'                => "4.2,5,4.2,5,0,360; 0.4,-0.7 8,10.7"
  'œ'                => "3.8,5,3.8,5,0,360; 7.6,5.3 15,5.3 11.3,5,3.7,5,4,322"
  'ſ'                => "0.3,0 2.8,11.7,2.5,2.3,180,75"
  'ß'                => "0,0 3.4,10.8,3.4,3.2,180,-90 4,3.8,4,3.8,90,-110"
  'ŧ'                => "1.8,13 4,2.2,2.2,2.2,180,295; 0,9.7 5,9.7; 0,5.7 5,5.7"
  'þ'                => "0,14 0,-4; 4,5,4,5,0,360"
  '0'                => "4,7,4,7,0,360"
  '1'                => "0,11 3.8,14 3.8,0"
  '2'                => "4,10.2,3.8,3.8,165,-38 0,0 8,0"
  '3'                => "3.9,10.7,3.6,3.3,155,-95 4,3.7,4,3.7,95,-160"
  '4'                => "6.6,0 6.6,14 0,4 8.8,4"
  '5'                => "7.4,14 1.3,14 3.8,4.5,4.2,4.5,135,-155"
  '6'                => "4.6,6,4.6,8,55,180 4,4.3,4,4.3,180,540"
  '7'                => "0,14 8,14 2.6,0"
  '8'                => "4,10.7,3.5,3.3,0,360; 4,3.7,4,3.7,0,360"
  '9'                => "3.4,8,4.6,8,235,360 4,9.7,4,4.3,0,360"
  '.'                => "0.5,0 0.5,0.6"
  ','                => "1,0.6 0,-2.5"
  ':'                => "0.5,0 0.5,0.6; 0.5,8.6 0.5,9.2"
  ';'                => "1,0.6 0,-2.5; 1,8.6 1,9.2"
  '!'                => "0.5,14 0.5,4.5; 0.5,0 0.5,0.6"
  '?'                => "3.5,10.8,3.5,3.2,165,-55 3.5,6.3 3.5,4.5; 3.5,0 3.5,0.6"
  '\'' or '‘' or '’' => "0.3,14 0.3,10.5"
  '"' or '“' or '”'  => "0,14 0,10.5; 3,14 3,10.5"
  '('                => "6,5.8,6,10.5,122,238"
  ')'                => "-3.2,5.8,6,10.5,58,-58"
  '['                => "3,15 0,15 0,-3 3,-3"
  ']'                => "0,15 3,15 3,-3 0,-3"
  '/'                => "0,-1.5 5,14.5"
  '\\'               => "0,14.5 5,-1.5"
  '|'                => "0.3,15 0.3,-3"
  '{'                => "4.5,15 2.3,14 2.3,7.5 0,6 2.3,4.5 2.3,-2 4.5,-3"
  '}'                => "0,15 2.2,14 2.2,7.5 4.5,6 2.2,4.5 2.2,-2 0,-3"
  '-' or '−'         => "0,5.5 4.5,5.5"
  '‐' or '‑'         => "0,5.5 4.5,5.5"
  '–' or '—'         => "0,5.5 9,5.5"
  '_'                => "0,-2 8,-2"
  '+'                => "0,6 8,6; 4,2 4,10"
  '×'                => "0,3 6,9; 0,9 6,3"
  '÷'                => "0,6 8,6; 4,9.4 4,10; 4,2 4,2.6"
  '~'                => "2,5.5,2,1.5,180,20 6,6.5,2,1.5,200,360"
  '^'                => "0,9 3.5,14 7,9"
  '`'                => "0,14 2.5,11.5"
  '$'                => "4.6,10.6,4.2,3.4,25,255 4.5,3.6,4.5,3.6,75,-160; 4.5,16 4.5,-2"
  '='                => "0,4 8,4; 0,8.5 8,8.5"
  '<'                => "8,11 0,6.5 8,2"
  '>'                => "0,11 8,6.5 0,2"
  '≠'                => "0,4 8,4; 0,8.5 8,8.5; 1.8,0.5 6.2,12"
  '≮'                => "8,11 0,6.5 8,2; 2.5,0 6,13"
  '≯'                => "0,11 8,6.5 0,2; 2,0 5.5,13"
  '*'                => "3,14 3,8; 0.4,12.5 5.6,9.5; 0.4,9.5 5.6,12.5"
  '#'                => "2,0 4,14; 6,0 8,14; 0,4.5 9.3,4.5; 0.7,9.5 10,9.5"
  '%'                => "2.3,11,2.3,3,0,360; 10,3,2.3,3,0,360; 2.3,0 10,14"
  '&'                => "10.5,0 4.5,11.3,2.7,2.7,215,-45 4,3.6,4,3.6,130,315 9.8,6.5"
  '°'                => "2.2,11.8,2.2,2.2,0,360"
  'µ' or 'μ'         => "0,10 0,-4; 3.7,3.7,3.7,3.7,180,360; 7.4,10 7.4,0"
  '…'                => "0.5,0 0.5,0.6; 4,0 4,0.6; 7.5,0 7.5,0.6"
  '@'                => "6.5,5.5,2.7,3.2,0,360; 9.2,8.7 11.1,4.3,1.9,2,180,360 6.5,5.5,6.5,7.5,0,300"
  ' '                => ""
  else               => "0,0 0,14 8,14 8,0 0,0"
}

// An accent is centered on x = 0, and its baseline is the top of its letter.
pub table accent_above(character: Char) -> Str? {
  '\u{300}' => "-1.5,5 1,2.6"
  '\u{301}' => "1.5,5 -1,2.6"
  '\u{302}' => "-2.4,2.6 0,5 2.4,2.6"
  '\u{303}' => "-3,3 -1.4,4.3 1.4,3 3,4.3"
  '\u{304}' => "-2.6,3.4 2.6,3.4"
  '\u{306}' => "0,5,2.5,2.2,180,360"
  '\u{307}' => "0,3.2 0,3.8"
  '\u{308}' => "-2,3.2 -2,3.8; 2,3.2 2,3.8"
  '\u{30a}' => "0,4,1.7,1.7,0,360"
  '\u{30b}' => "0,5 -2,2.6; 3,5 1,2.6"
  '\u{30c}' => "-2.4,5 0,2.6 2.4,5"
  else      => none
}

// These are centered on x = 0 too, but share their letter's baseline. Rarer accents, above or
// below, are left off.
pub table other_accent(character: Char) -> Str? {
  '\u{326}'             => "0.4,-2.4 -0.6,-4"
  '\u{327}'             => "0.3,0 0,-1.5 1.8,-2.5 1,-3.8 -1.4,-4"
  '\u{328}'             => "3,0 1.2,-2.2 1.8,-3.8 3.6,-3.8"
  '\u{300}'..='\u{36f}' => ""
  else                  => none
}

pub fn is_accent(character: Char) -> Bool {
  accent_above(character) is not none or other_accent(character) is not none
}

// These strike through the character before them, so leaving one off would reverse its meaning.
pub fn is_stroke(character: Char) -> Bool {
  character is '\u{334}'..='\u{338}' | '\u{20d2}' | '\u{20d3}' | '\u{20e0}' | '\u{20e5}'
    | '\u{20e6}' | '\u{20eb}'
}
