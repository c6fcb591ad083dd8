// A helper for the tests of names that have to be shown whole.

// These are the font's narrowest, widest, highest and lowest, and an accent that's typed
// separately.
const characters: List<Text> = ["i", "W", "Œ", " ", "(", "₂", "Å", "ç", "e\u{301}", "n", "☃"]

// A name of 1 to 60 characters. `is_widest` pads it to 60 with the widest letter.
pub data DrawnName { picks: List<u8>, is_widest: Bool }

pub fn DrawnName.text(self) -> Text {
  picked = @picks.first_items(59).map(pick => characters[Int(pick) % characters.size])
  padding = if @is_widest { 59 - picked.size } else { 0 }
  picked.join("") + "Œ".repeat(padding) + "z"
}
