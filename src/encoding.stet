// Tells a book that's in UTF-8 from one that was saved in another encoding.

// ISO-2022-JP's bytes are all valid UTF-8, but its Japanese characters always follow this.
const japanese_escape = "\u{1b}$"

pub spec fn is_foreign(text: [u8]) -> Bool { not is_utf8(text) or text.contains("\u{1b}$") }

// Returns the first place that shows another encoding.
pub fn find_foreign(text: [u8]) -> Int? {
  claim (result is not none) == is_foreign(text)

  invalid = text.find_invalid_utf8()
  text[..invalid else text.size].find_bytes(japanese_escape) else invalid
}
