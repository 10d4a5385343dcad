// Finds a mark that begins a line on the author's screen, but doesn't begin one in the file.
import unicode
import ./book { Reason }

const marks: List<Text> = ["==", "->", "@start", "@ending"]

// Editors leave invisible characters before a line, such as a byte-order mark where two files were
// joined, or a direction mark in right-to-left text.
pub fn without_indent(line: Str) -> Str {
  unicode.split_prefix_where(line, char => char.is_space() or unicode.is_default_ignorable(char)).1
}

// Fails if a line, without its indent, has a mark that would be passed over.
pub fn check_none_is_hidden(text: Str) fails Reason {
  for piece in unicode.split_where(text, is_other_break)[1..] {
    if looks_marked(piece) { fail Reason.other_break }
  }

  if not is_marked(text) and looks_marked(text) { fail Reason.garbled_mark }
}

// Editors don't agree on whether these end a line, so it's for the author to say.
fn is_other_break(char: Char) -> Bool {
  char is '\r' | '\u{b}' | '\u{c}' | '\u{85}' | '\u{2028}' | '\u{2029}'
}

fn is_marked(text: Str) -> Bool { marks.any(mark => text.starts_with(mark)) }

fn looks_marked(text: Str) -> Bool {
  var shown = ""
  for char in text.chars {
    if is_shown(char) { shown.push_char(char) }
  }

  is_marked(without_indent(shown))
}

// U+FFFD stands for bytes that aren't UTF-8, which may be a space in the author's encoding.
fn is_shown(char: Char) -> Bool {
  if char.is_space() { return not is_other_break(char) }
  unicode.is_printable(char) and not unicode.is_default_ignorable(char) and char != '\u{fffd}'
}
