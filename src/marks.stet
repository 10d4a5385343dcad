// Finds a mark that would be passed over: one that begins a line on the author's screen but not in
// the file, or one that's only nearly right.
import unicode
import ./book { Reason }

const marks: List<Text> = ["==", "->", "@start", "@ending"]

// Editors leave invisible characters before a line, such as a byte-order mark where two files were
// joined, or a direction mark in right-to-left text.
pub fn without_indent(line: Str) -> Str {
  unicode.split_prefix_where(line, char => char.is_space() or unicode.is_default_ignorable(char)).1
}

// Returns the fault of a line, without its indent, in which a mark is hidden by other characters.
pub fn find_hidden(text: Str) -> Reason? {
  for piece in unicode.split_where(text, is_other_break)[1..] {
    if looks_marked(piece) { return :other_break }
  }

  if not is_marked(text) and looks_marked(text) { :garbled_mark } else { none }
}

// Editors don't agree on whether these end a line, so it's for the author to say.
fn is_other_break(char: Char) -> Bool {
  char is '\r' | '\u{b}' | '\u{c}' | '\u{85}' | '\u{2028}' | '\u{2029}'
}

fn is_marked(text: Str) -> Bool { marks.any(mark => text.starts_with(mark)) }

fn looks_marked(text: Str) -> Bool {
  var shown = ""
  for char in text.chars {
    if is_shown(char) { shown.push_char(char) }
  }

  is_marked(without_indent(shown))
}

// A conversion leaves U+FFFD for a character that it can't read, which may have been a space.
fn is_shown(char: Char) -> Bool {
  if char.is_space() { return not is_other_break(char) }
  unicode.is_printable(char) and not unicode.is_default_ignorable(char) and char != '\u{fffd}'
}

// Returns the fault of prose, a title or a choice's words that have something like a mark in them.
pub fn find_stray(words: Str) -> Reason? {
  if has_sign_before_digit(words) { return :near_mark }
  if words.contains("@ending") { :ending_not_alone } else { none }
}

const digits = ascii_set("0123456789")

// Whether a digit follows an arrow or a "==", with or without white space between.
fn has_sign_before_digit(words: Str) -> Bool {
  var rest = words
  while rest.find_in(digits) is some(at) {
    if ends_with_sign(unicode.trim(rest[..at])) { return true }
    rest = rest[rest.skip(at, digits)..]
  }

  false
}

fn ends_with_sign(text: Str) -> Bool {
  shaft = unicode.trim(text.strip_suffix(">") else "")
  ["==", "→", "⇒"].any(sign => text.ends_with(sign))
    or ["-", "=", "–", "—"].any(dash => shaft.ends_with(dash))
}
