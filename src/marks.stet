// Finds a mark that would be passed over: one that begins a line on the author's screen but not in
// the file, or one that's only nearly right.
import unicode
import ./book { Reason }

const marks: List<Text> = ["==", "->", "@start", "@ending"]

// Editors leave invisible characters before a line, such as a byte-order mark where two files were
// joined, or a direction mark in right-to-left text.
pub fn without_indent(line: Str) -> Str {
  unicode.split_prefix_where(line, char => char.is_space() or unicode.is_default_ignorable(char)).1
}

// Fails if a line, without its indent, has a mark that would be passed over.
pub fn check_none_is_hidden(text: Str) fails Reason {
  for piece in unicode.split_where(text, is_other_break)[1..] {
    if looks_marked(piece) { fail Reason.other_break }
  }

  if not is_marked(text) and looks_marked(text) { fail Reason.garbled_mark }
}

// Editors don't agree on whether these end a line, so it's for the author to say.
fn is_other_break(char: Char) -> Bool {
  char is '\r' | '\u{b}' | '\u{c}' | '\u{85}' | '\u{2028}' | '\u{2029}'
}

fn is_marked(text: Str) -> Bool { marks.any(mark => text.starts_with(mark)) }

fn looks_marked(text: Str) -> Bool {
  var shown = ""
  for char in text.chars {
    if is_shown(char) { shown.push_char(char) }
  }

  is_marked(without_indent(shown))
}

// A conversion leaves U+FFFD for a character that it can't read, which may have been a space.
fn is_shown(char: Char) -> Bool {
  if char.is_space() { return not is_other_break(char) }
  unicode.is_printable(char) and not unicode.is_default_ignorable(char) and char != '\u{fffd}'
}

// Whether a line, without its indent, looks like a choice or a passage other than by its own mark.
pub fn has_near_mark(text: Str) -> Bool {
  after_single_equals(text) is not none
    or has_sign_before_digit(text.strip_prefix("==") else text.trim_prefix("->"))
}

const digits = ascii_set("0123456789")

// Returns "3 The Cave" for "= 3 The Cave".
pub fn after_single_equals(text: Str) -> Str? {
  rest = unicode.trim(try text.strip_prefix("="))
  if rest.skip(0, digits) > 0 { rest } else { none }
}

// Returns 3 for " 3. The Cave".
pub fn leading_number(text: Str) -> Int? {
  trimmed = unicode.trim(text)
  trimmed[..trimmed.skip(0, digits)].parse_digits(10)
}

// Whether a digit follows an arrow or a "==", with or without white space between.
pub fn has_sign_before_digit(words: Str) -> Bool {
  var rest = words
  while rest.find_in(digits) is some(at) {
    if ends_with_sign(unicode.trim(rest[..at])) { return true }
    rest = rest[rest.skip(at, digits)..]
  }

  false
}

fn ends_with_sign(text: Str) -> Bool {
  shaft = unicode.trim(text.strip_suffix(">") else "")
  ["==", "→", "⇒"].any(sign => text.ends_with(sign))
    or ["-", "=", "–", "—"].any(dash => shaft.ends_with(dash))
}
