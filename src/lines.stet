// Says what one line of a gamebook is, and which faults it gets.
//
//     == 12 The Gate        begins a passage, with its number and an optional title
//     @start                marks the passage where readers begin
//     @ending               marks an ending
//     -> 31 Climb over      is a choice, with a passage's number and optional words
//
// Any other line is prose, and is ignored unless it has something like a mark in it
// (src/marks.stet).
import unicode
import ./book { Reason }
import ./marks

// `text` has no indent, and no white space at its end.
pub data Line { text: Str, kind: Kind }

// A header that's mistyped still has the number that it begins with, if any.
pub type Kind =
  | header(number: Int, title: Str)
  | choice(number: Int, words: Str)
  | start
  | ending
  | prose
  | bad_header(number: Int?, reason: Reason)
  | single_equals_header(number: Int?)
  | bad_choice(reason: Reason)
  | unknown_mark

pub fn Line.of(written: Str) -> Line {
  claim if result.kind is :header(number, _) { number >= 0 }

  text = unicode.trim(marks.without_indent(written))
  Line { text, kind: kind_of(text) }
}

fn kind_of(text: Str) -> Kind {
  if text.strip_prefix("==") is some(rest) {
    (number, title) = numbered(rest) catch reason {
      return :bad_header(leading_number(rest), reason)
    }

    :header(number, title)
  } else if after_single_equals(text) is some(rest) {
    :single_equals_header(leading_number(rest))
  } else if text.strip_prefix("->") is some(rest) {
    (number, words) = numbered(rest) catch reason { return :bad_choice(reason) }
    :choice(number, words)
  } else if text == "@ending" {
    :ending
  } else if text == "@start" {
    :start
  } else if text.starts_with("@") {
    :unknown_mark
  } else {
    :prose
  }
}

// Returns all that the line is told as it's read, in order. `misplaced` says why it can't follow
// the lines before it, if it can't. Repeated and missing numbers aren't known until the book ends.
pub fn Line.faults(self, misplaced: Reason?) -> List<Reason> {
  hidden = marks.find_hidden(@text)
  miswritten: Reason? = match @kind {
    :bad_header(_, reason) | :bad_choice(reason) => reason
    :unknown_mark => :unknown_mark
    _ if hidden is not none => none  // The tests below could name the same mark again.
    :single_equals_header(_) => :near_mark
    :header(_, words) | :choice(_, words) => marks.find_stray(words)
    :prose => marks.find_stray(@text)
    :start | :ending => none
  }

  [hidden, misplaced, miswritten].filter_map(reason => reason)
}

const digits = ascii_set("0123456789")

// Returns "3 The Cave" for "= 3 The Cave".
fn after_single_equals(text: Str) -> Str? {
  rest = unicode.trim(try text.strip_prefix("="))
  if rest.skip(0, digits) > 0 { rest } else { none }
}

// Returns 3 for " 3. The Cave".
fn leading_number(text: Str) -> Int? {
  trimmed = unicode.trim(text)
  trimmed[..trimmed.skip(0, digits)].parse_digits(10)
}

const blank = ascii_set(" \t")

// Splits " 12 The Gate" into 12 and "The Gate".
fn numbered(text: Str) -> (Int, Str) {
  (word, rest) = split_first_word(text)
  number = word.parse_digits(10) else fail number_fault(text)
  (number, rest)
}

fn split_first_word(text: Str) -> (Str, Str) {
  trimmed = text.trim_start()
  end = trimmed.find_in(blank) else trimmed.size
  (trimmed[..end], trimmed[end..].trim_start())
}

// Says why `numbered` refuses this text.
fn number_fault(text: Str) -> Reason {
  word = split_first_word(text).0
  if not word.is_empty() and word.bytes.all(byte => byte.is_digit()) { return :number_too_large }

  var retyped = ""
  for char in text.chars {
    retyped.push_char(if unicode.category(char) is :space_separator { ' ' } else { char })
  }

  if split_first_word(retyped).0.parse_digits(10) is none { :bad_number } else { :unusual_space }
}
