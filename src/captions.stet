// All that's kept of a book's text: a caption such as `12 "The Gate"` for each passage and choice,
// ready to print, and the line that it came from. They're packed end to end, in the text's order.
//
// Most have a header of two bytes: the size, and the number of lines since the caption before. If
// those don't fit, or the caption isn't ASCII, the header is `long_mark` and three 64-bit numbers:
// the size, the lines and the width.
import ./scanning { Tidy, block, tidy_window }

const long_mark = 255
const short_header = 2

// Where each number is in a long header, and the size of the whole.
const size_offset = 1
const lines_offset = size_offset + 8
const width_offset = lines_offset + 8
const long_header = width_offset + 8

pub type Captions { bytes: List<u8> = [], last_line: Int = 0 }

// `width` counts characters, `lines` counts the lines since the caption before, and `next` is the
// place of the caption after this one.
pub data Caption { text: [u8], width: Size, lines: Int, next: Size }

pub fn Captions.new(capacity: Size) -> Captions {
  var captions = Captions {}
  captions.bytes.reserve(capacity)
  captions
}

// Returns the place of the next caption to be added.
pub inline fn Captions.end(self) -> Size { @bytes.size }

pub fn Captions.add(edit self, line: Int, number: Int, words: Str) {
  var text = "{number}"
  if not words.is_empty() {
    text.add(" \"")
    for char in words.chars { text.push_char(shown(char)) }
    text.push('"')
  }

  @add_header(line, text.size, text.char_count())
  @bytes.extend(text)
}

// The words come from the book, so they mustn't be able to control the terminal. But Hebrew and
// Arabic need the three direction marks, which act only as unseen letters.
fn shown(char: Char) -> Char {
  match char {
    '\t' => ' '
    '\u{200e}' | '\u{200f}' | '\u{61c}' => char
    else => if char.is_unsafe_to_print() { '\u{fffd}' } else { char }
  }
}

// Does what `add` does, for the tidy number and words that `window` begins with.
pub inline fn Captions.add_tidy(edit self, line: Int, tidy: Tidy, window: [u8]) {
  require window.size == tidy_window

  has_words = tidy.size > tidy.digit_count
  size = tidy.size + 2 * Int(has_words)
  @add_header(line, size, size)

  // Whole blocks are copied, and what's past the caption is cut off again.
  start = @bytes.size
  @bytes.extend(window[..8])
  @bytes.truncate(start + tidy.digit_count + 1)
  @bytes.extend(window[tidy.digit_count..tidy.digit_count + block])
  if size > block {
    @bytes.extend(window[tidy.digit_count + block..tidy.digit_count + 2 * block])
  }

  @bytes[start + tidy.digit_count + 1] = '"'
  @bytes[start + tidy.size + 1] = '"'
  @bytes.truncate(start + size)
}

inline fn Captions.add_header(edit self, line: Int, size: Size, width: Size) {
  lines = line - replace(edit @last_line, line)
  if size < long_mark and lines < long_mark and width == size {
    @bytes.extend([u8(size), u8(lines)])
  } else {
    @bytes.push(long_mark)
    for field in [size, lines, width] { @bytes.put_le64(u64(field)) }
  }
}

pub inline fn Captions.at(self, place: Size) -> Caption {
  if @bytes[place] == long_mark {
    next = place + long_header + Int(@bytes.load_le64(place + size_offset))
    width = Int(@bytes.load_le64(place + width_offset))
    lines = Int(@bytes.load_le64(place + lines_offset))
    return Caption { text: @bytes[place + long_header..next], width, lines, next }
  }

  width = Int(@bytes[place])
  next = place + short_header + width
  Caption { text: @bytes[place + short_header..next], width, lines: @bytes[place + 1], next }
}

// Prefetches about as many captions as a passage has.
pub inline fn Captions.prefetch(self, place: Size) {
  for k in 0..3 { @bytes.prefetch(place + k * block) }
}

// Adds the text of the caption at this place to `out`, and returns the caption.
pub inline fn Captions.add_to(self, edit out: List<u8>, place: Size) -> Caption {
  caption = @at(place)
  start = caption.next - caption.text.size
  if caption.text.size <= block and start + block <= @bytes.size {
    end = out.size + caption.text.size
    out.extend(scanning.block_at(@bytes, start))
    out.truncate(end)
  } else {
    out.extend(caption.text)
  }

  caption
}

// Returns each caption's line. Only a book with faults needs them.
pub fn Captions.lines(self) -> List<Int> {
  var lines = List<Int>(), line = 0, place: Size = 0
  while place < @end() {
    caption = @at(place)
    line += caption.lines
    lines.push(line)
    place = caption.next
  }

  lines
}
