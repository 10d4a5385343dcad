// All that's kept of a book's text: a caption such as `12 "The Gate"` for each passage and choice,
// ready to print, and the line that it came from. They're packed end to end, in the text's order.
//
// Most have a header of two bytes: the size, and the number of lines since the caption before. If
// those don't fit, or the caption isn't ASCII, the header is `long_mark` and three 64-bit numbers:
// the size, the lines and the width.
import printf

const long_mark = 255
const short_header = 2
const long_header = 25

pub type Captions { bytes: List<u8> = [], last_line: Int = 0 }

// `width` counts characters, and `next` is the place of the caption after this one.
pub data Caption { text: [u8], width: Size, next: Size }

pub fn Captions.new() -> Captions { Captions {} }

// Returns the place of the next caption to be added.
pub fn Captions.end(self) -> Size { @bytes.size }

// The words come from the book, so they mustn't be able to control the terminal.
pub fn Captions.add(edit self, line: Int, number: Int, words: Str) {
  var text = "{number}"
  if not words.is_empty() {
    text.add(" \"{printf.replace_control_chars(words.replace("\t", " "))}\"")
  }

  lines = line - replace(edit @last_line, line)
  if text.size < long_mark and lines < long_mark and text.is_ascii() {
    @bytes.extend([u8(text.size), u8(lines)])
  } else {
    @bytes.push(long_mark)
    for field in [text.size, lines, text.char_count()] { @bytes.put_le64(u64(field)) }
  }

  @bytes.extend(text)
}

pub inline fn Captions.at(self, place: Size) -> Caption {
  if @bytes[place] == long_mark {
    next = place + long_header + Int(@bytes.load_le64(place + 1))
    width = Int(@bytes.load_le64(place + 17))
    return Caption { text: @bytes[place + long_header..next], width, next }
  }

  width = Int(@bytes[place])
  next = place + short_header + width
  Caption { text: @bytes[place + short_header..next], width, next }
}

// Returns each caption's line. Only a book with faults needs them.
pub fn Captions.lines(self) -> List<Int> {
  var lines = List<Int>(), line = 0, place: Size = 0
  while place < @end() {
    line += if @bytes[place] == long_mark {
      Int(@bytes.load_le64(place + 9))
    } else {
      Int(@bytes[place + 1])
    }

    lines.push(line)
    place = @at(place).next
  }

  lines
}
