// Vector code that finds its way through a book's text, 64 bytes at a time. It only recognizes the
// usual forms of a line, and leaves the others to src/draft.stet. Call it from a `simd` function.
import masks

pub const block = 64

// Returns whether a line that begins with this byte may be anything but prose.
pub inline fn may_be_marked(first: u8) -> Bool {
  first is '=' | '-' | '@' or (first <= ' ' and first != '\n') or first >= 128
}

// Passes over the line at `from`, and any that follow it and are plainly prose or empty. Returns
// where the next line begins, which may be past the end, and the number of lines passed.
pub inline fn skip_prose(text: [u8], from: Size) -> (Size, Size) {
  var at = from, lines: Size = 0, previous_feeds: u64 = 0
  while at + block <= text.size {
    bytes = block_at(text, at)
    text.prefetch(at + 8 * block)
    feeds = masks.bitmask_x64(k => bytes[k] == '\n')
    line_starts = (feeds <<% 1) | (previous_feeds >> 63)

    // The bytes from 'A' to 127 take one signed comparison, and nearly all prose begins with one.
    stops = line_starts & ~feeds & masks.bitmask_x64(k => i8.wrap(bytes[k]) < i8('A'))
    if stops != 0 {
      passed = feeds & (stops ^ (stops - 1))
      return (at + masks.first_set_bit(stops), lines + passed.count_ones())
    }

    lines += feeds.count_ones()
    previous_feeds = feeds
    at += block
  }

  if previous_feeds >> 63 == 1 { return (at, lines) }
  (at + text[at..].find_or_end('\n') + 1, lines + 1)
}

// A line's number and words, such as "12 The Gate". It has up to seven digits with no leading zero,
// and perhaps one space and some printable ASCII. `size` leaves out the line's ending.
pub data Tidy { number: u32, digit_count: DigitCount, size: TidySize, next_line: Size }

pub type DigitCount = Int where 1 <= it <= 7
pub type TidySize = Int where 0 <= it < 2 * block

// How many bytes `tidy` needs, however short the line is.
pub const tidy_window = 2 * block + 8

// Reads the start of `rest`, which follows a line's "== " or "-> ", if it has the usual form.
pub inline fn tidy(rest: [u8]) -> Tidy? {
  require rest.size == tidy_window

  var size = printable_count(block_at(rest, 0))
  if size == block { size += printable_count(block_at(rest, block)) }
  if size == 2 * block { return none }

  var next_line = size + 1
  if rest[size] != '\n' {
    if rest[size] != '\r' or rest[size + 1] != '\n' { return none }
    next_line += 1
  }

  values = rest.load_le64(0) ^ 0x3030_3030_3030_3030
  not_digits = (values | (values +% 0x0606_0606_0606_0606)) & 0xf0f0_f0f0_f0f0_f0f0
  digit_count = try DigitCount.of(masks.first_set_bit(not_digits) / 8)
  if rest[0] == '0' and digit_count > 1 { return none }
  if size > digit_count {
    if rest[digit_count] != ' ' or rest[digit_count + 1] == ' ' or rest[size - 1] == ' ' {
      return none
    }
  }

  Tidy { number: decimal(values <<% (64 - 8 * digit_count)), digit_count, size, next_line }
}

pub inline fn block_at(text: [u8], at: Size) -> [u8; block] {
  var bytes = [u8(0); block]
  for k in 0..block { bytes[k] = text[at + k] }
  bytes
}

inline fn printable_count(bytes: [u8; block]) -> Int {
  claim 0 <= result <= block

  // Adding 1 makes 127 negative, like the bytes above it.
  masks.first_set_bit(masks.bitmask_x64(k => i8.wrap(bytes[k] +% 1) <= i8(' ')))
}

// Each byte is a digit's value, and the lowest byte has the first. This joins them in pairs, then
// in fours, and then all eight. What the products push out of the word isn't wanted.
inline fn decimal(digits: u64) -> u32 {
  pairs = ((digits *% (10 * 0x100 + 1)) >> 8) & 0x00ff_00ff_00ff_00ff
  fours = ((pairs *% (100 * 0x1_0000 + 1)) >> 16) & 0x0000_ffff_0000_ffff
  u32((fours *% (10_000 * 0x1_0000_0000 + 1)) >> 32)
}
