// Vector code that finds its way through a book's text, 64 bytes at a time. It only recognizes the
// usual forms of a line, and leaves the others to src/lines.stet. Call it from a `simd` function.
import masks
import ./bits

pub const block = 64

// Every mark or near mark has one of these bytes, or an arrow such as →, and little prose does.
// Arrows are told by their first two bytes, since curly quotes and dashes have the same first.
inline fn is_stop(byte: u8, next: u8) -> Bool {
  byte is '=' | '>' | '@' or (byte == 0xe2 and next is 0x86 | 0x87)
}

inline fn stops_at(text: [u8], at: Size) -> Bool { is_stop(text[at], text.get(at + 1) else 0) }

// Passes over whole lines, up to the first that may have a mark anywhere in it. Returns where that
// one begins, and the number of lines passed, if there were any.
pub inline fn skip_prose(text: [u8], from: Size) -> (Size, Size)? {
  // No line that's passed over has a mark or an arrow, even in its middle.
  claim if result is some((end, _)) {
    from < end <= text.size
      and text[end - 1] == '\n'
      and every i in from..end { text[i] is not '=' | '>' | '@' }
  }

  claim if result is some((end, _)) {
    every i in from..end {
      not text[i..].starts_with("→") and not text[i..].starts_with("⇒")
    }
  }

  var at = from, next = from, lines: Size = 0
  while at + block < text.size {
    invariant from <= next <= at
      and (next == from or (next <= text.size and text[next - 1] == '\n'))
    invariant every i in from..at { i < text.size and not stops_at(text, i) }

    bytes = block_at(text, at)
    following = block_at(text, at + 1)
    text.prefetch(at + 8 * block)
    stops = masks.bitmask_x64(k => is_stop(bytes[k], following[k]))

    // A line feed after the first stop would end a line that can't be passed over.
    feeds = masks.bitmask_x64(k => bytes[k] == '\n') & bits.up_to_first(stops)
    spec first_stop = masks.first_set_bit(stops)
    prove every i in at..at + first_stop { not stops_at(text, i) }

    if feeds != 0 {
      spec last = 63 - feeds.leading_zeros()
      prove has_bit(feeds, last)
      prove text[at + last] == '\n' and last < first_stop
      next = at + block - feeds.leading_zeros()
    }

    lines += feeds.count_ones()
    if stops != 0 {
      return if next > from { (next, lines) } else { none }
    }

    at += block
  }

  while at < text.size and not stops_at(text, at) {
    invariant from <= next <= at
      and (next == from or (next <= text.size and text[next - 1] == '\n'))

    at += 1
    if text[at - 1] == '\n' {
      next = at
      lines += 1
    }
  }

  if next > from { (next, lines) } else { none }
}

// A line's number and words, such as "12 The Gate". It has up to seven digits with no leading zero,
// and perhaps one space and some printable ASCII. `size` leaves out the line's ending, and
// `has_sign` says whether there's a =, > or @ in it, as there is in any misplaced mark in ASCII.
pub data Tidy {
  number: u32,
  digit_count: DigitCount,
  size: TidySize,
  next_line: Size,
  has_sign: Bool,
}

pub type DigitCount = Int where 1 <= it <= 7
pub type TidySize = Int where 0 <= it < 2 * block

// How many bytes `tidy` needs, however short the line is.
pub const tidy_window = 2 * block + 8

// Reads the start of `rest`, which follows a line's "== " or "-> ", if it has the usual form.
pub inline fn tidy(rest: [u8]) -> Tidy? {
  require rest.size == tidy_window

  var size = printable_count(block_at(rest, 0)), signless = signless_count(block_at(rest, 0))
  if size == block {
    size += printable_count(block_at(rest, block))
    if signless == block { signless += signless_count(block_at(rest, block)) }
  }

  if size == 2 * block { return none }

  var next_line = size + 1
  if rest[size] != '\n' {
    if rest[size] != '\r' or rest[size + 1] != '\n' { return none }
    next_line += 1
  }

  // This turns each digit of the first eight bytes into its value, and any other byte into 10 or
  // more. Just those others have a bit in their upper half, either now or once 6 is added. A carry
  // can only come out of one of them, so it never changes which is the first.
  values = rest.load_le64(0) ^ 0x3030_3030_3030_3030
  not_digits = (values | (values +% 0x0606_0606_0606_0606)) & 0xf0f0_f0f0_f0f0_f0f0
  digit_count = try DigitCount.of(masks.first_set_bit(not_digits) / 8)
  if rest[0] == '0' and digit_count > 1 { return none }
  if size > digit_count {
    if rest[digit_count] != ' ' or rest[digit_count + 1] == ' ' or rest[size - 1] == ' ' {
      return none
    }
  }

  // The shift drops the bytes after the digits, and puts leading zeros before them.
  number = decimal(values <<% (64 - 8 * digit_count))
  Tidy { number, digit_count, size, next_line, has_sign: signless < size }
}

pub inline fn block_at(text: [u8], at: Size) -> [u8; block] {
  claim every k in 0..block { result[k] == text[at + k] }

  var bytes = [u8(0); block]
  for k in 0..block { bytes[k] = text[at + k] }
  bytes
}

inline fn printable_count(bytes: [u8; block]) -> Int {
  claim 0 <= result <= block

  // Adding 1 makes 127 negative, like the bytes above it.
  masks.first_set_bit(masks.bitmask_x64(k => i8.wrap(bytes[k] +% 1) <= i8(' ')))
}

inline fn signless_count(bytes: [u8; block]) -> Int {
  masks.first_set_bit(masks.bitmask_x64(k => bytes[k] is '=' | '>' | '@'))
}

// Each byte is a digit's value, and the lowest byte has the first. This joins them in pairs, then
// in fours, and then all eight. What the products push out of the word isn't wanted.
inline fn decimal(digits: u64) -> u32 {
  pairs = ((digits *% (10 * 0x100 + 1)) >> 8) & 0x00ff_00ff_00ff_00ff
  fours = ((pairs *% (100 * 0x1_0000 + 1)) >> 16) & 0x0000_ffff_0000_ffff
  u32((fours *% (10_000 * 0x1_0000_0000 + 1)) >> 32)
}
