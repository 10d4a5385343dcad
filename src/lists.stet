// Writes lists of numbers, such as "3, 7-12, 40, 41". A list is first spelled on one line, with a
// space before each item, and then wrapped.
//
// Text is copied in blocks of a fixed size, and what's past its end is cut off or written over. So
// a spelled list is followed by padding.
import masks
import ./bits { word_bits }

const line_width = 100
const line_break = "\n     "
const indent = line_break.size - 1

// A whole line is copied as one block of this size.
pub const padding = 128

// Text such as " 40,", with its size in the last byte.
type Piece = [u8; piece_size]
const piece_size = 32

// A word with more numbers than this is spelled four at a time, which needs `word_room` bytes.
const few = 3
const word_room = 16 * piece_size

// Spells subsets of some numbers. A subset is a row, with a bit for each of the numbers.
pub type Speller {
  pieces: List<Piece>,
  middles: List<u64>,  // has the numbers that come between n - 1 and n + 1
  line: List<u8>,
  fours: List<[Piece; 16]> = [],  // every subset of each four numbers, if they're prepared
}

// The numbers are in ascending order, and none is negative.
pub fn Speller.new(numbers: [Int]) -> Speller {
  var middles = List.filled(numbers.size.ceil_div(word_bits), u64(0))
  for at in 1..numbers.size - 1 {
    if numbers[at + 1] - numbers[at - 1] == 2 { bits.set(edit middles, at) }
  }

  var text = List<u8>()
  pieces = numbers.map(number => {
    text.clear()
    text.push(' ')
    text.extend_number(number, 10)
    text.push(',')
    piece_of(text)
  })

  line = List.filled(pieces.sum(piece => size_of(piece)) + max(padding, word_room), u8(0))
  Speller { pieces, middles, line }
}

// Speeds up long lists, for a caller that will spell many. It costs 128 bytes for each number, and
// does nothing if four of them don't fit in a piece.
pub fn Speller.prepare_fours(edit self) {
  if @pieces.any(piece => 4 * size_of(piece) >= piece_size) { return }

  @fours = List.filled(@middles.size * word_bits / 4, [piece_of([]); 16])
  for at, piece in @pieces {
    edit subsets = @fours[at / 4]
    bit = 1 << (at % 4)
    for earlier in 0..bit {
      subsets[bit + earlier] = subsets[earlier]
      size = size_of(subsets[earlier])
      edit joined = subsets[bit + earlier]
      joined[size..size + 8].copy_from(piece[..8])
      joined[piece_size - 1] = u8(size + size_of(piece))
    }
  }
}

fn piece_of(text: [u8]) -> Piece {
  require text.size < piece_size

  var piece = [u8(0); piece_size]
  piece[..text.size].copy_from(text)
  piece[piece_size - 1] = u8(text.size)
  piece
}

inline fn size_of(piece: Piece) -> Size { Int(piece[piece_size - 1]) }

// Returns the list of a subset that isn't empty, and its padding.
pub simd fn Speller.spell(edit self, subset: [u64]) -> edit [u8] {
  require subset.size == @middles.size

  var end: Size = 0, previous: u64 = 0, previous_inner: u64 = 0
  for at, word in subset {
    // A range takes three or more numbers, and those inside it aren't written.
    next = subset.get(at + 1) else 0
    inner = word & @middles[at] & ((word <<% 1) | (previous >> 63)) & ((word >> 1) | (next <<% 63))
    range_ends = (inner <<% 1) | (previous_inner >> 63)
    (previous, previous_inner) = (word, inner)

    if not @fours.is_empty() and inner | range_ends == 0 and word.count_ones() > few {
      end += spell_by_fours(word, @fours.chunk(at, 16), edit @line[end..end + word_room])
      continue
    }

    var remaining = word & ~inner
    while remaining != 0 {
      bit = masks.first_set_bit(remaining)
      remaining = masks.clear_first_set_bit(remaining)
      ends_range = (range_ends >> bit) & 1 == 1
      start = end - Int(ends_range)
      piece = @pieces[at * word_bits + bit]
      @line[start..start + piece_size].copy_from(piece)
      @line[start] = if ends_range { '-' } else { ' ' }
      end = start + size_of(piece)
    }
  }

  @line[..end - 1 + padding]  // The last item has no comma.
}

// Spells one word of a subset, which has no part of a range, and returns the size of its text.
inline fn spell_by_fours(word: u64, fours: [[Piece; 16]], edit out: [u8]) -> Size {
  require fours.size == 16, out.size == word_room

  var end: Size = 0
  for at in 0..16 {
    piece = fours[at][Int((word >> (4 * at)) & 15)]
    out[end..end + piece_size].copy_from(piece)
    end += size_of(piece)
  }

  end
}

// Adds a spelled list to a line that has `column` characters so far, and ends the line. It goes on
// to more lines if it's too long.
pub inline fn add_wrapped(edit out: List<u8>, column: Size, spelled: [u8]) {
  var rest = spelled, room = max(line_width - column, 0)
  while rest.size - padding > room {
    size = last_space(rest, room)
    add_start(edit out, rest, size)
    out.extend(line_break)
    rest = rest[size..]
    room = line_width - indent
  }

  add_start(edit out, rest, rest.size - padding)
  out.push('\n')
}

inline fn add_start(edit out: List<u8>, text: [u8], size: Size) {
  end = out.size + size
  out.extend(text[..padding])
  out.truncate(end)
}

// Returns the last space in `spelled[..=limit]`, which begins with one.
inline fn last_space(spelled: [u8], limit: Size) -> Size {
  if limit >= 7 {
    // Of a list's bytes, only a space has none of the bits 0x1c.
    others = (spelled.load_le64(limit - 7) & 0x1c1c_1c1c_1c1c_1c1c) + 0x7f7f_7f7f_7f7f_7f7f
    spaces = ~others & 0x8080_8080_8080_8080
    if spaces != 0 { return limit - spaces.leading_zeros() / 8 }
  }

  var at = limit
  while spelled[at] != ' ' { at -= 1 }
  at
}

// Adds a line such as "LABEL 3, 7-12, 40, 41", with all of the numbers. There has to be one.
pub fn add_all(edit out: List<u8>, label: Str, numbers: [Int]) {
  var all = List.filled(numbers.size.ceil_div(word_bits), u64(0)), speller = Speller.new(numbers)
  for at in 0..numbers.size { bits.set(edit all, at) }
  out.extend(label)
  add_wrapped(edit out, label.char_count(), speller.spell(all))
}
