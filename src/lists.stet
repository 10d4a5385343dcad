// Writes lists of numbers, such as "3, 7-12, 40, 41". A list is first spelled on one line, with a
// space before each item, and then wrapped.
//
// Text is copied in blocks of a fixed size, and what's past its end is cut off or written over. So
// a spelled list is followed by padding.
import masks
import ./bits { word_bits }

const line_width = 100
const line_break = "\n     "
const indent = line_break.size - 1

// A whole line is copied as one block of this size.
pub const padding = 128

// Text such as " 40,", and then padding.
type Piece = [u8; piece_room]
type PieceSize = u8 where it <= piece_room
const piece_room = 32

// The text of each subset of four numbers. The sizes are apart, so that they stay in the cache.
type Fours { pieces: List<[Piece; 16]> = [], sizes: List<[PieceSize; 16]> = [] }

// A word with more numbers than this is spelled four at a time, which needs `word_room` bytes.
const few = 3
const word_room = 16 * piece_room

// Spells subsets of some numbers. A subset is a row, with a bit for each of the numbers.
pub type Speller {
  pieces: List<Piece>,
  sizes: List<PieceSize>,
  middles: List<u64>,  // has the numbers that come between n - 1 and n + 1
  fours: Fours = Fours {},
  line: List<u8>,
}

// The numbers are in ascending order, and none is negative.
pub fn Speller.new(numbers: [Int]) -> Speller {
  var middles = List.filled(numbers.size.ceil_div(word_bits), u64(0))
  for at in 1..numbers.size - 1 {
    if numbers[at + 1] - numbers[at - 1] == 2 { bits.set(edit middles, at) }
  }

  var pieces = List.filled(numbers.size, [u8(0); piece_room]), text = List<u8>()
  sizes = List.filled_by(numbers.size, at => {
    text.clear()
    text.push(' ')
    text.extend_number(numbers[at], 10)
    text.push(',')
    pieces[at][..text.size].copy_from(text)
    PieceSize(text.size)
  })

  line = List.filled(sizes.sum(size => Int(size)) + max(padding, word_room), u8(0))
  Speller { pieces, sizes, middles, line }
}

// Speeds up long lists, for a caller that will spell many. It costs 132 bytes for each number, and
// does nothing if four of them may not fit in a piece.
pub fn Speller.prepare_fours(edit self) {
  quarter = piece_room / 4
  if @sizes.any(size => size > quarter) { return }

  count = @middles.size * word_bits / 4
  @fours.pieces = List.filled(count, [[u8(0); piece_room]; 16])
  @fours.sizes = List.filled(count, [PieceSize(0); 16])
  for at, piece in @pieces {
    edit pieces = @fours.pieces[at / 4]
    edit sizes = @fours.sizes[at / 4]
    bit = 1 << (at % 4)
    for earlier in 0..bit {
      size = Int(sizes[earlier])
      pieces[bit + earlier] = pieces[earlier]
      pieces[bit + earlier][size..size + quarter].copy_from(piece[..quarter])
      sizes[bit + earlier] = PieceSize(size + @sizes[at])
    }
  }
}

// Returns the list of a subset that isn't empty, and its padding.
pub simd fn Speller.spell(edit self, subset: [u64]) -> edit [u8] {
  require subset.size == @middles.size

  var end: Size = 0, previous_inner: u64 = 0
  for first in 0..subset.size by word_bits {
    // Which words are empty is hard to predict, so they're passed over without a branch.
    var occupied: u64 = 0
    for k, word in subset[first..].first_items(word_bits) { occupied |= u64(word != 0) << k }
    while occupied != 0 {
      at = first + masks.first_set_bit(occupied)
      occupied = masks.clear_first_set_bit(occupied)

      inner = @inside_ranges(subset, at)
      range_ends = ((inner <<% 1) | (previous_inner >> 63)) & ~inner
      end = @spell_word(at, subset[at] & ~inner, range_ends, end)
      previous_inner = inner
    }
  }

  @line[..end - 1 + padding]  // The last item has no comma.
}

// A range takes three or more numbers. This returns those of one word that are between a range's
// first and last, and so aren't written.
inline fn Speller.inside_ranges(self, subset: [u64], at: Size) -> u64 {
  word = subset[at]
  below = (word <<% 1) | ((subset.get(at - 1) else 0) >> 63)
  above = (word >> 1) | ((subset.get(at + 1) else 0) <<% 63)
  word & below & above & @middles[at]
}

// This and the next write at `start` in the line, and return where they ended.
inline fn Speller.spell_word(edit self, at: Size, word: u64, range_ends: u64, start: Size) -> Size {
  var end = start, remaining = word, ends = range_ends
  loop {
    before_next_end = (ends -% 1) & ~ends
    end = @spell_items(at, remaining & before_next_end, end)
    if ends == 0 { return end }

    // A dash takes the place of the comma and the space.
    dash = end - 1
    end = @spell_item(at * word_bits + masks.first_set_bit(ends), dash)
    @line[dash] = '-'
    remaining &= ends ^ (0 -% ends)
    ends = masks.clear_first_set_bit(ends)
  }
}

inline fn Speller.spell_items(edit self, at: Size, word: u64, start: Size) -> Size {
  if word.count_ones() > few and not @fours.sizes.is_empty() {
    return start + @fours.spell(at, word, edit @line[start..start + word_room])
  }

  var end = start, remaining = word
  while remaining != 0 {
    end = @spell_item(at * word_bits + masks.first_set_bit(remaining), end)
    remaining = masks.clear_first_set_bit(remaining)
  }

  end
}

inline fn Speller.spell_item(edit self, index: Size, start: Size) -> Size {
  @line[start..start + piece_room].copy_from(@pieces[index])
  start + @sizes[index]
}

// Spells the word that's at `at` in a subset, and returns the size of its text.
inline fn Fours.spell(self, at: Size, word: u64, edit out: [u8]) -> Size {
  require out.size == word_room

  pieces = @pieces.chunk(at, 16)
  sizes = @sizes.chunk(at, 16)
  var end: Size = 0
  for k in 0..16 {
    subset = Int((word >> (4 * k)) & 15)
    out[end..end + piece_room].copy_from(pieces[k][subset])
    end += sizes[k][subset]
  }

  end
}

// Adds a spelled list to a line that has `column` characters so far, and ends the line. It goes on
// to more lines if it's too long.
pub inline fn add_wrapped(edit out: List<u8>, column: Size, spelled: [u8]) {
  var rest = spelled, room = max(line_width - column, 0)
  while rest.size - padding > room {
    size = last_space(rest, room)
    add_start(edit out, rest, size)
    out.extend(line_break)
    rest = rest[size..]
    room = line_width - indent
  }

  add_start(edit out, rest, rest.size - padding)
  out.push('\n')
}

inline fn add_start(edit out: List<u8>, text: [u8], size: Size) {
  end = out.size + size
  out.extend(text[..padding])
  out.truncate(end)
}

// Returns the last space in `spelled[..=limit]`, which begins with one.
inline fn last_space(spelled: [u8], limit: Size) -> Size {
  if limit >= 7 {
    // Of a list's bytes, only a space has none of the bits 0x1c.
    others = (spelled.load_le64(limit - 7) & 0x1c1c_1c1c_1c1c_1c1c) + 0x7f7f_7f7f_7f7f_7f7f
    spaces = ~others & 0x8080_8080_8080_8080
    if spaces != 0 { return limit - spaces.leading_zeros() / 8 }
  }

  var at = limit
  while spelled[at] != ' ' { at -= 1 }
  at
}

// Adds a line such as "LABEL 3, 7-12, 40, 41", with all of the numbers. There has to be one.
pub fn add_all(edit out: List<u8>, label: Str, numbers: [Int]) {
  var all = List.filled(numbers.size.ceil_div(word_bits), u64(0)), speller = Speller.new(numbers)
  for at in 0..numbers.size { bits.set(edit all, at) }
  out.extend(label)
  add_wrapped(edit out, label.char_count(), speller.spell(all))
}
