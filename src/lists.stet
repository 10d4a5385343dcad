// Writes lists of numbers, such as "3, 7-12, 40, 41". A list is first spelled on one line, with a
// space before each item, and then wrapped.
//
// Text is copied in blocks of a fixed size, and what's past its end is cut off or written over. So
// a spelled list is followed by padding.
part proofs/lists

import masks
import ./bits { is_set, word_bits }
import ./book { ascends }
import ./ranges { is_inside, item, list_text }

const line_width = 100
const line_break = "\n     "
const indent = line_break.size - 1

// A whole line is copied as one block of this size.
pub const padding = 128

// Text such as " 40,", and then padding.
type Piece = [u8; piece_room]
type PieceSize = u8 where it <= piece_room
const piece_room = 32

// The text of each subset of four numbers. The sizes are apart, so that they stay in the cache.
type Fours { pieces: List<[Piece; 16]> = [], sizes: List<[PieceSize; 16]> = [] }

// A word with more numbers than this is spelled four at a time, which needs `word_room` bytes.
const few = 3
const word_room = 16 * piece_room

// Spells subsets of some numbers. A subset is a narrow row, with a bit for each of the numbers.
pub type Speller {
  pub readonly numbers: ProofOnly<List<Int>>,
  pieces: List<Piece>,
  sizes: List<PieceSize>,
  middles: List<u64>,  // has the numbers that come between n - 1 and n + 1
  fours: Fours = Fours {},
  line: List<u8>,  // is scratch space, for the latest list
}
  claim @pieces.size == @numbers.size and @sizes.size == @numbers.size
  claim @middles.size == bits.narrow_width(@numbers.size)
  claim every at, number in @numbers { @pieces[at][..@sizes[at]] == item(number) }
  claim every at in 0..@middles.size * 64 { is_set(@middles, at) == is_middle(@numbers, at) }
  claim @fours.are_right(@numbers, @numbers.size)

spec fn is_middle(numbers: [Int], at: Int) -> Bool {
  0 < at < numbers.size - 1 and numbers[at - 1] + 1 == numbers[at] == numbers[at + 1] - 1
}

pub fn Speller.new(numbers: [Int]) -> Speller {
  proved require ascends(numbers) and every number in numbers { number >= 0 }
  claim result.numbers == numbers

  var middles = bits.narrow_row(numbers.size)
  for at in 1..numbers.size - 1 {
    invariant every i in 0..middles.size * 64 {
      is_set(middles, i) == (i < at and is_middle(numbers, i))
    }

    if numbers[at + 1] - numbers[at - 1] == 2 { bits.set(edit middles, at) }
  }

  var pieces = List.filled(numbers.size, [u8(0); piece_room]), text = List<u8>()
  var sizes = List.filled(numbers.size, PieceSize(0))
  for at, number in numbers {
    text.clear()
    text.push(' ')
    text.extend_number(number, 10)
    text.push(',')
    pieces[at][..text.size].copy_from(text)
    sizes[at] = PieceSize(text.size)
  }

  line = List.filled(sizes.sum(size => Int(size)) + max(padding, word_room), u8(0))
  Speller { numbers: proof_only(numbers), pieces, sizes, middles, line }
}

// Speeds up long lists, for a caller that will spell many. It costs 132 bytes for each number, and
// does nothing if four of them may not fit in a piece.
pub fn Speller.prepare_fours(edit self) {
  claim @numbers == old @numbers

  if @sizes.any(size => size > quarter) { return }

  count = @middles.size * word_bits / 4
  var fours = Fours {
    pieces: List.filled(count, [[u8(0); piece_room]; 16]),
    sizes: List.filled(count, [PieceSize(0); 16]),
  }

  for at, piece in @pieces {
    invariant fours.are_right(@numbers, at)

    extend_four(
      edit fours.pieces[at / 4],
      edit fours.sizes[at / 4],
      at,
      piece,
      @sizes[at],
      @numbers,
    )
  }

  @fours = fours
}

const quarter = piece_room / 4

// Adds the subsets whose highest number is the one at `at`, which has this piece.
inline fn extend_four(
  edit pieces: [Piece; 16],
  edit sizes: [PieceSize; 16],
  at: Size,
  piece: Piece,
  piece_size: PieceSize,
  numbers: ProofOnly<List<Int>>,
) {
  proved require at < numbers.size
    and piece_size <= quarter
    and piece[..piece_size] == item(numbers[at])
  proved require has_subsets(pieces, sizes, numbers, at / 4, 1 << (at % 4))
  claim has_subsets(pieces, sizes, numbers, at / 4, 2 << (at % 4))

  bit = 1 << (at % 4)
  for earlier in 0..bit {
    proof adds_highest(numbers, at, earlier)
    size = Int(sizes[earlier])
    pieces[bit + earlier] = pieces[earlier]
    pieces[bit + earlier][size..size + quarter].copy_from(piece[..quarter])
    sizes[bit + earlier] = PieceSize(size + piece_size)
  }
}

// The text is a subset's list, without its last comma, and then padding.
pub spec fn is_list(text: [u8], numbers: [Int], subset: [u64]) -> Bool {
  list = list_text(numbers, subset)
  list.size > 0 and text.size == list.size - 1 + padding and text[..list.size] == list
}

// The text lists just those of the numbers whose indexes pass the test.
pub spec fn names(text: [u8], numbers: [Int], is_wanted: fn(Int) -> Bool) -> Bool {
  any subset: List<u64> {
    is_list(text, numbers, subset)
      and every at in 0..numbers.size { is_set(subset, at) == is_wanted(at) }
  }
}

// Ends a line that has `column` characters so far with the list of a subset.
pub inline fn Speller.add(edit self, edit out: List<u8>, column: Size, subset: [u64]) {
  proved require is_subset(subset, @numbers.size) and not bits.is_empty(subset)
  spec numbers = old @numbers
  claim @numbers == numbers
  claim add_wrapped.calls.size == 1
  claim before add_wrapped(_, _, text) { is_list(text, numbers, subset) }

  size = @spell(subset)
  add_wrapped(edit out, column, @line[..size])
}

// Returns the list of a subset, for a caller that will pass it to `add_wrapped` many times.
pub fn Speller.list_of(edit self, subset: [u64]) -> List<u8> {
  proved require is_subset(subset, @numbers.size) and not bits.is_empty(subset)
  claim @numbers == old @numbers and is_list(result, @numbers, subset)

  size = @spell(subset)
  copy @line[..size]
}

// Writes the list of a subset in `line`, and returns its size with the padding.
simd fn Speller.spell(edit self, subset: [u64]) -> Size {
  require subset.size == @middles.size
  proved require is_subset(subset, @numbers.size) and not bits.is_empty(subset)
  claim @numbers == old @numbers
  claim result <= @line.size and is_list(@line[..result], @numbers, subset)

  var end: Size = 0, previous_inner: u64 = 0
  for first in 0..subset.size by word_bits {
    // The line is the list of the words so far.
    invariant @has_spelled(subset, min(first, subset.size), end, previous_inner)

    // Which words are empty is hard to predict, so they're passed over without a branch.
    var occupied = occupied_words(subset[first..].first_items(word_bits))
    spec var next = first
    while occupied != 0 {
      invariant @numbers == old @numbers and first <= next <= min(first + 64, subset.size)

      // The same holds up to `next`, and `occupied` has the words after it.
      invariant @has_spelled(subset, next, end, previous_inner)
      invariant every k in 0..64 {
        has_bit(occupied, k) == (next <= first + k < subset.size and subset[first + k] != 0)
      }

      at = first + masks.first_set_bit(occupied)
      proof skips_words(self, subset, next, at, end, previous_inner)
      occupied = masks.clear_first_set_bit(occupied)

      inner = @inside_ranges(subset, at)
      range_ends = ((inner <<% 1) | (previous_inner >> 63)) & ~inner
      proof marks_word(@numbers, subset, at, previous_inner, inner)
      end = @spell_word(at, subset[at] & ~inner, range_ends, end, proof_only(subset))
      previous_inner = inner
      spec next = at + 1
    }

    proof skips_words(self, subset, next, min(first + 64, subset.size), end, previous_inner)
  }

  proof spells_list(@numbers, subset)
  @line[..end - 1 + padding].size  // The last item has no comma.
}

// The row has no bit but those of `count` numbers.
pub spec fn is_subset(row: [u64], count: Int) -> Bool {
  every at in 0..row.size * 64 {
    if is_set(row, at) { at < count }
  }
}

inline fn occupied_words(words: [u64]) -> u64 {
  require words.size <= word_bits
  claim every k in 0..64 { has_bit(result, k) == (k < words.size and words[k] != 0) }

  var occupied: u64 = 0
  for k, word in words { occupied |= u64(word != 0) << k }

  occupied
}

// A range takes three or more numbers. This returns those of one word that are between a range's
// first and last, and so aren't written.
inline fn Speller.inside_ranges(self, subset: [u64], at: Size) -> u64 {
  proved require subset.size == @middles.size and at < subset.size
  claim every k in 0..64 {
    has_bit(result, k) == is_inside(@numbers, subset, 64 * at + k)
  }

  word = subset[at]
  below = (word <<% 1) | ((subset.get(at - 1) else 0) >> 63)
  above = (word >> 1) | ((subset.get(at + 1) else 0) <<% 63)
  word & below & above & @middles[at]
}

// This and the next two write at `start` in the line, and return where they ended.
inline fn Speller.spell_word(
  edit self,
  at: Size,
  word: u64,
  range_ends: u64,
  start: Size,
  subset: ProofOnly<List<u64>>,
) -> Size {
  proved require are_marks(@numbers, subset, at, word, range_ends, 0)
  proved require @has_line(start, spelled(@numbers, subset, 64 * at))
  claim @numbers == old @numbers and @has_line(result, spelled(@numbers, subset, 64 * at + 64))

  var end = start, remaining = word, ends = range_ends
  spec var from = 0
  loop {
    invariant are_marks(@numbers, subset, at, remaining, ends, from)
    invariant @has_line(end, spelled(@numbers, subset, 64 * at + from))

    // Each turn writes the numbers before the next range's end as items, and then that end.
    before_next_end = bits.before_first(ends)
    spec to = masks.first_set_bit(ends)
    proof {
      spells_items(@numbers, subset, 64 * at, remaining & before_next_end, from, to)
      skips_bits(@numbers, 64 * at, remaining & before_next_end, to, 64)
    }

    end = @spell_items(at, remaining & before_next_end, end)
    if ends == 0 { return end }

    end = @end_range(at * word_bits + masks.first_set_bit(ends), end)
    remaining &= bits.after_first(ends)
    ends = masks.clear_first_set_bit(ends)
    spec from = to + 1
  }
}

inline fn Speller.spell_items(edit self, at: Size, word: u64, start: Size) -> Size {
  proved require start <= @line.size and fits(word, 64 * at, @numbers.size)
  claim @numbers == old @numbers
  claim @has_line(result, (old @line)[..start] + items(@numbers, 64 * at, word, 64))

  if word.count_ones() > few and not @fours.sizes.is_empty() {
    return start + @fours.spell(at, word, edit @line[start..start + word_room], @numbers)
  }

  var end = start, remaining = word
  spec var from = 0
  while remaining != 0 {
    invariant every k in 0..64 { has_bit(remaining, k) == (k >= from and has_bit(word, k)) }
    invariant @has_line(end, (old @line)[..start] + items(@numbers, 64 * at, word, from))

    lowest = masks.first_set_bit(remaining)
    proof skips_bits(@numbers, 64 * at, word, from, lowest)
    end = @spell_item(at * word_bits + lowest, end)
    remaining = masks.clear_first_set_bit(remaining)
    spec from = lowest + 1
  }

  proof skips_bits(@numbers, 64 * at, word, from, 64)
  end
}

inline fn Speller.spell_item(edit self, index: Size, start: Size) -> Size {
  claim @numbers == old @numbers
  claim @has_line(result, (old @line)[..start] + item(@numbers[index]))

  @line[start..start + piece_room].copy_from(@pieces[index])
  start + @sizes[index]
}

// A dash takes the place of the comma before `start`, and of the item's space.
inline fn Speller.end_range(edit self, index: Size, start: Size) -> Size {
  claim @numbers == old @numbers
  claim @has_line(result, with_range_end((old @line)[..start], @numbers[index]))

  dash = start - 1
  end = @spell_item(index, dash)
  @line[dash] = '-'
  end
}

// Spells the word that's at `at` in a subset, and returns the size of its text.
inline fn Fours.spell(
  self,
  at: Size,
  word: u64,
  edit out: [u8],
  numbers: ProofOnly<List<Int>>,
) -> Size {
  require out.size == word_room
  proved require @are_right(numbers, numbers.size) and fits(word, 64 * at, numbers.size)
  claim result <= out.size and out[..result] == items(numbers, 64 * at, word, 64)

  pieces = @pieces.chunk(at, 16)
  sizes = @sizes.chunk(at, 16)
  var end: Size = 0
  for k in 0..16 {
    // `out` begins with the items of the bits so far.
    invariant end <= k * piece_room and out[..end] == items(numbers, 64 * at, word, 4 * k)

    subset = Int((word >> (4 * k)) & 15)

    prove fits(u64(subset), 4 * (16 * at + k), numbers.size)
    prove pieces[k][subset][..sizes[k][subset]] == items(numbers, 64 * at + 4 * k, u64(subset), 4)
    proof joins_items(numbers, 64 * at, word, 4 * k, u64(subset), 4)
    out[end..end + piece_room].copy_from(pieces[k][subset])
    end += sizes[k][subset]
  }

  end
}

// Adds a spelled list to a line that has `column` characters so far, and ends the line. It goes on
// to more lines if it's too long.
pub inline fn add_wrapped(edit out: List<u8>, column: Size, spelled: [u8]) {
  proved require spelled.size >= padding

  // No list is cut short: wrapping it changes only its white space.
  claim ink(out) == ink(old out) + ink(spelled[..spelled.size - padding])

  var rest = spelled, room = max(line_width - column, 0)
  while rest.size - padding > room {
    invariant ink(out) + ink(rest[..rest.size - padding])
      == ink(old out) + ink(spelled[..spelled.size - padding])

    size = last_space(rest, room)
    proof ink_splits(rest[..rest.size - padding], size)
    add_start(edit out, rest, size)
    prove ink(line_break.bytes).is_empty()
    out.extend(line_break)
    rest = rest[size..]
    room = line_width - indent
  }

  add_start(edit out, rest, rest.size - padding)
  out.push('\n')
}

spec fn ink(text: [u8]) -> [u8] { text.filter(byte => byte != ' ' and byte != '\n') }

inline fn add_start(edit out: List<u8>, text: [u8], size: Size) {
  proved require size <= padding
  claim out == old out + text[..size]

  end = out.size + size
  out.extend(text[..padding])
  out.truncate(end)
}

// Returns the last space in `spelled[..=limit]`, which begins with one.
inline fn last_space(spelled: [u8], limit: Size) -> Size {
  claim result <= limit

  if limit >= 7 {
    // Of a list's bytes, only a space has none of the bits 0x1c. Adding 0x7f to any of those sets
    // its byte's top bit.
    others = (spelled.load_le64(limit - 7) & 0x1c1c_1c1c_1c1c_1c1c) + 0x7f7f_7f7f_7f7f_7f7f
    spaces = ~others & 0x8080_8080_8080_8080
    if spaces != 0 { return limit - spaces.leading_zeros() / 8 }
  }

  var at = limit
  while spelled[at] != ' ' { at -= 1 }
  at
}

// Adds a line such as "LABEL 3, 7-12, 40, 41", with all of the numbers.
pub fn add_all(edit out: List<u8>, label: Str, numbers: [Int]) {
  require not numbers.is_empty()
  proved require ascends(numbers) and every number in numbers { number >= 0 }
  claim add_wrapped.calls.size == 1
  claim before add_wrapped(_, _, text) { names(text, numbers, _ => true) }

  var all = bits.narrow_row(numbers.size), speller = Speller.new(numbers)
  for at in 0..numbers.size { bits.set(edit all, at) }

  out.extend(label)
  speller.add(edit out, label.char_count(), all)
}
