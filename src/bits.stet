// Rows of bits. Bit i of a row is bit i % 64 of its word i / 64.
import masks

pub const word_bits = 64

// A row is padded to whole blocks of 64 bytes, so that a merge has no odd words left over.
const block_words = 8

// Returns the number of words in a row that has room for this many bits.
pub fn row_width(bit_count: Size) -> Size {
  claim result * word_bits >= bit_count and result % block_words == 0

  bit_count.ceil_div(word_bits * block_words) * block_words
}

// The same for a narrow row, which has no padding, and so can't be merged or cleared. Sets of
// endings are narrow, since thousands are kept and most need one word of a block's eight. So those
// are the rows that a `lists.Speller` takes, and one from `row_of` is too wide for it.
pub inline fn narrow_width(bit_count: Size) -> Size {
  claim result == bit_count.ceil_div(64)

  bit_count.ceil_div(word_bits)
}

// Returns a narrow row with room for this many bits, and none set.
pub inline fn narrow_row(bit_count: Size) -> List<u64> {
  List.filled(narrow_width(bit_count), u64(0))
}

pub inline fn has(row: [u64], bit: Size) -> Bool {
  claim result == is_set(row, bit)

  (row[bit / word_bits] >> (bit % word_bits)) & 1 == 1
}

pub inline fn set(edit row: [u64], bit: Size) {
  claim every other in 0..row.size * word_bits {
    is_set(row, other) == (other == bit or is_set(old row, other))
  }

  row[bit / word_bits] |= u64(1) << (bit % word_bits)
}

pub inline fn unset(edit row: [u64], bit: Size) {
  claim every other in 0..row.size * word_bits {
    is_set(row, other) == (other != bit and is_set(old row, other))
  }

  row[bit / word_bits] &= ~(u64(1) << (bit % word_bits))
}

// Returns a padded row with room for `bit_count` bits, in which just these are set.
pub fn row_of(members: [Size], bit_count: Size) -> List<u64> {
  claim every bit: Int {
    is_set(result, bit) == any member in members { member == bit }
  }

  var row = List.filled(row_width(bit_count), u64(0))
  for member in members { set(edit row, member) }

  row
}

// Sets every bit of `row` that's set in `other`, a block at a time. Inlined in a `simd` function, a
// block is one AVX-512 vector, or two of AVX2.
pub inline fn merge(edit row: [u64], other: [u64]) {
  require row.size == other.size, row.size % block_words == 0
  claim every bit in 0..row.size * word_bits {
    is_set(row, bit) == (is_set(old row, bit) or is_set(other, bit))
  }

  for at in 0..row.size by block_words {
    invariant every i in 0..at { row[i] == (old row)[i] | other[i] }

    var block = [u64(0); block_words]
    for k in 0..block_words { block[k] = row[at + k] | other[at + k] }
    for k in 0..block_words { row[at + k] = block[k] }
  }
}

pub inline fn clear(edit row: [u64]) {
  require row.size % block_words == 0
  claim every bit in 0..row.size * word_bits { not is_set(row, bit) }

  for at in 0..row.size by block_words {
    for k in 0..block_words { row[at + k] = 0 }
  }
}

// Leaves in `difference` the bits of `row` that `other` lacks.
pub inline fn subtract(row: [u64], other: [u64], edit difference: [u64]) {
  require row.size == difference.size, other.size == difference.size
  claim every bit in 0..row.size * word_bits {
    is_set(difference, bit) == (is_set(row, bit) and not is_set(other, bit))
  }

  for at, edit word in difference { word = row[at] & ~other[at] }
}

pub inline fn widen(edit row: List<u64>, width: Size) {
  claim every bit: Int { is_set(row, bit) == is_set(old row, bit) }

  row.grow_to(width, 0)
}

// Returns a mask of the bits up to and including the word's lowest set bit, or of all if it has
// none. Those are the ones that subtracting 1 flips.
pub inline fn up_to_first(word: u64) -> u64 {
  claim every k in 0..64 { has_bit(result, k) == (k <= masks.first_set_bit(word)) }

  word ^ (word -% 1)
}

// The same, without that bit. Those are the ones that subtracting 1 sets.
pub inline fn before_first(word: u64) -> u64 {
  claim every k in 0..64 { has_bit(result, k) == (k < masks.first_set_bit(word)) }

  (word -% 1) & ~word
}

// Returns a mask of the bits above the word's lowest set bit. Those are the ones that negating
// flips.
pub inline fn after_first(word: u64) -> u64 {
  claim every k in 0..64 { has_bit(result, k) == (k > masks.first_set_bit(word)) }

  word ^ (0 -% word)
}

pub spec fn is_set(row: [u64], bit: Int) -> Bool {
  0 <= bit < row.size * 64 and has_bit(row[bit / 64], bit % 64)
}

pub spec fn is_empty(row: [u64]) -> Bool {
  every bit in 0..row.size * 64 { not is_set(row, bit) }
}

pub spec fn is_within(part: [u64], whole: [u64]) -> Bool {
  every bit in 0..part.size * 64 {
    if is_set(part, bit) { is_set(whole, bit) }
  }
}

pub spec fn count(row: [u64]) -> Int { row.sum(word => word.count_ones()) }

pub proof fn counts_none(row: [u64]) {
  claim count(row) >= 0 and (count(row) == 0) == is_empty(row)

  prove every word in row { (word.count_ones() == 0) == (word == 0) }
}

// Of two rows where one is within the other, the counts tell whether they're equal.
pub proof fn counts_tell(part: [u64], whole: [u64]) {
  require part.size == whole.size, is_within(part, whole)
  claim count(part) <= count(whole) and (count(part) == count(whole)) == (part == whole)

  prove every at in 0..part.size {
    part[at] == whole[at] or part[at].count_ones() < whole[at].count_ones()
  } by {
    prove every k in 0..64 { has_bit(part[at], k) == is_set(part, 64 * at + k) }
    word_counts_tell(part[at], whole[at])
  }
}

proof fn word_counts_tell(part: u64, whole: u64) {
  require every k in 0..64 {
    if has_bit(part, k) { has_bit(whole, k) }
  }

  claim part == whole or part.count_ones() < whole.count_ones()
}
