// Rows of bits. Bit i of a row is bit i % 64 of its word i / 64.
import masks

pub const word_bits = 64

// A row is padded to whole blocks of 64 bytes, so that a merge has no odd words left over.
const block_words = 8

// Returns the number of words in a row that has room for this many bits.
pub fn row_width(bit_count: Size) -> Size {
  claim result * word_bits >= bit_count and result % block_words == 0

  bit_count.ceil_div(word_bits * block_words) * block_words
}

pub inline fn has(row: [u64], bit: Size) -> Bool {
  (row[bit / word_bits] >> (bit % word_bits)) & 1 == 1
}

pub inline fn set(edit row: [u64], bit: Size) {
  row[bit / word_bits] |= u64(1) << (bit % word_bits)
}

// Sets every bit of `row` that's set in `other`, a block at a time. Warshall's algorithm spends its
// time here. Inlined in a `simd` function, a block is one AVX-512 vector, or two of AVX2.
pub inline fn merge(edit row: [u64], other: [u64]) {
  require row.size == other.size, row.size % block_words == 0
  tested claim every i in 0..row.size { row[i] == (old row)[i] | other[i] }

  for at in 0..row.size by block_words {
    var block = [u64(0); block_words]
    for k in 0..block_words { block[k] = row[at + k] | other[at + k] }
    for k in 0..block_words { row[at + k] = block[k] }
  }
}

// Returns the bits that are set in both rows, in ascending order.
pub fn in_both(first: [u64], second: [u64]) -> List<Size> {
  require first.size == second.size

  var found = List<Size>()
  for at, word in first {
    var remaining = word & second[at]
    while remaining != 0 {
      found.push(at * word_bits + masks.first_set_bit(remaining))
      remaining = masks.clear_first_set_bit(remaining)
    }
  }

  found
}
