// Works out which passages lead to which, by Warshall's transitive closure. Here a passage is just
// a position in a list.
import masks
import ./bits { word_bits }

// The cores share out the rows in chunks of this many.
const rows_per_chunk = 256

// Each passage has a row of `width` words, with a bit set for each passage that it leads to.
pub type Closure { width: Size, words: List<u64> }

// `targets[p]` lists where the choices of passage p go.
pub fn Closure.of(targets: [List<Size>]) -> Closure {
  require targets.all(choices => choices.all(target => target < targets.size))

  width = bits.row_width(targets.size)
  var words = List.filled(targets.size * width, u64(0))
  for passage, choices in targets {
    edit row = words[passage * width..(passage + 1) * width]
    bits.set(edit row, passage)
    for target in choices { bits.set(edit row, target) }
  }

  close(edit words, targets.size, width)
  Closure { width, words }
}

// Returns the row of bits for all that this passage leads to, which includes the passage itself.
pub fn Closure.row(self, passage: Size) -> [u64] {
  @words[passage * @width..(passage + 1) * @width]
}

pub fn Closure.leads(self, from: Size, to: Size) -> Bool { bits.has(@row(from), to) }

// Warshall takes each passage in turn as the pivot, and merges its row into every row that has its
// bit. This takes the 64 pivots of one word together, so that one pass over the rows does for all.
fn close(edit words: [u64], count: Size, width: Size) {
  for first in 0..count by word_bits {
    word = first / word_bits
    edit group = words[first * width..min(first + word_bits, count) * width]
    close_group(edit group, word, width)

    pivots = copy group
    words.parallel_chunks(rows_per_chunk * width, (_, edit rows) => {
      merge_pivots(edit rows, pivots, word, width)
    })
  }
}

// Runs the plain algorithm on just the pivots' own rows. Their bits are in this word of each row.
simd fn close_group(edit group: [u64], word: Size, width: Size) {
  count = group.size / width
  for pivot in 0..count {
    pivot_row = copy group[pivot * width..(pivot + 1) * width]
    for other in 0..count {
      edit row = group[other * width..(other + 1) * width]
      if bits.has(row, word * word_bits + pivot) { bits.merge(edit row, pivot_row) }
    }
  }
}

// After `close_group`, a pivot's row includes the row of each other pivot that it leads to. So one
// merge settles all of those, and a bit that it newly sets needs no merge of its own.
simd fn merge_pivots(edit rows: [u64], pivots: [u64], word: Size, width: Size) {
  for start in 0..rows.size by width {
    edit row = rows[start..start + width]
    var pending = row[word]
    while pending != 0 {
      pivot = masks.first_set_bit(pending)
      pivot_row = pivots[pivot * width..(pivot + 1) * width]
      bits.merge(edit row, pivot_row)
      pending &= ~pivot_row[word]  // This clears the pivot too, since it leads to itself.
    }
  }
}
