// Works out which passages lead to which, by Warshall's transitive closure: each pivot in turn has
// its row merged into every row that has its bit.
//
// In the order that `Pivots` gives, a pivot's row is complete when its turn comes, and has no bit
// for a later pivot. So the only rows that would have its bit by then are those with a choice into
// it. `Pivots` lists those, which saves searching a column, and the merge is what sets the bit. No
// later turn needs the pivot's row, so it's shown to the caller, and its memory is used again.
import ./bits { word_bits }
import ./links { Links }
import ./pivots { Pivots }
import ./rows { Rows }

// A row begins with a bit for each ending, so that the open endings are a slice of it. A bit for
// each pivot follows, from the next whole word.
pub type Closure {
  pivots: Pivots,
  ending_words: Size,
  endings: List<Ending>,  // in order of their pivots
}

type Ending { pivot: u32, bit: u32 }

// Bit i of a row will stand for the passage `endings[i]`.
pub fn Closure.of(links: Links, endings: [u32]) -> Closure {
  pivots = Pivots.of(links)
  var in_order = List.filled_by(endings.size, bit => {
    Ending { pivot: pivots.of_passage[endings[bit]], bit: u32(bit) }
  })

  in_order.sort_by_int(ending => ending.pivot)
  Closure { pivots, ending_words: endings.size.ceil_div(word_bits), endings: in_order }
}

// Two passages have the same pivot, and so the same row, exactly when they lead to each other.
pub fn Closure.pivot_of(self, passage: Size) -> Size { @pivots.of_passage[passage] }

pub fn Closure.pivot_count(self) -> Size { @pivots.count() }

pub fn Closure.endings_in(self, row: [u64]) -> [u64] { row[..@ending_words] }

// Returns whether the passages that have this row lead to `passage`.
pub fn Closure.leads(self, row: [u64], passage: Size) -> Bool {
  bit = @bit_of(@pivot_of(passage))
  bit < row.size * word_bits and bits.has(row, bit)
}

fn Closure.bit_of(self, pivot: Size) -> Size { @ending_words * word_bits + pivot }

// Calls `visit` with each pivot in turn, and the row of all that it leads to, itself included.
pub simd fn Closure.each_row(self, visit: fn(Size, [u64])) {
  var rows = Rows(@pivots.count()), row = List<u64>(), next_ending = 0
  for pivot in 0..@pivots.count() {
    rows.exchange(pivot, bits.row_width(@bit_of(pivot) + 1), edit row)
    bits.set(edit row, @bit_of(pivot))
    while @endings.get(next_ending) is some(ending) and ending.pivot == pivot {
      bits.set(edit row, ending.bit)
      next_ending += 1
    }

    visit(pivot, row)
    for source in @pivots.entrances.sources(pivot) { rows.merge(@pivot_of(source), row) }
  }
}
