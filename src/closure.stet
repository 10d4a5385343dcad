// Works out which passages lead to which, by Warshall's transitive closure: each pivot in turn has
// its row merged into every row that has its bit.
//
// In the order that `Pivots` gives, a pivot's row is complete when its turn comes, and has no bit
// for a later pivot. So the only rows that would have its bit by then are those with a choice into
// it. `Pivots` lists those, which saves searching a column, and the merge is what sets the bit. No
// later turn needs the pivot's row, so it's shown to the caller, and its memory is used again.
import ./bits { word_bits }
import ./links { Links }
import ./pivots { Pivots }

// A row begins with a bit for each ending, so that the open endings are a slice of it. A bit for
// each pivot follows, from the next whole word.
pub type Closure {
  pivots: Pivots,
  ending_words: Size,
  endings: List<Ending>,  // in order of their pivots
}

type Ending { pivot: u32, bit: u32 }

// Bit i of a row will stand for the passage `endings[i]`.
pub fn Closure.of(links: Links, endings: [u32]) -> Closure {
  pivots = Pivots.of(links)
  var in_order = List.filled_by(endings.size, bit => {
    Ending { pivot: pivots.of_passage[endings[bit]], bit: u32(bit) }
  })

  in_order.sort_by_int(ending => ending.pivot)
  Closure { pivots, ending_words: endings.size.ceil_div(word_bits), endings: in_order }
}

// Two passages have the same pivot, and so the same row, exactly when they lead to each other.
pub fn Closure.pivot_of(self, passage: Size) -> Size { @pivots.of_passage[passage] }

pub fn Closure.pivot_count(self) -> Size { @pivots.count() }

pub fn Closure.endings_in(self, row: [u64]) -> [u64] { row[..@ending_words] }

// Returns whether the passages that have this row lead to `passage`.
pub fn Closure.leads(self, row: [u64], passage: Size) -> Bool {
  bit = @bit_of(@pivot_of(passage))
  bit < row.size * word_bits and bits.has(row, bit)
}

fn Closure.bit_of(self, pivot: Size) -> Size { @ending_words * word_bits + pivot }

// Calls `visit` with each pivot in turn, and the row of all that it leads to, itself included.
pub simd fn Closure.each_row(self, visit: fn(Size, [u64])) {
  var rows = Rows { slot_of: List.filled(@pivots.count(), no_slot) }, next_ending = 0
  for pivot in 0..@pivots.count() {
    width = bits.row_width(@bit_of(pivot) + 1)
    var row = rows.of(pivot, width).take()
    bits.set(edit row, @bit_of(pivot))
    while @endings.get(next_ending) is some(ending) and ending.pivot == pivot {
      bits.set(edit row, ending.bit)
      next_ending += 1
    }

    visit(pivot, row)
    for source in @pivots.entrances.sources(pivot) {
      bits.merge(edit rows.of(@pivot_of(source), width), row)
    }

    rows.release(pivot, row)
  }
}

const no_slot = u32.max_value()

// If many choices go to one passage, many rows wait at once. Only this many keep their memory when
// they're free again.
const max_free_rows = 256

// The rows that have had a merge, and are waiting for their turns. A row is only as wide as the
// bits so far need, and is never wider than the current pivot's. A free row has no bits set.
type Rows { slot_of: List<u32>, slots: List<List<u64>> = [[]], free_slots: List<u32> = [0] }

// Returns a pivot's row, which is a free one if it had none.
inline fn Rows.of(edit self, pivot: Size, width: Size) -> edit List<u64> {
  // Whether it had one is hard to predict, so that isn't a branch.
  known = @slot_of[pivot]
  free = @free_slots[@free_slots.size - 1]
  is_new = known == no_slot
  slot = if is_new { free } else { known }
  @slot_of[pivot] = slot
  @free_slots.truncate(@free_slots.size - Int(is_new))
  if @free_slots.is_empty() {
    @free_slots.push(u32(@slots.size))
    @slots.push([])
  }

  @slots[slot].grow_to(width, 0)
  @slots[slot]
}

inline fn Rows.release(edit self, pivot: Size, take row: List<u64>) {
  if @free_slots.size < max_free_rows {
    bits.clear(edit row)
    @slots[@slot_of[pivot]] = row
  }

  @free_slots.push(@slot_of[pivot])
}
