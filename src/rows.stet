// The rows that have had a merge, and are waiting for their pivots' turns. A row is only as wide as
// the bits so far need, and its memory is used again when its turn is over.
import ./bits { is_empty, is_set }

// This slot is always empty, and stands for the row of every pivot that has none.
const no_slot = 0

// If many choices go to one passage, many rows wait at once. Only this many keep their memory when
// they're free again.
pub const max_free_rows = 256

pub type Rows { slot_of: List<u32>, slots: List<List<u64>>, free_slots: List<u32> }
  claim @slots.size > 0 and @slots[no_slot].is_empty()
  // No two pivots share a row.
  claim every pivot, slot in @slot_of {
    slot < @slots.size and every other in 0..pivot { slot == no_slot or @slot_of[other] != slot }
  }
  // A free row is no pivot's, and has no bits set.
  claim @free_slots.all_distinct(slot => slot)
  claim every slot in @free_slots {
    no_slot < slot < @slots.size and not @slot_of.has(slot) and is_empty(@slots[slot])
  }

pub spec fn Rows.has(self, pivot: Int, bit: Int) -> Bool {
  0 <= pivot < @slot_of.size and is_set(@slots[@slot_of[pivot]], bit)
}

pub fn Rows.new(pivot_count: Size) -> Rows {
  claim every pivot: Size {
    every bit: Int { not result.has(pivot, bit) }
  }

  Rows { slot_of: List.filled(pivot_count, no_slot), slots: [[], []], free_slots: [1] }
}

// Merges `row` into a pivot's row, which mustn't be wider.
pub inline fn Rows.merge(edit self, pivot: Size, row: [u64]) {
  claim every other: Size {
    every bit: Int {
      @has(other, bit) == ((old self).has(other, bit) or (other == pivot and is_set(row, bit)))
    }
  }

  slot = @slot_for(pivot, row.size)
  bits.merge(edit @slots[slot], row)
}

// Moves a pivot's row to `row`, and makes a free row of what was there.
pub inline fn Rows.exchange(edit self, pivot: Size, width: Size, edit row: List<u64>) {
  claim every bit: Int { is_set(row, bit) == (old self).has(pivot, bit) }
  claim every other: Size {
    every bit: Int {
      @has(other, bit) == (other != pivot and (old self).has(other, bit))
    }
  }

  slot = @slot_for(pivot, width)
  if @free_slots.size < max_free_rows { bits.clear(edit row) } else { row = [] }
  swap(edit row, edit @slots[slot])
  @slot_of[pivot] = no_slot
  @free_slots.push(slot)
}

// Returns a pivot's slot, which is a free one if it had none, and widens its row.
inline fn Rows.slot_for(edit self, pivot: Size, width: Size) -> u32 {
  claim result != no_slot and @slot_of.get(pivot) == result
  claim every other: Size {
    every bit: Int { @has(other, bit) == (old self).has(other, bit) }
  }

  // Whether it had one is hard to predict, so that isn't a branch.
  known = @slot_of[pivot]
  free = @free_slots[@free_slots.size - 1]
  is_new = known == no_slot
  slot = if is_new { free } else { known }
  @slot_of[pivot] = slot
  @free_slots.truncate(@free_slots.size - Int(is_new))
  if @free_slots.is_empty() {
    @free_slots.push(u32(@slots.size))
    @slots.push([])
  }

  bits.widen(edit @slots[slot], width)
  slot
}
