// Works out which passages lead to which, by Warshall's transitive closure. Here a passage is just
// a position in a list.
import ./bits

// Each passage has a row of `width` words, with a bit set for each passage that it leads to.
pub type Closure { width: Size, words: List<u64> }

// `targets[p]` lists where the choices of passage p go.
pub fn Closure.of(targets: [List<Size>]) -> Closure {
  require targets.all(choices => choices.all(target => target < targets.size))

  width = bits.row_width(targets.size)
  var words = List.filled(targets.size * width, u64(0))
  for passage, choices in targets {
    edit row = words[passage * width..(passage + 1) * width]
    bits.set(edit row, passage)
    for target in choices { bits.set(edit row, target) }
  }

  close(edit words, targets.size, width)
  Closure { width, words }
}

// Returns the row of bits for all that this passage leads to, which includes the passage itself.
pub fn Closure.row(self, passage: Size) -> [u64] {
  @words[passage * @width..(passage + 1) * @width]
}

pub fn Closure.leads(self, from: Size, to: Size) -> Bool { bits.has(@row(from), to) }

// Takes each passage in turn as the pivot. Whatever leads to the pivot leads to all that it does.
fn close(edit words: [u64], count: Size, width: Size) {
  for pivot in 0..count {
    pivot_row = copy words[pivot * width..(pivot + 1) * width]
    for passage in 0..count {
      edit row = words[passage * width..(passage + 1) * width]
      if bits.has(row, pivot) { bits.merge(edit row, pivot_row) }
    }
  }
}
