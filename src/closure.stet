// Works out which passages lead to which, by Warshall's transitive closure: each pivot in turn has
// its row merged into every row that has its bit.
//
// In the order that `Pivots` gives, a pivot's row is complete when its turn comes, and has no bit
// for a later pivot. So the only rows that would have its bit by then are those with a choice into
// it. `Pivots` lists those, which saves searching a column, and the merge is what sets the bit. No
// later turn needs the pivot's row, so it's shown to the caller, and its memory is used again.
part proofs/closure

import ./bits { is_set, word_bits }
import ./links { Links }
import ./pivots { Pivots }
import ./reach { is_passage, leads, offers }
import ./rows { Rows }

// A row begins with a bit for each ending, so that the open endings are a slice of it. A bit for
// each pivot follows, from the next whole word.
pub type Closure {
  pub readonly pivots: Pivots,
  pub readonly ending_words: Size,
  pub readonly endings: ProofOnly<List<u32>>,
  in_order: List<Ending>,  // the endings, in order of their pivots
}
  claim @ending_words == bits.narrow_width(@endings.size)
  claim @has_endings_in_order()

type Ending { pivot: u32, bit: u32 }

// The passage that a bit stands for.
spec fn Closure.passage_of(self, bit: Int) -> Int? {
  if 0 <= bit < @endings.size { return Int(@endings[bit]) }
  Int(try @pivots.roots.get(bit - @ending_words * word_bits))
}

pub spec fn Closure.is_row_of(self, row: [u64], from: Int) -> Bool {
  every bit: Int { is_set(row, bit) == @belongs(from, bit) }
}

spec fn Closure.belongs(self, from: Int, bit: Int) -> Bool {
  @passage_of(bit) is some(to) and leads(@pivots.links, from, to)
}

// `row` has bit i just if `from` leads to `endings[i]`, and has no other bits.
pub spec fn are_open_endings(row: [u64], links: Links, endings: [u32], from: Int) -> Bool {
  every bit: Int {
    is_set(row, bit) == (0 <= bit < endings.size and leads(links, from, endings[bit]))
  }
}

// Bit i of a row will stand for the passage `endings[i]`.
pub fn Closure.of(links: Links, endings: [u32]) -> Closure {
  claim result.pivots.links == links and result.endings == endings

  pivots = Pivots.of(links)
  var in_order = List.filled_by(endings.size, bit => {
    Ending { pivot: pivots.of_passage[endings[bit]], bit: u32(bit) }
  })

  in_order.sort_by_int(ending => ending.pivot)
  ending_words = bits.narrow_width(endings.size)
  Closure { pivots, ending_words, endings: proof_only(endings), in_order }
}

// Two passages have the same pivot, and so the same row, exactly when they lead to each other.
pub fn Closure.pivot_of(self, passage: Size) -> Size { @pivots.of_passage[passage] }

pub fn Closure.pivot_count(self) -> Size { @pivots.count() }

pub fn Closure.endings_in(self, row: [u64]) -> [u64] {
  claim result.size == @ending_words
  claim every from: Size {
    if @is_row_of(row, from) { are_open_endings(result, @pivots.links, @endings, from) }
  }

  row[..@ending_words]
}

// Returns whether the passages that have this row lead to `passage`.
pub fn Closure.leads(self, row: [u64], passage: Size) -> Bool {
  claim every from: Size {
    if @is_row_of(row, from) { result == leads(@pivots.links, from, passage) }
  }

  bit = @bit_of(@pivot_of(passage))
  prove every from: Size { @belongs(from, bit) == leads(@pivots.links, from, passage) } by {
    root_stands_for(@pivots, passage, from)
  }

  bit < row.size * word_bits and bits.has(row, bit)
}

fn Closure.bit_of(self, pivot: Size) -> Size { @ending_words * word_bits + pivot }

// Gives the pivots their turns. `count` have had theirs, and `row` is the latest one's.
pub type Turns {
  pub readonly closure: read Closure,
  pub readonly count: Size = 0,
  pub readonly row: List<u64> = [],
  waiting: Rows,
  next_ending: Size = 0,
}
  claim @closure.has_merged(@waiting, @count)
  claim @closure.has_passed(@next_ending, @count)

pub fn Turns.new(closure: Closure) -> Turns {
  claim result.closure == closure and result.count == 0

  Turns { closure, waiting: Rows(closure.pivot_count()) }
}

// Gives the next pivot its turn. Call it from a `simd` function.
pub inline fn Turns.advance(edit self) {
  require @count < @closure.pivot_count()
  claim @closure == old @closure and @count == old @count + 1

  // The row has exactly what a plain search finds from any of that pivot's passages.
  claim every from, pivot in @closure.pivots.of_passage {
    if pivot == old @count { @closure.is_row_of(@row, from) }
  }

  pivot = @count
  spec before = @waiting
  @waiting.exchange(pivot, bits.row_width(@closure.bit_of(pivot) + 1), edit @row)
  @next_ending = @closure.add_own_bits(edit @row, pivot, @next_ending)
  proof row_is_complete(@closure, before, pivot, @row)

  @closure.merge_into_sources(edit @waiting, pivot, @row)
  proof turn_is_merged(@closure, before, @waiting, pivot, @row)
  @count += 1
}

// Sets the bits of the pivot and of its endings, which begin at `first`. Returns where they end.
inline fn Closure.add_own_bits(self, edit row: [u64], pivot: Size, first: Size) -> Size {
  proved require pivot < @pivot_count() and @has_passed(first, pivot)
  claim @has_passed(result, pivot + 1)
  claim every bit: Int {
    is_set(row, bit) == (is_set(old row, bit) or @is_own(pivot, bit))
  }

  bits.set(edit row, @bit_of(pivot))
  var next = first
  while @in_order.get(next) is some(ending) and ending.pivot == pivot {
    invariant first <= next <= @in_order.size
    invariant every i in first..next { @in_order[i].pivot == pivot }
    invariant every bit: Int {
      is_set(row, bit)
        == (is_set(old row, bit)
          or bit == @bit_of(pivot)
          or any i in first..next { @in_order[i].bit == bit })
    }

    bits.set(edit row, ending.bit)
    next += 1
  }

  next
}

inline fn Closure.merge_into_sources(self, edit waiting: Rows, pivot: Size, row: [u64]) {
  claim @adds(old waiting, waiting, @pivots.entrances.into(pivot), row)

  spec var done: [u32] = []
  for source in @pivots.entrances.sources(pivot) {
    invariant done + _rest.remaining() == @pivots.entrances.into(pivot)
    invariant @adds(old waiting, waiting, done, row)

    waiting.merge(@pivot_of(source), row)
    spec done = done + [source]
  }
}
