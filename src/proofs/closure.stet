// What's true between the turns of Warshall's algorithm, and why a row is complete at its own.
part of closure

spec fn Closure.has_endings_in_order(self) -> Bool {
  (every ending in @in_order {
    @endings.get(ending.bit) is some(at) and @pivots.of_passage.get(at) == ending.pivot
  })
    and (every bit in 0..@endings.size {
      any ending in @in_order { ending.bit == bit }
    })
    and @in_order.sorted((a, b) => a.pivot < b.pivot)
}

// The first `next` endings are those of the first `turns` pivots.
spec fn Closure.has_passed(self, next: Int, turns: Int) -> Bool {
  next <= @in_order.size and every i, ending in @in_order { (i < next) == (ending.pivot < turns) }
}

// The bit stands for one of the pivot's own passages.
spec fn Closure.is_own(self, pivot: Int, bit: Int) -> Bool {
  @passage_of(bit) is some(at) and @pivots.of_passage.get(at) == pivot
}

// The waiting rows have no wrong bit, and have all that's behind a choice into an earlier pivot.
spec fn Closure.has_merged(self, waiting: Rows, turns: Int) -> Bool {
  0 <= turns <= @pivots.roots.size
    and (every pivot, root in @pivots.roots {
      every bit: Int {
        if waiting.has(pivot, bit) { @belongs(root, bit) }
      }
    })
    and every earlier in 0..turns {
      every source in @pivots.entrances.into(earlier) {
        every bit: Int {
          if @pivots.of_passage.get(source) is some(pivot)
              and pivot >= turns
              and @belongs(@pivots.roots[earlier], bit) {
            waiting.has(pivot, bit)
          }
        }
      }
    }
}

// `after` is `before`, with `row` merged into the row of each source.
spec fn Closure.adds(self, before: Rows, after: Rows, sources: [u32], row: [u64]) -> Bool {
  every pivot: Size {
    every bit: Int {
      after.has(pivot, bit)
        == (before.has(pivot, bit) or (is_set(row, bit) and @has_source(sources, pivot)))
    }
  }
}

spec fn Closure.has_source(self, sources: [u32], pivot: Int) -> Bool {
  any source in sources { @pivots.of_passage.get(source) == pivot }
}

// A passage and its pivot's root lead to the same passages, and the same ones lead to them.
proof fn root_stands_for(pivots: Pivots, passage: Int, other: Int) {
  require is_passage(pivots.links, passage)

  spec root = pivots.roots[pivots.of_passage[passage]]
  claim leads(pivots.links, other, root) == leads(pivots.links, other, passage)
  claim leads(pivots.links, root, other) == leads(pivots.links, passage, other)

  links = pivots.links
  if leads(links, other, root) { reach.leads_through(links, other, root, passage) }
}

// `to` is in the pivot, or behind one of its choices into an earlier pivot.
spec fn Closure.is_in_or_beyond(self, pivot: Int, to: Int) -> Bool {
  @pivots.of_passage.get(to) == pivot or any earlier, root in @pivots.roots {
    earlier < pivot
      and @has_source(@pivots.entrances.into(earlier), pivot)
      and leads(@pivots.links, root, to)
  }
}

proof fn leaves_by_entrances(closure: Closure, pivot: Int, to: Int) {
  require 0 <= pivot < closure.pivots.roots.size
  require leads(closure.pivots.links, closure.pivots.roots[pivot], to)
  claim closure.is_in_or_beyond(pivot, to)

  (pivots, links) = (closure.pivots, closure.pivots.links)
  prove every a in 0..pivots.of_passage.size {
    every b in 0..pivots.of_passage.size {
      if closure.is_in_or_beyond(pivot, a) and offers(links, a, b) {
        closure.is_in_or_beyond(pivot, b)
      }
    }
  } by {
    prove every root in pivots.roots {
      if leads(links, root, a) { leads(links, root, b) }
    } by {
      reach.leads_one_further(links, root, a, b)
    }
  }

  reach.stays_inside(links, pivots.roots[pivot], to, at => closure.is_in_or_beyond(pivot, at))
}

proof fn row_is_complete(closure: Closure, waiting: Rows, pivot: Size, row: [u64]) {
  require pivot < closure.pivots.roots.size, closure.has_merged(waiting, pivot)
  require every bit: Int {
    is_set(row, bit) == (waiting.has(pivot, bit) or closure.is_own(pivot, bit))
  }

  claim every from, own in closure.pivots.of_passage {
    if own == pivot { closure.is_row_of(row, from) }
  }

  root = closure.pivots.roots[pivot]
  prove every bit: Int { is_set(row, bit) == closure.belongs(root, bit) } by {
    if closure.passage_of(bit) is some(to) and closure.belongs(root, bit) {
      leaves_by_entrances(closure, pivot, to)
    }
  }

  prove every from, own in closure.pivots.of_passage {
    every bit: Int {
      if own == pivot { closure.belongs(from, bit) == closure.belongs(root, bit) }
    }
  } by {
    root_stands_for(closure.pivots, from, closure.passage_of(bit) else 0)
  }
}

proof fn turn_is_merged(closure: Closure, before: Rows, after: Rows, pivot: Size, row: [u64]) {
  require pivot < closure.pivots.roots.size, closure.has_merged(before, pivot)
  require closure.is_row_of(row, closure.pivots.roots[pivot])
  require every other: Size {
    every bit: Int {
      after.has(other, bit)
        == ((other != pivot and before.has(other, bit))
          or (is_set(row, bit) and closure.has_source(closure.pivots.entrances.into(pivot), other)))
    }
  }

  claim closure.has_merged(after, pivot + 1)

  (pivots, root) = (closure.pivots, closure.pivots.roots[pivot])
  prove every source in pivots.entrances.into(pivot) {
    every bit: Int {
      if is_set(row, bit) {
        closure.belongs(pivots.roots[pivots.of_passage[source]], bit)
      }
    }
  } by {
    to = closure.passage_of(bit) else 0
    reach.leads_through(pivots.links, source, root, to)
  }
}
