// Sorts passages into their loops, and finds the entrances of the inescapable ones.
import ./bits { is_set }
import ./book { Book, ascends }
import ./mistakes { are_together, is_entrance, is_trapped, has_exactly }
import ./pivots { Pivots }
import ./reach { leads, offers }

// Passages that all lead to each other. `entrances` are the passages outside the loop that have a
// choice into it.
pub data Loop { passages: List<Size>, entrances: List<Size> }

// Every inescapable loop is here, once and whole, and nothing else is.
pub spec fn are_the_loops(loops: [Loop], book: Book) -> Bool {
  (every trap in loops { trap.is_loop_of(book) })
    and loops.all_distinct(trap => trap.passages.first())
    and every at in 0..book.numbers.size {
      is_trapped(book, at) == any trap in loops { trap.passages.has(at) }
    }
}

pub spec fn Loop.is_loop_of(self, book: Book) -> Bool {
  @passages.first() is some(first)
    and has_exactly(@passages, book.numbers.size, at => are_together(book, first, at))
    and has_exactly(@entrances, book.numbers.size, at => is_entrance(book, first, at))
}

pub fn of(book: Book, pivots: Pivots, trapped: [Size]) -> List<Loop> {
  proved require pivots.links == book.links
  proved require has_exactly(trapped, book.numbers.size, at => is_trapped(book, at))
  claim are_the_loops(result, book)

  var groups = grouped(pivots, trapped)
  proof whole_pivots_are_trapped(book, pivots)
  prove every at, pivot in pivots.of_passage {
    (groups.place_of[pivot] != no_place) == trapped.has(at)
  }

  prove every trap in groups.loops { trap.is_whole_pivot(pivots) }
  trapped_row = bits.row_of(trapped, book.numbers.size)
  add_entrances(edit groups.loops, groups.place_of, book, pivots, trapped_row)
  prove every trap in groups.loops { trap.is_loop_of(book) } by {
    pivot_is_loop(book, pivots, trap.pivot(pivots), trap)
  }

  take groups.loops
}

// `place_of` says where each pivot is in `loops`.
pub data Groups { loops: List<Loop>, place_of: List<u32> }

const no_place = u32.max_value()

// Puts the passages of each pivot together, in order of their lowest, and with no entrances so far.
pub fn grouped(pivots: Pivots, members: [Size]) -> Groups {
  proved require ascends(members) and every at in members { at < pivots.of_passage.size }
  claim are_groups(result.loops, pivots, members) and are_by_lowest(result.loops)
  claim are_places(result.place_of, result.loops, pivots)

  var loops = List<Loop>(), place_of = List.filled(pivots.count(), no_place)
  for done, at in members {
    invariant are_groups(loops, pivots, members[..done]) and are_by_lowest(loops)
    invariant are_places(place_of, loops, pivots)

    pivot = pivots.of_passage[at]
    if place_of[pivot] == no_place {
      loops.push(Loop { passages: [at], entrances: [] })
      place_of[pivot] = u32(loops.size) - 1
    } else {
      loops[place_of[pivot]].passages.push(at)
    }
  }

  Groups { loops, place_of }
}

pub spec fn are_by_lowest(loops: [Loop]) -> Bool {
  every j in 0..loops.size {
    every i in 0..j {
      loops[i].passages.first() is some(a) and loops[j].passages.first() is some(b) and a < b
    }
  }
}

pub spec fn are_groups(loops: [Loop], pivots: Pivots, members: [Size]) -> Bool {
  (every at in members {
    any group in loops { group.passages.has(at) }
  })
    and every group in loops {
      group.entrances.is_empty()
        and not group.passages.is_empty()
        and ascends(group.passages)
        and (every at in group.passages { members.has(at) })
        and every at in members {
          group.passages.has(at) == (pivots.of_passage.get(at) == group.pivot(pivots))
        }
    }
}

spec fn Loop.pivot(self, pivots: Pivots) -> Int {
  if @passages.first() is some(at) and pivots.of_passage.get(at) is some(pivot) {
    pivot
  } else {
    -1
  }
}

pub spec fn Loop.is_whole_pivot(self, pivots: Pivots) -> Bool {
  has_exactly(@passages, pivots.of_passage.size, at => pivots.of_passage.get(at) == @pivot(pivots))
}

spec fn are_places(place_of: [u32], loops: [Loop], pivots: Pivots) -> Bool {
  place_of.size == pivots.count()
    and loops.size <= no_place
    and (every place, group in loops { place_of.get(group.pivot(pivots)) == place })
    and every pivot, place in place_of {
      place == no_place or (loops.get(place) is some(group) and group.pivot(pivots) == pivot)
    }
}

fn add_entrances(edit loops: [Loop], place_of: [u32], book: Book, pivots: Pivots, trapped: [u64]) {
  proved require pivots.links == book.links and are_places(place_of, loops, pivots)
  proved require every at, pivot in pivots.of_passage {
    is_set(trapped, at) == (place_of[pivot] != no_place)
  }

  proved require every trap in loops { trap.entrances.is_empty() }
  claim have_same_passages(loops, old loops)
  claim every trap in loops {
    has_entrances(trap.entrances, pivots, trap.pivot(pivots), book.links.targets.size)
  }

  for choice, target in book.links.targets {
    invariant have_same_passages(loops, old loops) and are_places(place_of, loops, pivots)
    invariant every trap in loops {
      has_entrances(trap.entrances, pivots, trap.pivot(pivots), choice)
    }

    if not bits.has(trapped, target) { continue }

    source = book.links.source_of(choice)
    if pivots.of_passage[source] == pivots.of_passage[target] { continue }

    edit entered = loops[place_of[pivots.of_passage[target]]]
    if entered.entrances.last() != source { entered.entrances.push(source) }
  }
}

spec fn have_same_passages(loops: [Loop], others: [Loop]) -> Bool {
  loops.size == others.size
    and every place, trap in loops { trap.passages == others[place].passages }
}

// The list has the passages that enter the pivot by one of the first `choices` choices.
spec fn has_entrances(list: [Size], pivots: Pivots, pivot: Int, choices: Int) -> Bool {
  has_exactly(list, pivots.of_passage.size, at => {
    0 <= at < pivots.of_passage.size
      and pivots.of_passage[at] != pivot
      and any choice in pivots.links.starts[at]..pivots.links.starts[at + 1] {
        choice < choices and pivots.of_passage[pivots.links.targets[choice]] == pivot
      }
  })
}

proof fn pivot_is_loop(book: Book, pivots: Pivots, pivot: Int, trap: Loop) {
  require pivots.links == book.links, not trap.passages.is_empty()
  require has_exactly(trap.passages, book.numbers.size, at => pivots.of_passage.get(at) == pivot)
  require has_entrances(trap.entrances, pivots, pivot, book.links.targets.size)
  claim trap.is_loop_of(book)

  first = trap.passages[0]
  prove every at in 0..book.numbers.size {
    are_together(book, first, at) == (pivots.of_passage[at] == pivot)
  } by {
    pivots.are_in_order(first, at)
  }
}

proof fn whole_pivots_are_trapped(book: Book, pivots: Pivots) {
  require pivots.links == book.links
  claim every at, pivot in pivots.of_passage {
    every other, its_pivot in pivots.of_passage {
      if pivot == its_pivot and is_trapped(book, at) { is_trapped(book, other) }
    }
  } by {
    pivots.are_in_order(at, other)
    trap_is_shared(book, at, other)
  }
}

proof fn trap_is_shared(book: Book, at: Int, other: Int) {
  require is_trapped(book, at), are_together(book, at, other)
  claim is_trapped(book, other)

  links = book.links
  prove every ending in book.endings { not leads(links, other, ending) } by {
    reach.leads_through(links, at, other, ending)
  }

  if at != other { reach.has_first_choice(links, other, at) }
}
