// What each kind of mistake is, in the spec's words. Only claims use these.
import ./book { Book, ascends }
import ./reach { leads, offers }

pub spec fn is_unreachable(book: Book, at: Int) -> Bool { not leads(book.links, book.start, at) }

// A cut-off part of the book begins here.
pub spec fn is_head(book: Book, at: Int) -> Bool {
  is_unreachable(book, at)
    and every from in 0..book.numbers.size { from == at or not offers(book.links, from, at) }
}

// It's on an unreachable loop of two or more passages, which has no way in.
pub spec fn is_on_loop_with_no_way_in(book: Book, at: Int) -> Bool {
  is_unreachable(book, at)
    and (any other in 0..book.numbers.size { other != at and are_together(book, at, other) })
    and every from in 0..book.numbers.size { not is_entrance(book, at, from) }
}

// `origin` is a head, or is on a loop with no way in, and `at` is behind that head or loop.
pub spec fn is_behind(book: Book, origin: Int, at: Int) -> Bool {
  is_unreachable(book, at) and leads(book.links, origin, at) and not are_together(book, origin, at)
}

// No other passage leads back to a head, so every other unreachable one that it leads to is behind
// it.
pub proof fn head_is_alone(book: Book, head: Int, at: Int) {
  require is_head(book, head)
  claim are_together(book, head, at) == (at == head)
  claim is_behind(book, head, at)
    == (at != head and is_unreachable(book, at) and leads(book.links, head, at))

  if at != head and leads(book.links, at, head) {
    reach.stays_inside(book.links, at, head, other => other != head)
  }
}

// A reader who's here can never finish.
pub spec fn is_stuck(book: Book, at: Int) -> Bool {
  every ending in book.endings { not leads(book.links, at, ending) }
}

// A reader can see all of the book, and can always finish.
pub spec fn is_sound(book: Book) -> Bool {
  every at in 0..book.numbers.size { not is_unreachable(book, at) and not is_stuck(book, at) }
}

pub spec fn is_dead_end(book: Book, at: Int) -> Bool {
  not book.endings.has(at) and every to in 0..book.numbers.size { not offers(book.links, at, to) }
}

// It's on a loop, and has no way out to an ending.
pub spec fn is_trapped(book: Book, at: Int) -> Bool {
  is_stuck(book, at)
    and any to in 0..book.numbers.size { offers(book.links, at, to) and leads(book.links, to, at) }
}

pub spec fn is_doomed(book: Book, at: Int) -> Bool {
  is_stuck(book, at) and not is_dead_end(book, at) and not is_trapped(book, at)
}

pub spec fn are_together(book: Book, first: Int, second: Int) -> Bool {
  leads(book.links, first, second) and leads(book.links, second, first)
}

// `at` is outside the loop that `member` is on, and has a choice into it.
pub spec fn is_entrance(book: Book, member: Int, at: Int) -> Bool {
  not are_together(book, member, at) and any to in 0..book.numbers.size {
    offers(book.links, at, to) and are_together(book, member, to)
  }
}

// The list has just those of the first `count` passages that pass the test, in ascending order.
pub spec fn has_exactly(list: [Size], count: Int, is_wanted: fn(Int) -> Bool) -> Bool {
  ascends(list) and (every at in list { at < count and is_wanted(at) }) and every at in 0..count {
    if is_wanted(at) { list.has(at) }
  }
}
