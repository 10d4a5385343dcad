// What there is to tell an author about a book.
import ./book { Book }
import ./closure { Closure }
import ./loops { Loop, are_the_loops }
import ./mistakes {
  is_dead_end, is_doomed, is_sound, is_stuck, is_trapped, is_unreachable, has_exactly,
}
import ./open_endings { OpenEndings }
import ./pivots { Pivots }
import ./reach { leads, offers }

// A passage that leads to no ending is in exactly one of `loops`, `dead_ends` and `doomed`, whether
// or not a reader can reach it.
pub type Findings {
  pub readonly book: read Book,
  pub readonly unreachable: List<Size>,
  pub readonly loops: List<Loop>,
  pub readonly dead_ends: List<Size>,      // These have no choices, and aren't endings.
  pub readonly doomed: List<Size>,         // Their choices lead only to loops and dead ends.
  pub readonly open_endings: OpenEndings,  // After a choice, the open endings are its target's.
}
  // Each list has every passage of its kind and no other, in ascending order.
  claim has_exactly(@unreachable, @book.numbers.size, at => is_unreachable(@book, at))
  claim has_exactly(@dead_ends, @book.numbers.size, at => is_dead_end(@book, at))
  claim has_exactly(@doomed, @book.numbers.size, at => is_doomed(@book, at))
  claim are_the_loops(@loops, @book)
  claim @open_endings.links == @book.links and @open_endings.endings == @book.endings

pub fn Findings.of(book: Book) -> Findings {
  claim result.book == book
  claim terminates

  closure = Closure.of(book.links, book.endings)
  (open_endings, start_row) = OpenEndings.of(closure, book.start)
  var unreachable = List<Size>(), trapped = List<Size>()
  var dead_ends = List<Size>(), doomed = List<Size>()
  for at in 0..book.numbers.size {
    // Each list is right for the passages so far.
    invariant has_exactly(unreachable, at, earlier => is_unreachable(book, earlier))
    invariant has_exactly(dead_ends, at, earlier => is_dead_end(book, earlier))
    invariant has_exactly(trapped, at, earlier => is_trapped(book, earlier))
    invariant has_exactly(doomed, at, earlier => is_doomed(book, earlier))

    if not closure.leads(start_row, at) { unreachable.push(at) }
    match fate(book, closure.pivots, open_endings, at) {
      :can_end => {}
      :dead_end => dead_ends.push(at)
      :trapped => trapped.push(at)
      :doomed => doomed.push(at)
    }
  }

  traps = loops.of(book, closure.pivots, trapped)
  Findings { book, unreachable, loops: traps, dead_ends, doomed, open_endings }
}

type Fate = can_end | dead_end | trapped | doomed

inline fn fate(book: Book, pivots: Pivots, open: OpenEndings, at: Size) -> Fate {
  proved require at < book.numbers.size and pivots.links == book.links
  proved require open.links == book.links and open.endings == book.endings
  claim (result is :dead_end) == is_dead_end(book, at)
  claim (result is :trapped) == is_trapped(book, at)
  claim (result is :doomed) == is_doomed(book, at)

  proof if is_dead_end(book, at) { dead_end_is_stuck(book, at) }

  if open.count_from(at) > 0 { return :can_end }

  targets = book.links.from(at)
  if targets.is_empty() { return :dead_end }

  prove offers(book.links, at, targets[0])
  prove every to in targets {
    (pivots.of_passage[to] == pivots.of_passage[at]) == leads(book.links, to, at)
  } by {
    reach.leads_by_choice(book.links, at, to)
    pivots.are_in_order(at, to)
  }

  if targets.any(to => pivots.of_passage[to] == pivots.of_passage[at]) { :trapped } else { :doomed }
}

proof fn dead_end_is_stuck(book: Book, at: Int) {
  require is_dead_end(book, at)
  claim every ending in book.endings { not leads(book.links, at, ending) } by {
    reach.stays_inside(book.links, at, ending, other => other == at)
  }
}

// A doomed passage always leads to a loop or a dead end, so it isn't a mistake of its own.
pub fn Findings.has_mistakes(self) -> Bool {
  // A book in which a reader can get stuck never passes, and a sound one always does.
  claim result == not is_sound(@book)

  proof if @doomed.first() is some(at) { doom_has_a_cause(@book, at) }
  prove every at in @dead_ends { is_stuck(@book, at) } by { dead_end_is_stuck(@book, at) }
  prove if @loops.first() is some(trap) {
    trap.passages.first() is some(at) and trap.passages.has(at) and is_trapped(@book, at)
  }

  prove if @unreachable.first() is some(at) {
    at < @book.numbers.size and is_unreachable(@book, at)
  }

  prove if @dead_ends.first() is some(at) { at < @book.numbers.size and is_stuck(@book, at) }
  not (@unreachable.is_empty() and @loops.is_empty() and @dead_ends.is_empty())
}

// Each choice of a doomed passage goes to one that's stuck too, and leads to fewer passages.
pub proof fn doom_has_a_cause(book: Book, at: Int) {
  require 0 <= at < book.numbers.size, is_stuck(book, at)
  decreases reached_count(book, at, book.numbers.size)
  claim any cause in 0..book.numbers.size {
    leads(book.links, at, cause) and (is_dead_end(book, cause) or is_trapped(book, cause))
  }

  (links, count) = (book.links, book.numbers.size)
  reach.leads_to_itself(links, at)
  if is_doomed(book, at) {
    next = links.targets[links.starts[at]]
    prove every to in 0..count {
      if leads(links, next, to) { leads(links, at, to) }
    } by {
      reach.leads_through(links, at, next, to)
    }

    doom_has_a_cause(book, next)
  }
}

// How many of the first `count` passages `from` leads to.
spec fn reached_count(book: Book, from: Int, count: Int) -> Int {
  claim result >= 0

  if count <= 0 {
    0
  } else {
    reached_count(book, from, count - 1) + Int(leads(book.links, from, count - 1))
  }
}
