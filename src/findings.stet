// What there is to tell an author about a book. Every list of passages is in ascending order.
import ./bits
import ./book { Book }
import ./closure { Closure }

// Passages that all lead to each other, and to no ending. `entrances` are the passages outside the
// loop that have a choice into it.
pub data Loop { passages: List<Size>, entrances: List<Size> }

// A passage that leads to no ending is in exactly one of `loops`, `dead_ends` and `doomed`, whether
// or not a reader can reach it.
pub data Findings {
  unreachable: List<Size>,
  loops: List<Loop>,
  dead_ends: List<Size>,           // These have no choices, and aren't endings.
  doomed: List<Size>,              // These have choices, which lead only to loops and dead ends.
  open_endings: List<List<Size>>,  // After a choice, the open endings are its target's.
}

pub fn Findings.of(book: Book) -> Findings {
  closure = Closure.of(book.targets())
  endings = endings_row(book)
  open_endings = List.filled_by(book.passages.size, at => bits.in_both(closure.row(at), endings))

  var unreachable = List<Size>(), looping = List<Size>()
  var dead_ends = List<Size>(), doomed = List<Size>()
  for at, passage in book.passages {
    if not closure.leads(book.start, at) { unreachable.push(at) }
    if not open_endings[at].is_empty() { continue }

    if passage.choices.is_empty() {
      dead_ends.push(at)
    } else if passage.choices.any(choice => closure.leads(choice.target, at)) {
      looping.push(at)
    } else {
      doomed.push(at)
    }
  }

  Findings { unreachable, loops: loops_of(book, closure, looping), dead_ends, doomed, open_endings }
}

// A doomed passage always leads to a loop or a dead end, so it isn't a mistake of its own.
pub fn Findings.has_mistakes(self) -> Bool {
  not (@unreachable.is_empty() and @loops.is_empty() and @dead_ends.is_empty())
}

fn endings_row(book: Book) -> List<u64> {
  var row = List.filled(bits.row_width(book.passages.size), u64(0))
  for at, passage in book.passages {
    if passage.is_ending { bits.set(edit row, at) }
  }

  row
}

// Sorts the passages that are on inescapable loops into their loops.
fn loops_of(book: Book, closure: Closure, looping: [Size]) -> List<Loop> {
  var loops = List<Loop>(), loop_at = List<Size?>.filled(book.passages.size, none)

  // A passage is in its own row, so two lead to each other exactly when their rows are equal.
  for _, passages in looping.group_by(at => copy closure.row(at)) {
    for at in passages { loop_at[at] = loops.size }
    loops.push(Loop { passages, entrances: [] })
  }

  for at, passage in book.passages {
    for choice in passage.choices {
      entered = loop_at[choice.target] else continue
      edit entrances = loops[entered].entrances
      if loop_at[at] != entered and entrances.last() != at { entrances.push(at) }
    }
  }

  loops
}
