// What there is to tell an author about a book. Every list of passages is in ascending order.
import ./bits
import ./book { Book }
import ./closure { Closure }
import ./links { Links }
import ./open_endings { OpenEndings }

// Passages that all lead to each other, and to no ending. `entrances` are the passages outside the
// loop that have a choice into it.
pub data Loop { passages: List<Size>, entrances: List<Size> }

// A passage that leads to no ending is in exactly one of `loops`, `dead_ends` and `doomed`, whether
// or not a reader can reach it.
pub data Findings {
  unreachable: List<Size>,
  loops: List<Loop>,
  dead_ends: List<Size>,      // These have no choices, and aren't endings.
  doomed: List<Size>,         // These have choices, which lead only to loops and dead ends.
  open_endings: OpenEndings,  // After a choice, the open endings are its target's.
}

pub fn Findings.of(book: Book) -> Findings {
  links = book.links
  endings = book.endings
  closure = Closure.of(links, endings)
  (open_endings, start_row) = OpenEndings.of(closure, book.start)
  count = links.passage_count()
  var unreachable = List<Size>(), looping = List<Size>()
  var dead_ends = List<Size>(), doomed = List<Size>()
  for at in 0..count {
    if not closure.leads(start_row, at) { unreachable.push(at) }
    if open_endings.count_from(at) > 0 { continue }

    if links.from(at).is_empty() {
      dead_ends.push(at)
    } else if links.from(at).any(target => closure.pivot_of(target) == closure.pivot_of(at)) {
      looping.push(at)
    } else {
      doomed.push(at)
    }
  }

  Findings {
    unreachable,
    loops: loops_of(links, closure, looping),
    dead_ends,
    doomed,
    open_endings,
  }
}

// A doomed passage always leads to a loop or a dead end, so it isn't a mistake of its own.
pub fn Findings.has_mistakes(self) -> Bool {
  not (@unreachable.is_empty() and @loops.is_empty() and @dead_ends.is_empty())
}

// Sorts the passages that are on inescapable loops into their loops.
fn loops_of(links: Links, closure: Closure, looping: [Size]) -> List<Loop> {
  var loops = Map<Size, Loop>()
  var is_looping = List.filled(bits.row_width(links.passage_count()), u64(0))
  for at in looping {
    bits.set(edit is_looping, at)
    loops.get_or_insert(closure.pivot_of(at), Loop { passages: [], entrances: [] }).passages
      .push(at)
  }

  for choice, target in links.targets {
    if not bits.has(is_looping, target) { continue }

    source = links.source_of(choice)
    if closure.pivot_of(source) == closure.pivot_of(target) { continue }

    edit entered = loops.get(closure.pivot_of(target)) else panic("the target is on a loop")
    if entered.entrances.last() != source { entered.entrances.push(source) }
  }

  loops.values()
}
