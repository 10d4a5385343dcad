// Puts the route to each goal into words.
import ./book { Book }
import ./bottlenecks { Bottlenecks }
import ./findings { Findings }
import ./goals { Goal }
import ./report { add_list, flush, no_ending }
import ./shortest { Shortest }

// Passes the entries to `add` in pieces.
pub fn write<E>(
  findings: Findings,
  routes: Shortest,
  bottlenecks: Bottlenecks,
  goals: [Goal],
  add: fn([u8]) fails E,
) {
  entries = Entries { findings, routes, bottlenecks, choice_places: choice_places(findings.book) }
  var out = List<u8>()
  for index, goal in goals {
    if index > 0 { out.push('\n') }
    entries.add(edit out, goal)
    flush(edit out, add)
  }

  add(out)
}

type Entries {
  findings: read Findings,
  routes: read Shortest,
  bottlenecks: read Bottlenecks,
  choice_places: List<Size>,
}

// Returns the place of each choice's caption. Finding one means passing those before it in its
// passage, which would be slow to do for each route through a passage that has thousands.
fn choice_places(book: Book) -> List<Size> {
  var places = List<Size>()
  for passage, first in book.caption_places {
    var place = first
    for _ in book.links.from(passage) {
      place = book.captions.at(place).next
      places.push(place)
    }
  }

  places
}

fn Entries.add(self, edit out: List<u8>, goal: Goal) {
  book = @findings.book
  out.extend(goal.kind.heading)
  _ = book.captions.add_to(edit out, book.caption_places[goal.passages[0]])
  route = @routes.route_to(goal.passages) else {
    out.extend(": NO ROUTE\n")
    return
  }

  out.extend(": {route.size.with_noun("choice")}\n")
  var at = @routes.origin
  for pick in route { at = @add_step(edit out, at, pick) }

  passages = @bottlenecks.before(goal.passages)
  if not passages.is_empty() {
    add_list(edit out, "  every route passes through", book, passages)
  }
}

// Adds the line for one choice, and returns the passage that it goes to.
fn Entries.add_step(self, edit out: List<u8>, from: Size, pick: Size) -> Size {
  book = @findings.book
  choice = book.links.starts[from] + pick
  to = book.links.targets[choice]
  out.extend("  ")
  _ = book.captions.add_to(edit out, book.caption_places[from])
  out.extend(" -> ")
  _ = book.captions.add_to(edit out, @choice_places[choice])
  out.extend(if @findings.open_endings.count_from(to) == 0 { no_ending } else { "\n" })
  to
}
