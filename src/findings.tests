import ./draft
import ./search
import ./sketches { Count, Sketch }
import ./bits

// The findings, with each passage's open endings spelled out.
type Listed {
  unreachable: List<Size>,
  loops: List<Loop>,
  dead_ends: List<Size>,
  doomed: List<Size>,
  open_endings: List<List<Size>>,
  has_mistakes: Bool,
}

fn findings_of(text: Str) -> Listed {
  book = draft.parse(text)
  endings = book.endings
  findings = Findings.of(book)
  open = findings.open_endings
  open_endings = open.set_of.map(set => {
    indexes = List.filled_by(endings.size, i => i).filter(i => bits.has(open.sets.row(set), i))
    expect open.sets.sizes[set] == indexes.size
    indexes.map(i => Size(endings[i]))
  })

  Listed {
    unreachable: findings.unreachable,
    loops: findings.loops,
    dead_ends: findings.dead_ends,
    doomed: findings.doomed,
    open_endings,
    has_mistakes: findings.has_mistakes(),
  }
}

// Numbers each passage by its position in the sketch.
fn findings_in_order(sketch: Sketch) -> Listed {
  findings_of(sketch.text(List.filled_by(sketch.targets.size, i => i)))
}

// The spec's words, by plain searches.
fn model(sketch: Sketch) -> Listed {
  all = List.filled_by(sketch.targets.size, i => Size(i))
  leads = all.map(from => search.reached_from(sketch.targets, from))
  open_endings = all.map(from => all.filter(to => sketch.is_ending[to] and leads[from][to]))
  stuck = all.filter(at => open_endings[at].is_empty())

  var loops = List<Loop>(), doomed = List<Size>()
  for at in stuck {
    passages = all.filter(other => leads[at][other] and leads[other][at])
    if passages.size > 1 or sketch.targets[at].has(at) {
      entrances = all.filter(from => {
        not passages.has(from) and sketch.targets[from].any(to => passages.has(to))
      })

      loops.push_unique(Loop { passages, entrances })
    } else if not sketch.targets[at].is_empty() {
      doomed.push(at)
    }
  }

  Listed {
    unreachable: all.filter(at => not leads[sketch.start][at]),
    loops,
    dead_ends: all.filter(at => sketch.targets[at].is_empty() and not sketch.is_ending[at]),
    doomed,
    open_endings,
    has_mistakes: not stuck.is_empty() or leads[sketch.start].has(false),
  }
}

test "the findings are those of plain searches" (count: Count, seed: u32) {
  sketch = Sketch.new(count, seed)
  expect findings_in_order(sketch) == model(sketch)
}

test "every book of three passages" {
  endings = each(0..8)
  is_ending = List.filled_by(3, at => (endings >> at) & 1 == 1)
  for targets in sketches.ways_to_link_three() {
    sketch = Sketch { targets, is_ending, start: 1 }
    findings = findings_in_order(sketch)
    expect findings == model(sketch)

    // A book passes exactly when a reader can see all of it, and can always finish.
    is_sound = search.reached_from(targets, 1).all(is_reached => is_reached)
      and findings.open_endings.all(open => not open.is_empty())
    expect findings.has_mistakes == not is_sound
  }
}

test "an ending open after a choice is open from the passage offering it" (
  count: Count,
  seed: u32,
) {
  sketch = Sketch.new(count, seed)
  open = findings_in_order(sketch).open_endings
  for from, choices in sketch.targets {
    for to in choices { expect open[to].all(ending => open[from].has(ending)) }
  }
}

// Returns the same findings, with each passage p moved to `moves[p]`.
fn Listed.moved(self, moves: [Size]) -> Listed {
  var open_endings = List.filled(moves.size, List<Size>())
  for at, endings in @open_endings { open_endings[moves[at]] = moved(endings, moves) }

  loops = @loops.map(trap => {
    Loop { passages: moved(trap.passages, moves), entrances: moved(trap.entrances, moves) }
  })

  Listed {
    unreachable: moved(@unreachable, moves),
    loops: loops.sorted_by(trap => trap.passages[0]),
    dead_ends: moved(@dead_ends, moves),
    doomed: moved(@doomed, moves),
    open_endings,
    has_mistakes: @has_mistakes,
  }
}

fn moved(passages: [Size], moves: [Size]) -> List<Size> { passages.map(at => moves[at]).sorted() }

test "renumbering never changes the findings" (count: Count, seed: u32, numbering: u32) {
  sketch = Sketch.new(count, seed)
  numbers = sketch.any_numbers(numbering)
  moves = numbers.map(number => Size(numbers.count(other => other < number)))
  expect findings_of(sketch.text(numbers)) == findings_in_order(sketch).moved(moves)
}

test "a loop with a way out isn't a mistake" {
  expect not findings_of("== 0\n@start\n-> 1\n== 1\n-> 0\n-> 2\n== 2\n@ending").has_mistakes
}

test "a loop whose only way out is into another is inescapable too" {
  expect findings_of("== 0\n@start\n-> 1\n== 1\n-> 0\n-> 2\n-> 2\n== 2\n-> 2").loops
    == [Loop { passages: [0, 1], entrances: [] }, Loop { passages: [2], entrances: [1] }]
}

test "an ending's choices count" {
  findings = findings_of("== 0\n@start\n@ending\n-> 1\n== 1\n@ending")
  expect findings.open_endings == [[0, 1], [1]] and not findings.has_mistakes
}
