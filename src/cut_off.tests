import ./draft
import ./search
import ./sketches { Count, Sketch }

// Each head and each loop with no way in, with what's behind it, by their positions in a sketch.
type Parts { heads: List<(Size, List<Size>)>, loops: List<(List<Size>, List<Size>)> }

fn parts_of(sketch: Sketch, numbers: [Int]) -> Parts {
  book = draft.parse(sketch.text(numbers))
  findings = Findings.of(book)
  cut_off = CutOff.of(findings)
  in_sketch = book.numbers.map(number => Size(numbers.find(number) else panic("no such number")))
  positions = cut_off.passages.map(at => in_sketch[at])
  heads =
    cut_off.heads.map(head => (positions[head], positions_in(cut_off.behind([head]), positions)))
  loops = cut_off.loops_with_no_way_in().map(group => {
    members = group.passages
    (members.map(i => positions[i]).sorted(), positions_in(cut_off.behind(members), positions))
  })

  Parts { heads: heads.sorted(), loops: loops.sorted() }
}

fn positions_in(behind: List<u64>?, positions: [Size]) -> List<Size> {
  row = behind else return []
  var found = List<Size>()
  for index, position in positions {
    if bits.has(row, index) { found.push(position) }
  }

  expect not found.is_empty()
  found.sorted()
}

fn parts_in_order(sketch: Sketch) -> Parts {
  parts_of(sketch, List.filled_by(sketch.targets.size, at => at))
}

// README.md's definitions, by plain searches of the whole book.
fn model(sketch: Sketch) -> Parts {
  all = List.filled_by(sketch.targets.size, at => Size(at))
  leads = all.map(from => search.reached_from(sketch.targets, from))
  unreachable = all.filter(at => not leads[sketch.start][at])
  heads = unreachable.filter(at => all.all(from => from == at or not sketch.targets[from].has(at)))
  var loops = List<List<Size>>()
  for member in unreachable {
    members = all.filter(at => leads[member][at] and leads[at][member])
    has_way_in =
      all.any(from => not members.has(from) and sketch.targets[from].any(to => members.has(to)))
    if members.size >= 2 and not has_way_in { loops.push_unique(members) }
  }

  Parts {
    heads: heads.map(head => (head, unreachable.filter(at => at != head and leads[head][at]))),
    loops: loops.map(members => {
      (
        members,
        unreachable.filter(at => not members.has(at) and members.any(from => leads[from][at])),
      )
    }),
  }
}

test "the parts are those of plain searches" (count: Count, seed: u32) {
  sketch = Sketch.new(count, seed)
  expect parts_in_order(sketch) == model(sketch)
}

test "every book of a start and three other passages" {
  to_start = each(0..8)
  for others in sketches.ways_to_link_three() {
    var targets = others + [List<Size>()]
    for from in 0..3 {
      if (to_start >> from) & 1 == 1 { targets[from].push(3) }
    }

    sketch = Sketch { targets, is_ending: [false, true, false, true], start: 3 }
    expect parts_in_order(sketch) == model(sketch)
  }
}

test "renumbering changes none of the parts" (count: Count, seed: u32, order: u32) {
  sketch = Sketch.new(count, seed)
  expect parts_of(sketch, sketch.any_numbers(order)) == parts_in_order(sketch)
}

test "every unreachable passage is in a part, and no other is" (count: Count, seed: u32) {
  sketch = Sketch.new(count, seed)
  parts = parts_in_order(sketch)
  told = parts.heads.flat_map(((head, behind)) => [head] + behind)
    + parts.loops.flat_map(((members, behind)) => members + behind)
  for at, is_reached in search.reached_from(sketch.targets, sketch.start) {
    expect told.has(at) == not is_reached
  }
}
