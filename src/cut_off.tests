import ./draft
import ./search
import ./sketches { Count, Sketch }

// Each head with what's behind it, and the headless passages, all by their positions in a sketch.
type Parts { heads: List<(Size, List<Size>)>, headless: List<Size> }

fn parts_of(sketch: Sketch, numbers: [Int]) -> Parts {
  book = draft.parse(sketch.text(numbers))
  findings = Findings.of(book)
  cut_off = CutOff.of(findings)
  in_sketch = book.numbers.map(number => Size(numbers.find(number) else panic("no such number")))
  indexes = List.filled_by(cut_off.passages.size, index => Size(index))
  heads = cut_off.heads.map(head => {
    var behind = List<Size>()
    if cut_off.behind(head) is some(row) {
      behind = indexes.filter(i => bits.has(row, i)).map(i => in_sketch[cut_off.passages[i]])
      expect not behind.is_empty()
    }

    (in_sketch[cut_off.passages[head]], behind.sorted())
  })

  Parts { heads: heads.sorted(), headless: cut_off.headless().map(at => in_sketch[at]).sorted() }
}

fn parts_in_order(sketch: Sketch) -> Parts {
  parts_of(sketch, List.filled_by(sketch.targets.size, at => at))
}

// The ticket's words, by plain searches of the whole book.
fn model(sketch: Sketch) -> Parts {
  all = List.filled_by(sketch.targets.size, at => Size(at))
  leads = all.map(from => search.reached_from(sketch.targets, from))
  unreachable = all.filter(at => not leads[sketch.start][at])
  heads = unreachable.filter(at => all.all(from => from == at or not sketch.targets[from].has(at)))
  Parts {
    heads: heads.map(head => (head, unreachable.filter(at => at != head and leads[head][at]))),
    headless: unreachable.filter(at => not heads.any(head => leads[head][at])),
  }
}

test "the parts are those of plain searches" (count: Count, seed: u32) {
  sketch = Sketch.new(count, seed)
  expect parts_in_order(sketch) == model(sketch)
}

test "every book of a start and three other passages" {
  to_start = each(0..8)
  for links in 0..1 << 9 {
    var targets = List.filled(4, List<Size>())
    for link in 0..9 {
      if (links >> link) & 1 == 1 { targets[link / 3].push(link % 3) }
    }

    for from in 0..3 {
      if (to_start >> from) & 1 == 1 { targets[from].push(3) }
    }

    sketch = Sketch { targets, is_ending: [false, true, false, true], start: 3 }
    expect parts_in_order(sketch) == model(sketch)
  }
}

test "renumbering changes no head, and nothing behind one" (count: Count, seed: u32, order: u32) {
  sketch = Sketch.new(count, seed)
  expect parts_of(sketch, sketch.any_numbers(order)) == parts_in_order(sketch)
}

test "a headless passage is in or behind a loop with no way in" (count: Count, seed: u32) {
  sketch = Sketch.new(count, seed)
  all = List.filled_by(count, at => Size(at))
  leads = all.map(from => search.reached_from(sketch.targets, from))
  shut_in = all.filter(at => {
    sources = all.filter(from => leads[from][at])
    sources.size > 1 and sources.all(from => leads[at][from])
  })

  for at in parts_in_order(sketch).headless { expect shut_in.any(from => leads[from][at]) }
}
