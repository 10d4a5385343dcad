import ./draft
import ./lists { numbers_in }
import ./search
import ./sketches { Count, Sketch }

fn entry(book: Book, passage: Size) -> Text {
  findings = Findings.of(book)
  var entries = Entries.new(findings), out = List<u8>()
  entries.add(edit out, passage)
  out.utf8_lossy()
}

// Reads a passage's entry back: its own endings, and then those after each of its choices.
fn endings_in(entry: Str) -> List<List<Int>> {
  var endings = List<List<Int>>()
  for line in entry.replace("\n      ", " ").lines() {
    (_, some(words)) = line.cut_text(": ") else panic("no colon: {line}")
    if words == "NO ENDING" {
      endings.push([])
    } else if words == "the same" {
      endings.push(endings[0])
    } else if words.strip_prefix("the same except") is some(lost) {
      endings.push(endings[0].filter(ending => not numbers_in(lost).has(ending)))
    } else {
      endings.push(numbers_in(words.trim_prefix("can end at").trim_prefix("only")))
    }
  }

  endings
}

test "the endings printed are those a plain search finds" (count: Count, seed: u32, order: u32) {
  sketch = Sketch.new(count, seed)
  numbers = sketch.any_numbers(order)
  endings = List.filled_by(count, from => {
    var found = List<Int>()
    for to, is_reached in search.reached_from(sketch.targets, from) {
      if is_reached and sketch.is_ending[to] { found.push(numbers[to]) }
    }

    found.sorted()
  })

  book = draft.parse(sketch.text(numbers))
  for at, number in book.numbers {
    from = numbers.find(number) else panic("the book has the sketch's numbers")
    expect endings_in(entry(book, at))
      == [endings[from]] + sketch.targets[from].map(to => endings[to])
  }
}

test "sets of the same size aren't taken for the same" {
  book = draft.parse("== 1\n@ending\n== 2\n@ending\n== 3\n@start\n-> 1\n-> 4\n== 4\n-> 2")
  expect entry(book, 2) == "3: can end at 1, 2\n  -> 1: only 1\n  -> 4: only 2\n"
  expect entry(book, 3) == "4: can end at 2\n  -> 2: the same\n"
}

test "a choice is described in the shorter way" {
  endings = [1, 2, 3, 4].map(number => "== {number}\n@ending\n").join("")
  book = draft.parse("{endings}== 5\n-> 2\n-> 4\n== 6\n-> 1\n-> 5\n== 7\n@start\n-> 3\n-> 5\n-> 6")
  expect entry(book, 6)
    == "7: can end at 1-4\n  -> 3: only 3\n  -> 5: only 2, 4\n  -> 6: the same except 3\n"
}
