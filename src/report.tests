import ./draft
import ./search
import ./sketches { Count, Sketch }

fn book_of(numbers: [Int]) -> Book {
  draft.parse(numbers.map(number => "== {number}\n").join("") + "@start")
}

fn listed(numbers: [Int]) -> Text {
  var out = ""
  add_list(edit out, "", book_of(numbers), List.filled_by(numbers.size, at => Size(at)))
  out
}

// Reads a list back, as an author would.
fn numbers_in(list: Str) -> List<Int> {
  var numbers = List<Int>()
  for item in list.replace(",", " ").words() {
    (first, last) = item.cut('-')
    low = first.to_int() else panic("not a number: {item}")
    high = (last else first).to_int() else panic("not a range: {item}")
    for number in low..=high { numbers.push(number) }
  }

  numbers
}

test "three or more numbers in a row make a range" {
  expect listed([1, 2, 4, 5, 6, 8]) == " 1, 2, 4-6, 8\n"
  expect listed([0, Int.max_value()]) == " 0, 9223372036854775807\n"
}

test "a list has every number and no other, in lines that fit" (gaps: List<u8>) {
  var numbers: List<Int> = [1_000_000]
  for at, gap in gaps { numbers.push(numbers[at] + 1 + gap % 3) }
  expect numbers_in(listed(numbers)) == numbers
  expect listed(numbers).lines().all(line => line.size <= 100)
}

test "a long list is wrapped" {
  numbers = List.filled_by(100, i => 1000 + 2 * i)
  expect numbers_in(listed(numbers)) == numbers
  expect listed(numbers).lines().map(line => line.size) == [96, 95, 95, 95, 95, 95, 58]
}

// Reads a passage's entry back: its own endings, and then those after each of its choices.
fn endings_in(entry: Str) -> List<List<Int>> {
  var lists = List<List<Int>>()
  for line in entry.replace("\n      ", " ").lines() {
    (_, some(words)) = line.cut_text(": ") else panic("no colon: {line}")
    if words == "NO ENDING" {
      lists.push([])
    } else if words == "the same" {
      lists.push(lists[0])
    } else if words.strip_prefix("the same except") is some(lost) {
      lists.push(lists[0].filter(ending => not numbers_in(lost).has(ending)))
    } else {
      lists.push(numbers_in(words.trim_prefix("can end at").trim_prefix("only")))
    }
  }

  lists
}

test "the endings printed are those a plain search finds" (count: Count, seed: u32, order: u32) {
  sketch = Sketch.new(count, seed)
  numbers = sketch.any_numbers(order)
  endings = List.filled_by(count, from => {
    var found = List<Int>()
    for to, is_reached in search.reached_from(sketch.targets, from) {
      if is_reached and sketch.is_ending[to] { found.push(numbers[to]) }
    }

    found.sorted()
  })

  book = draft.parse(sketch.text(numbers))
  findings = Findings.of(book)
  for at, number in book.numbers {
    from = numbers.find(number) else panic("the book has the sketch's numbers")
    expect endings_in(choices(book, findings, at))
      == [endings[from]] + sketch.targets[from].map(to => endings[to])
  }
}

test "a choice is described in the shorter way" {
  expect Outlook.of([1, 2, 3, 4], [2, 4]) == :only([2, 4])
  expect Outlook.of([1, 2, 3, 4], [1, 2, 4]) == :all_but([3])
}
