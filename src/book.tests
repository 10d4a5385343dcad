import ./sketches { Count, Sketch }

fn faults_of(text: Str) -> List<(Int?, Reason)> {
  _ = Book.parse(text) catch unreadable {
    return unreadable.faults.map(fault => (fault.line, fault.reason))
  }

  []
}

test "every part of the format" {
  text = "A title page\n\n== 20 The Gate\n@start\nProse, with -> and == in it.\n"
    + "  ->\t7  Climb over \n->020\n\n==7\n@ending"
  choices: List<Choice> = [Choice { target: 0, text: "Climb over" }, Choice { target: 1, text: "" }]
  expect Book.parse(text) == Book {
    passages: [
      Passage { number: 7, title: "", is_ending: true, choices: [] },
      Passage { number: 20, title: "The Gate", is_ending: false, choices },
    ],
    start: 1,
  }
}

test "a byte-order mark and CR LF change nothing" {
  expect Book.parse("\u{feff}== 1 A\r\n@start\r\n-> 1\r\n") == Book.parse("== 1 A\n@start\n-> 1\n")
}

test "a choice indented by a word processor isn't taken for prose" {
  expect Book.parse("== 1\n@start\n\u{a0}\u{2003}-> 1") == Book.parse("== 1\n@start\n-> 1")
}

test "a number that isn't plain digits is refused" {
  number = each("", "x", "-1", "+1", "1.", "1: Go", "9223372036854775808")
  expect faults_of("== 1\n@start\n{each("==", "->")} {number}") == [(3, :bad_number)]
}

test "each other fault" {
  expect faults_of("") == [(none, :no_start)]
  expect faults_of("== 1\n@start\n@end") == [(3, :unknown_mark)]
  expect faults_of("== 1\n@start\n@ending now") == [(3, :unknown_mark)]
  expect faults_of("{each("-> 1", "@start", "@ending")}\n== 1\n@start") == [(1, :outside_passage)]
  expect faults_of("== 1\n@start\n== 01") == [(3, :repeated_number(1, 1))]
  expect faults_of("== 1\n@start\n-> 2") == [(3, :missing_target(2))]
  expect faults_of("== 1\n@start\n== 2\n@start") == [(4, :second_start(2))]
}

test "all faults are given, in order" {
  expect faults_of("== 9\n-> 4\n@oops\n== 1\n-> 5\n== 9") == [
    (2, :missing_target(4)),
    (3, :unknown_mark),
    (5, :missing_target(5)),
    (6, :repeated_number(9, 1)),
    (none, :no_start),
  ]
}

test "no passage, mark or choice is lost or moved" (count: Count, seed: u32, numbering: u32) {
  sketch = Sketch.new(count, seed)
  numbers = sketch.any_numbers(numbering)
  book = Book.parse(sketch.text(numbers))
  expect book.passages.map(passage => passage.number) == numbers.sorted()
  expect book.passages[book.start].number == numbers[sketch.start]
  for passage in book.passages {
    position = numbers.find(passage.number) else panic("the numbers were just compared")
    expect passage.title == "{position}" and passage.is_ending == sketch.is_ending[position]
    expect passage.choices.map(choice => book.passages[choice.target].number)
      == sketch.targets[position].map(target => numbers[target])
  }
}
