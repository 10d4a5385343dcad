fn book_of(numbers: [Int]) -> Book {
  Book.parse(numbers.map(number => "== {number}\n").join("") + "@start")
}

fn listed(numbers: [Int]) -> Text {
  var out = ""
  add_list(edit out, "", book_of(numbers), List.filled_by(numbers.size, at => Size(at)))
  out
}

// Reads a list back, as an author would.
fn numbers_in(list: Str) -> List<Int> {
  var numbers = List<Int>()
  for item in list.replace(",", " ").words() {
    (first, last) = item.cut('-')
    low = first.to_int() else panic("not a number: {item}")
    high = (last else first).to_int() else panic("not a range: {item}")
    for number in low..=high { numbers.push(number) }
  }

  numbers
}

test "three or more numbers in a row make a range" {
  expect listed([1, 2, 4, 5, 6, 8]) == " 1, 2, 4-6, 8\n"
  expect listed([0, Int.max_value()]) == " 0, 9223372036854775807\n"
}

test "a list has every number and no other, in lines that fit" (gaps: List<u8>) {
  var numbers: List<Int> = [1_000_000]
  for at, gap in gaps { numbers.push(numbers[at] + 1 + gap % 3) }
  expect numbers_in(listed(numbers)) == numbers
  expect listed(numbers).lines().all(line => line.size <= 100)
}

test "a long list is wrapped" {
  numbers = List.filled_by(100, i => 1000 + 2 * i)
  expect numbers_in(listed(numbers)) == numbers
  expect listed(numbers).lines().map(line => line.size) == [96, 95, 95, 95, 95, 95, 58]
}
