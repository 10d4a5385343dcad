import random
import ./plain

fn listed(numbers: [Int]) -> Text {
  var out = List<u8>()
  add_all(edit out, "", numbers)
  out.utf8_lossy()
}

// Reads a list back, as an author would.
pub fn numbers_in(list: Str) -> List<Int> {
  var numbers = List<Int>()
  for item in list.replace(",", " ").words() {
    (first, last) = item.cut('-')
    low = first.to_int() else panic("not a number: {item}")
    high = (last else first).to_int() else panic("not a range: {item}")
    for number in low..=high { numbers.push(number) }
  }

  numbers
}

test "three or more numbers in a row make a range" {
  expect listed([1, 2, 4, 5, 6, 8]) == " 1, 2, 4-6, 8\n"
  expect listed([0, Int.max_value()]) == " 0, 9223372036854775807\n"
}

test "a list has every number and no other, in lines that fit" (gaps: List<u8>) {
  var numbers: List<Int> = [1_000_000]
  for at, gap in gaps { numbers.push(numbers[at] + 1 + gap % 3) }
  expect numbers_in(listed(numbers)) == numbers
  expect listed(numbers).lines().all(line => line.size <= 100)
}

test "a long list is wrapped" {
  numbers = List.filled_by(100, i => 1000 + 2 * i)
  expect numbers_in(listed(numbers)) == numbers
  expect listed(numbers).lines().map(line => line.size) == [96, 95, 95, 95, 95, 95, 58]
}

test "any subset, from any column, is written as the plain version does" (seed: u32, column: u8) {
  var rng = random.new(seed)
  var numbers: List<Int> = [Int(10).pow(rng.below(if rng.chance(0.7) { 7 } else { 19 })) - 1]
  gap_chance = rng.float()
  for at in 0..rng.below(300) { numbers.push(numbers[at] + 1 + Int(rng.chance(gap_chance))) }

  var speller = Speller.new(numbers)
  if rng.chance(0.5) { speller.prepare_fours() }
  for density in [0.02, 0.3, 0.8, 0.99] {
    var subset = bits.narrow_row(numbers.size), members = List<Int>()
    for at, number in numbers {
      if not rng.chance(density) { continue }
      bits.set(edit subset, at)
      members.push(number)
    }

    if members.is_empty() { continue }

    label = "x".repeat(column % 110)
    var out = copy label.bytes
    speller.add(edit out, label.size, subset)
    expect out.utf8_lossy() == plain.list(label, members)
  }
}

// No claim says that the speller's buffers are large enough. These lists fill them, and the longer
// ones take more than one pass of 64 words.
test "the longest lists fit, with or without ranges" {
  (count, step) = (each(1, 64, 4096, 4097), each(1, 2))
  highest = each(999_999, Int.max_value())  // Fours are only prepared for up to six digits.
  numbers = List.filled_by(count, at => highest - step * (count - 1 - at))
  var speller = Speller.new(numbers), out = List<u8>()
  speller.prepare_fours()

  var all = bits.narrow_row(count)
  for at in 0..count { bits.set(edit all, at) }
  speller.add(edit out, 0, all)
  expect out.utf8_lossy() == plain.list("", numbers)
}
