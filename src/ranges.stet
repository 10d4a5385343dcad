// What a list such as " 3, 7-12, 40, 41," is, and that it has exactly the numbers that it should.
// The numbers are a subset of some others, with a bit for each. Only claims use this module.
import ./bits { is_set }
import ./book { ascends }

pub spec data Range { first: Int, last: Int }

pub spec fn Range.text(self) -> [u8] {
  if @first == @last { return item(@first) }
  " ".bytes + signed_decimal(@first) + "-".bytes + signed_decimal(@last) + ",".bytes
}

pub spec fn item(number: Int) -> [u8] { " ".bytes + signed_decimal(number) + ",".bytes }

pub spec fn list_text(numbers: [Int], subset: [u64]) -> [u8] {
  text_of(ranges_of(numbers, subset, numbers.size))
}

pub spec fn text_of(ranges: [Range]) -> [u8] { ranges.flat_map(range => range.text()) }

// A range takes three or more numbers in a row, and those inside it aren't written.
pub spec fn is_inside(numbers: [Int], subset: [u64], at: Int) -> Bool {
  0 < at < numbers.size - 1
    and is_set(subset, at - 1)
    and is_set(subset, at)
    and is_set(subset, at + 1)
    and numbers[at - 1] + 1 == numbers[at]
    and numbers[at] + 1 == numbers[at + 1]
}

// The ranges for the first `count` numbers.
pub spec fn ranges_of(numbers: [Int], subset: [u64], count: Int) -> [Range] {
  if count <= 0 { return [] }

  (at, before) = (count - 1, ranges_of(numbers, subset, count - 1))
  if at >= numbers.size or not is_set(subset, at) { return before }

  if continues(numbers, subset, at) and before.last() is some(range) {
    return before[..before.size - 1] + [Range { first: range.first, last: numbers[at] }]
  }

  before + [Range { first: numbers[at], last: numbers[at] }]
}

// The number is in a range, and isn't its first.
pub spec fn continues(numbers: [Int], subset: [u64], at: Int) -> Bool {
  is_inside(numbers, subset, at) or is_inside(numbers, subset, at - 1)
}

// The ranges have every number of the subset and no other, in ascending order and with none twice.
pub proof fn ranges_are_exact(numbers: [Int], subset: [u64]) {
  require ascends(numbers)

  spec ranges = ranges_of(numbers, subset, numbers.size)
  claim are_apart(ranges)
  claim every number: Int {
    covers(ranges, number) == is_member(numbers, subset, numbers.size, number)
  } by {
    covers_so_far(numbers, subset, numbers.size, number)
  }

  are_apart_so_far(numbers, subset, numbers.size)
}

spec fn covers(ranges: [Range], number: Int) -> Bool {
  any range in ranges { range.first <= number <= range.last }
}

spec fn are_apart(ranges: [Range]) -> Bool {
  (every range in ranges { range.first <= range.last })
    and every i in 1..ranges.size { ranges[i - 1].last < ranges[i].first }
}

spec fn is_member(numbers: [Int], subset: [u64], count: Int, number: Int) -> Bool {
  any at in 0..count { numbers.get(at) == number and is_set(subset, at) }
}

pub proof fn has_last_range(numbers: [Int], subset: [u64], count: Int) {
  require count <= numbers.size
  claim if count > 0 and is_set(subset, count - 1) {
    ranges_of(numbers, subset, count).last() is some(range)
      and range.first <= range.last
      and range.last == numbers[count - 1]
      and (range.first < range.last) == continues(numbers, subset, count - 1)
  }

  if count > 0 { has_last_range(numbers, subset, count - 1) }
}

proof fn covers_so_far(numbers: [Int], subset: [u64], count: Int, number: Int) {
  require count <= numbers.size
  claim covers(ranges_of(numbers, subset, count), number)
    == is_member(numbers, subset, count, number)

  if count > 0 {
    covers_so_far(numbers, subset, count - 1, number)
    has_last_range(numbers, subset, count - 1)
  }
}

proof fn are_apart_so_far(numbers: [Int], subset: [u64], count: Int) {
  require ascends(numbers), count <= numbers.size
  claim are_apart(ranges_of(numbers, subset, count))
  claim if ranges_of(numbers, subset, count).last() is some(range) {
    count > 0 and range.last <= numbers[count - 1]
  }

  if count > 0 { are_apart_so_far(numbers, subset, count - 1) }
}

pub proof fn has_a_range(numbers: [Int], subset: [u64], count: Int) {
  require count <= numbers.size
  claim ranges_of(numbers, subset, count).size > 0
    or every at in 0..count { not is_set(subset, at) }

  if count > 0 { has_a_range(numbers, subset, count - 1) }
}
