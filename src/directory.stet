// Finds a passage by its number. Most books have few gaps in their numbers, and get a plain table.

const absent = u32.max_value()

// A table may have this many places for each passage.
const max_sparseness = 8

pub type Directory = dense(lowest: Int, places: List<u32>) | sparse(places: Map<Int, u32>)

// Maps each number to the first index that has it. No number may be negative.
pub fn Directory.of(numbers: [Int]) -> Directory {
  lowest = numbers.min() else 0
  span = (numbers.max() else 0) - lowest
  if span / max_sparseness < numbers.size {
    var places = List.filled(span + 1, absent)
    for index, number in reverse numbers { places[number - lowest] = u32(index) }
    return :dense(lowest, places)
  }

  var places = Map<Int, u32>()
  for index, number in numbers { _ = places.get_or_insert(number, u32(index)) }
  :sparse(places)
}

pub inline fn Directory.get(self, number: Int) -> u32? {
  match self {
    :dense(lowest, places) => {
      index = try places.get(number - lowest)
      if index == absent { none } else { index }
    }
    :sparse(places) => try places.get(number)
  }
}

// Returns the indexes in order of their numbers, with one for each different number.
pub fn Directory.in_order(self) -> List<u32> {
  match self {
    :dense(_, places) => {
      var order = copy places, count = 0
      for index in places {
        order[count] = index
        count += Int(index != absent)
      }

      order.truncate(count)
      order
    }
    :sparse(places) => {
      var entries = places.entry_list()
      entries.sort_by_int(entry => entry.key)
      entries.map(entry => entry.value)
    }
  }
}

test "it agrees with a search of the list" (small: List<u8>, is_spread: Bool, wanted: u8) {
  step = if is_spread { 1 << 55 } else { 1 }
  numbers = small.map(number => step * (number % 32))
  directory = Directory.of(numbers)
  expect directory.get(step * wanted).map(index => Int(index)) == numbers.find(step * wanted)
  expect directory.in_order().map(index => numbers[index]) == Set.of(numbers).keys().sorted()
}
