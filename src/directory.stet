// Finds a passage by its number. Most books have few gaps in their numbers, and get a plain table.

const absent = u32.max_value()

// A table may have this many places for each passage.
const max_sparseness = 8

pub type Directory { places: Places, pub readonly numbers: ProofOnly<List<Int>> }
  claim @places.are_right(@numbers)

type Places = dense(lowest: Int, places: List<u32>) | sparse(places: Map<Int, u32>)

// Each place has the index of its own number.
spec fn Places.are_right(self, numbers: [Int]) -> Bool {
  match self {
    :dense(lowest, places) => every at, index in places {
      index == absent or numbers.get(index) == lowest + at
    }
    :sparse(places) => every number, index in places { numbers.get(index) == number }
  }
}

// Maps each number to the first index that has it. No number may be negative.
pub fn Directory.of(numbers: [Int]) -> Directory {
  claim result.numbers == numbers

  lowest = numbers.min() else 0
  span = (numbers.max() else 0) - lowest
  if span / max_sparseness < numbers.size {
    var places = List.filled(span + 1, absent)
    for index, number in reverse numbers { places[number - lowest] = u32(index) }

    return Directory { places: :dense(lowest, places), numbers: proof_only(numbers) }
  }

  var places = Map<Int, u32>()
  for index, number in numbers { _ = places.get_or_insert(number, u32(index)) }

  Directory { places: :sparse(places), numbers: proof_only(numbers) }
}

pub inline fn Directory.get(self, number: Int) -> u32? {
  claim if result is some(index) { @numbers.get(index) == number }

  match @places {
    :dense(lowest, places) => {
      index = try places.get(number - lowest)
      if index == absent { none } else { index }
    }
    :sparse(places) => try places.get(number)
  }
}

// Returns the indexes in order of their numbers, with one for each different number.
pub fn Directory.in_order(self) -> List<u32> {
  claim puts_in_order(result, @numbers)

  match @places {
    :dense(lowest, places) => {
      var order = copy places, count = 0
      for at, index in places {
        invariant every i in 0..count { @numbers.get(order[i]) is some(n) and n < lowest + at }

        order[count] = index
        count += Int(index != absent)
      }

      order.truncate(count)
      order
    }
    :sparse(places) => {
      var entries = places.entry_list()
      entries.sort_by_int(entry => entry.key)
      entries.map(entry => entry.value)
    }
  }
}

pub spec fn puts_in_order(order: [u32], numbers: [Int]) -> Bool {
  (every index in order { index < numbers.size }) and every j in 0..order.size {
    every i in 0..j { numbers[order[i]] < numbers[order[j]] }
  }
}

test "it agrees with a search of the list" (small: List<u8>, is_spread: Bool, wanted: u8) {
  step = if is_spread { 1 << 55 } else { 1 }
  numbers = small.map(number => step * (number % 32))
  directory = Directory.of(numbers)
  expect directory.get(step * wanted).map(index => Int(index)) == numbers.find(step * wanted)
  expect directory.in_order().map(index => numbers[index]) == Set.of(numbers).keys().sorted()
}
