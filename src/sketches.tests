// Generated books, for the tests of other modules.
import random

// A book as its author thinks of it. A passage keeps its position here, whatever it's numbered.
pub data Sketch { targets: List<List<Size>>, is_ending: List<Bool>, start: Size }

pub type Count = Int where 1 <= it <= 80

// The mix varies from seed to seed, so some books are sound, and some are full of mistakes.
pub fn Sketch.new(count: Count, seed: u32) -> Sketch {
  var rng = random.new(seed)
  most_choices = rng.between(1, 4)
  reach = if rng.chance(0.5) { 3 } else { count }  // Short links make many small loops.
  ending_chance = 0.4 * rng.float()

  var targets = List.filled(count, List<Size>())
  for from, edit choices in targets {
    for _ in 0..rng.between(0, most_choices) {
      choices.push(rng.between(max(from - reach, 0), min(from + reach, count - 1)))
    }
  }

  is_ending = List.filled_by(count, _ => rng.chance(ending_chance))
  Sketch { targets, is_ending, start: rng.below(count) }
}

// Returns a different number for each passage, in no order and with gaps.
pub fn Sketch.any_numbers(self, seed: u32) -> List<Int> {
  var rng = random.new(seed), numbers = List.filled_by(@targets.size * 5 / 4, i => i)
  rng.shuffle(edit numbers)
  numbers.truncate(@targets.size)
  numbers
}

// Writes the book with these numbers. A passage's title is its position in the sketch.
pub fn Sketch.text(self, numbers: [Int]) -> Text {
  var text = ""
  for position, choices in @targets {
    text.add("== {numbers[position]} {position}\n")
    if position == @start { text.add("@start\n") }
    text.add("Some prose.\n")
    for target in choices { text.add("-> {numbers[target]} Go on\n") }
    if @is_ending[position] { text.add("@ending\n") }
  }

  text
}
