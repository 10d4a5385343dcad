// Turns the numbers that choices name into the passages that have them.
import ./directory { Directory }

// Until it's linked, a target is the number that its choice names. A number that doesn't fit is
// kept in `large_targets`, and this stands for the next of those.
pub const large = u32.max_value()

// The number that a choice names.
pub spec fn number_of(choice: Int, targets: [u32], large_targets: [Int]) -> Int? {
  target = try targets.get(choice)
  if target != large { return Int(target) }
  large_targets.get(targets[..choice].count(earlier => earlier == large))
}

// A choice, by its index in `targets`, to a number that no passage has.
pub data Missing { choice: Size, number: Int }

// Turns each choice's number into a passage's index, and returns those that have none.
pub fn link(edit targets: [u32], large_targets: [Int], directory: Directory) -> List<Missing> {
  claim if result.is_empty() {
    every choice, target in targets {
      target < directory.numbers.size
        and directory.numbers[target] == number_of(choice, old targets, large_targets)
    }
  }

  var missing = List<Missing>(), larges_seen = 0
  for choice, edit target in targets {
    invariant larges_seen == (old targets)[..choice].count(earlier => earlier == large)

    var number = Int(target)
    if target == large {
      number = large_targets[larges_seen]
      larges_seen += 1
    }

    if directory.get(number) is some(passage) {
      target = passage
    } else {
      missing.push(Missing { choice, number })
    }
  }

  missing
}
