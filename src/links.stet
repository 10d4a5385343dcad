// Where each passage's choices go. Here a passage is just a position in a list.

// Passage p's choices go to `targets[starts[p]..starts[p + 1]]`.
pub type Links { pub readonly starts: List<Size>, pub readonly targets: List<u32> }
  where starts.size > 0
  // Each choice belongs to exactly one passage.
  claim is_division(@starts, @targets.size)
  // Every choice goes to one of the passages.
  claim every target in @targets { target < @starts.size - 1 }

// The starts cut `0..size` into slices that follow one another.
pub spec fn is_division(starts: [Size], size: Int) -> Bool {
  starts.size > 0 and starts[0] == 0 and starts[starts.size - 1] == size and never_falls(starts)
}

pub spec fn never_falls(starts: [Size]) -> Bool {
  every j in 0..starts.size {
    every i in 0..j { starts[i] <= starts[j] }
  }
}

pub fn Links.new(take starts: List<Size>, take targets: List<u32>) -> Links {
  proved require is_division(starts, targets.size)
  proved require every target in targets { target < starts.size - 1 }
  claim result.starts == starts and result.targets == targets

  Links { starts, targets }
}

pub fn Links.of(choices: [List<Size>]) -> Links {
  require choices.all(list => list.all(target => target < choices.size))
  claim result.passage_count() == choices.size
  claim every from, list in choices { holds(result.starts, result.targets, from, list) }

  var starts: List<Size> = [0], targets = List<u32>()
  for list in choices {
    invariant every target in targets { target < choices.size }

    for target in list { targets.push(u32(target)) }
    starts.push(targets.size)
  }

  Links { starts, targets }
}

// The choices of `from` go to just the passages in the list, in its order.
pub spec fn holds(starts: [Size], targets: [u32], from: Int, list: [Size]) -> Bool {
  0 <= from < starts.size - 1
    and starts[from + 1] == starts[from] + list.size <= targets.size
    and every choice in starts[from]..starts[from + 1] {
      targets[choice] == list[choice - starts[from]]
    }
}

pub fn Links.passage_count(self) -> Size { @starts.size - 1 }

pub fn Links.from(self, passage: Size) -> [u32] { @targets[@starts[passage]..@starts[passage + 1]] }

// Returns the passage that offers the choice at this index of `targets`.
pub fn Links.source_of(self, choice: Size) -> Size {
  claim if choice < @targets.size {
    result < @passage_count() and @starts[result] <= choice < @starts[result + 1]
  }

  @starts.partition_point(start => start <= choice) - 1
}

// Returns the same links, with the passage that was at `order[p]` moved to p. `moves` has where
// each passage goes.
pub fn Links.reordered(self, order: [u32], moves: [u32]) -> Links {
  proved require every position in moves { position < order.size }
  claim result.passage_count() == order.size
  claim @is_moved_to(result.starts, result.targets, order, moves)

  var starts = List.filled(order.size + 1, Size(0))
  var targets = List.filled(@targets.size, u32(0)), end: Size = 0
  for position, passage in order {
    invariant is_division(starts[..position + 1], end) and end <= targets.size

    for target in @from(passage) {
      targets[end] = moves[target]
      end += 1
    }

    starts[position + 1] = end
  }

  targets.truncate(end)  // This only cuts anything if `order` leaves a passage out.
  Links { starts, targets }
}

// Passage p of the new lists has the choices that `order[p]` had, with their targets moved.
pub spec fn Links.is_moved_to(
  self,
  starts: [Size],
  targets: [u32],
  order: [u32],
  moves: [u32],
) -> Bool {
  order.size < starts.size and every position, passage in order {
    passage + 1 < @starts.size
      and starts[position + 1] - starts[position] == @starts[passage + 1] - @starts[passage]
      and every choice in starts[position]..starts[position + 1] {
        targets.get(choice) is some(target)
          and moves.get(@targets[@starts[passage] + choice - starts[position]]) == target
      }
  }
}

test "a choice's source, among passages that have none" {
  links = Links.of([[], [0, 3], [], [1]])
  expect [0, 1, 2].map(choice => links.source_of(choice)) == [1, 1, 3]
}
