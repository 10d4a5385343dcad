// Where each passage's choices go. Here a passage is just a position in a list.

// Passage p's choices go to `targets[starts[p]..starts[p + 1]]`.
pub data Links { starts: List<Size>, targets: List<u32> } where starts.size > 0

pub fn Links.of(lists: [List<Size>]) -> Links {
  var starts: List<Size> = [0], targets = List<u32>()
  for list in lists {
    for target in list { targets.push(u32(target)) }
    starts.push(targets.size)
  }

  Links { starts, targets }
}

pub fn Links.passage_count(self) -> Size { @starts.size - 1 }

pub fn Links.from(self, passage: Size) -> [u32] { @targets[@starts[passage]..@starts[passage + 1]] }

// Returns the passage that offers the choice at this index of `targets`.
pub fn Links.source_of(self, choice: Size) -> Size {
  @starts.partition_point(start => start <= choice) - 1
}

test "a choice's source, among passages that have none" {
  links = Links.of([[], [0, 3], [], [1]])
  expect [0, 1, 2].map(choice => links.source_of(choice)) == [1, 1, 3]
}
