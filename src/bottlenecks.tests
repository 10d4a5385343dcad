import random
import ./search
import ./sketches { Count, Sketch }

fn bottlenecks(targets: [List<Size>], origin: Size, avoided: [Size]) -> Bottlenecks {
  Bottlenecks(Links.of(targets), origin, List.filled_by(targets.size, at => avoided.has(at)))
}

test "a way round counts however long it is, unless it's avoided" {
  targets: List<List<Size>> = [[1, 2], [5], [3], [4], [5], []]
  expect bottlenecks(targets, 0, []).before([5]) == []
  expect bottlenecks(targets, 0, [3]).before([5]) == [1]
  expect bottlenecks(targets, 0, [1]).before([5]) == [2, 3, 4]
}

test "a loop's own passages aren't listed, even if it has one way in" {
  expect bottlenecks([[1], [3], [3], [2]], 0, []).before([2, 3]) == [1]
}

test "a loop with two ways in needs only what they share" {
  expect bottlenecks([[1], [2, 3], [4], [5], [5], [4]], 0, []).before([4, 5]) == [1]
}

test "the bottlenecks are those of plain searches" (count: Count, seed: u32) {
  sketch = Sketch.of_either_kind(count, seed)
  var rng = random.new(seed)
  avoided = sketch.some_passages(3, edit rng)
  found = bottlenecks(sketch.targets, sketch.start, avoided)
  for _ in 0..5 {
    goal = sketch.some_passages(3, edit rng)
    expect found.before(goal) == search.on_every_route(sketch.targets, sketch.start, avoided, goal)
  }
}

// These have no choice from a passage to itself, which the random books cover.
test "every book of four passages, with every goal" {
  avoided: List<Size> = each([], [0], [1])
  all: List<Size> = [0, 1, 2, 3]
  for links in 0..1 << 12 {
    targets = all.map(from => {
      all.filter(to => to != from and (links >> (3 * from + to - Int(to > from))) & 1 == 1)
    })

    found = bottlenecks(targets, 0, avoided)
    for members in 1..16 {
      goal = all.filter(at => (members >> at) & 1 == 1)
      expect found.before(goal) == search.on_every_route(targets, 0, avoided, goal)
    }
  }
}
