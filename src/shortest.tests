import random
import ./search
import ./sketches { Count, Sketch }

fn shortest(targets: [List<Size>], origin: Size, avoided: [Size]) -> Shortest {
  Shortest(Links.of(targets), origin, List.filled_by(targets.size, at => avoided.has(at)))
}

test "fewer choices beat earlier ones" {
  expect shortest([[1, 2], [2], []], 0, []).route_to([2]) == [1]
}

test "equal routes are told apart where they first differ" {
  // The better one goes through a higher passage, and its second choice is written later.
  expect shortest([[2, 1, 2], [3], [0, 3], []], 0, []).route_to([3]) == [0, 1]
  expect shortest([[2, 1], [3], [0, 4], [], []], 0, []).route_to([3, 4]) == [0, 1]
}

test "an avoided passage can't be a route's first or last" {
  expect shortest([[1], []], 0, []).route_to([0]) == []
  expect shortest([[1], []], 0, [each(0, 1)]).route_to([1]) is none
  expect shortest([[1], []], 0, [0]).route_to([0]) is none
}

test "the routes are those of plain searches" (count: Count, seed: u32) {
  sketch = Sketch.of_either_kind(count, seed)
  var rng = random.new(seed)
  avoided = sketch.some_passages(3, edit rng)
  routes = shortest(sketch.targets, sketch.start, avoided)
  for at, is_reached in search.reached_without(sketch.targets, sketch.start, avoided) {
    expect (routes.route_to([at]) is not none) == is_reached
  }

  for _ in 0..5 {
    goal = sketch.some_passages(3, edit rng)
    expect routes.route_to(goal) == search.best_route(sketch.targets, sketch.start, avoided, goal)
  }
}
