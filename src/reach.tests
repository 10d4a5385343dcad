import ./search as plain
import ./sketches { Count, Sketch }

test "the search in the claims agrees with the one in the tests" (count: Count, seed: u32) {
  sketch = Sketch.new(count, seed)
  expect search(Links.of(sketch.targets), sketch.start)
    == plain.reached_from(sketch.targets, sketch.start)
}
