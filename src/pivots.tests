import ./search
import ./sketches { Count, Sketch }

test "passages share a pivot just if they lead to each other, and it follows all that it leads to" (
  count: Count,
  seed: u32,
) {
  targets = Sketch.new(count, seed).targets
  pivot_of = Pivots.of(Links.of(targets)).of_passage
  leads = List.filled_by(count, from => search.reached_from(targets, from))
  for from in 0..count {
    for to in 0..count {
      expect (pivot_of[from] == pivot_of[to]) == (leads[from][to] and leads[to][from])
      if leads[from][to] { expect pivot_of[to] <= pivot_of[from] }
    }
  }
}
