// Chooses the pivots for Warshall's algorithm, and their order. Any order gives the same closure,
// but this one takes the fewest merges:
// - Passages that lead to each other have equal rows, so they share one, and are one pivot.
// - A pivot comes after every other that it leads to.
import ./entrances { Entrances }
import ./links { Links }

pub type Pivots { pub readonly of_passage: List<u32>, pub readonly entrances: Entrances }

pub fn Pivots.count(self) -> Size { @entrances.pivot_count() }

// A passage whose choices are being followed. `lowest` is the lowest mark seen from it so far.
type Visit { passage: u32, lowest: u32, next_choice: Size }

// This is Tarjan's depth-first walk, with Pearce's single mark for each passage. A mark is 0 until
// the passage is seen, then its height in the stack `waiting`, and at last `count` minus its pivot,
// which is more than any height from then on.
pub fn Pivots.of(links: Links) -> Pivots {
  count = u32(links.passage_count())
  var marks = List.filled(count, u32(0)), waiting = List<u32>(), path = List<Visit>()
  var entrances = Entrances(count, links.targets.size)
  waiting.reserve(count)
  path.reserve(count)

  for root in 0..count {
    if marks[root] != 0 { continue }

    waiting.push(u32(root))
    marks[root] = 1
    var passage = u32(root), lowest = u32(1), next_choice = links.starts[root]
    loop {
      if next_choice < links.starts[Int(passage) + 1] {
        target = links.targets[next_choice]
        mark = marks[target]
        if mark == 0 {
          // The same choice is looked at again when the walk comes back.
          path.push(Visit { passage, lowest, next_choice })
          waiting.push(target)
          (passage, lowest, next_choice) = (target, u32(waiting.size), links.starts[target])
          marks[target] = lowest
          continue
        }

        if mark > waiting.size { entrances.add(count - mark, passage) }
        lowest = min(lowest, mark)
        next_choice += 1
        continue
      }

      if lowest == marks[passage] {
        final_mark = count - u32(entrances.pivot_count())
        for member in waiting[lowest - 1..] { marks[member] = final_mark }
        waiting.truncate(lowest - 1)
        entrances.add_pivot()
      } else {
        marks[passage] = lowest
      }

      visit = path.pop() else break
      (passage, lowest, next_choice) = (visit.passage, visit.lowest, visit.next_choice)
    }
  }

  for edit mark in marks { mark = count - mark }
  Pivots { of_passage: marks, entrances }
}
