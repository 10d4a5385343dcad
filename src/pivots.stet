// Chooses the pivots for Warshall's algorithm, and their order. Any order gives the same closure,
// but this one takes the fewest merges:
// - Passages that lead to each other have equal rows, so they share one, and are one pivot.
// - A pivot comes after every other that it leads to.
part proofs/pivots

import ./entrances { Entrances }
import ./links { Links }
import ./reach { is_passage, leads, offers }

pub type Pivots {
  pub readonly of_passage: List<u32>,
  pub readonly entrances: Entrances,
  pub readonly links: ProofOnly<Links>,
  pub readonly roots: ProofOnly<List<Size>>,  // for each pivot, a passage that stands for it
}
  claim @of_passage.size == @links.passage_count() and @roots.size == @entrances.pivot_count()
  claim every pivot, root in @roots { @of_passage.get(root) == pivot }
  // A passage and its pivot's root lead to each other.
  claim every at, pivot in @of_passage {
    @roots.get(pivot) is some(root) and leads(@links, at, root) and leads(@links, root, at)
  }
  // A choice stays in its pivot, or is an entrance to an earlier one.
  claim every from, pivot in @of_passage {
    every to, other in @of_passage {
      if offers(@links, from, to) {
        other == pivot or (other < pivot and @entrances.into(other).has(from))
      }
    }
  }
  // An entrance comes from a later pivot, which does lead there.
  claim every pivot, root in @roots {
    every source in @entrances.into(pivot) {
      @of_passage.get(source) is some(later) and later > pivot and leads(@links, source, root)
    }
  }

pub fn Pivots.count(self) -> Size { @entrances.pivot_count() }

// Passages share a pivot exactly when they lead to each other, and a pivot comes after all that it
// leads to.
pub proof fn Pivots.are_in_order(self, from: Int, to: Int) {
  require is_passage(@links, from), is_passage(@links, to)
  claim (@of_passage[from] == @of_passage[to])
    == (leads(@links, from, to) and leads(@links, to, from))
  claim if leads(@links, from, to) { @of_passage[to] <= @of_passage[from] }

  if leads(@links, from, to) { never_rises(self, from, to) }
  if leads(@links, to, from) { never_rises(self, to, from) }  // With both, the pivots are equal.
  if @of_passage[from] == @of_passage[to] {
    reach.leads_through(@links, from, @roots[@of_passage[from]], to)
  }
}

pub fn Pivots.of(links: Links) -> Pivots {
  claim result.links == links

  var walk = Walk(links)
  for first in 0..walk.count {
    invariant walk.links == links and walk.waiting.is_empty()
    invariant every at in 0..first { walk.marks[at] != 0 }

    if walk.marks[first] != 0 { continue }

    walk.begin(u32(first))
    while not walk.waiting.is_empty() {
      decreases (walk.work_left().0, walk.work_left().1, walk.work_left().2)

      if walk.here.next_choice == links.starts[Int(walk.here.passage) + 1] {
        walk.go_back()
      } else if walk.marks[walk.next_target()] == 0 {
        walk.go_on()
      } else {
        walk.pass_over()
      }
    }
  }

  Pivots {
    of_passage: walk.marks.map(mark => walk.count - mark),
    entrances: take walk.entrances,
    links: proof_only(links),
    roots: walk.roots,
  }
}

// A passage whose choices are being followed. `lowest` is the lowest mark seen from it so far.
type Visit { passage: u32, lowest: u32, next_choice: Size }

// This is Tarjan's depth-first walk, with Pearce's single mark for each passage. A mark is 0 until
// the passage is seen, then at most its height in the stack `waiting`, and at last `count` minus
// its pivot, which is more than any height from then on. The claims' words are in proofs/.
type Walk {
  links: read Links,
  count: u32,
  marks: List<u32>,
  waiting: List<u32> = [],
  here: Visit = Visit { passage: 0, lowest: 0, next_choice: 0 },  // only if a passage is waiting
  path: List<Visit> = [],  // the visits that the walk will come back to
  entrances: Entrances,
  heights: ProofOnly<List<Size>>,                // where each waiting passage is, counted from 1
  tops: ProofOnly<List<Size>> = proof_only([]),  // how many waited when each of `path` was left
  roots: ProofOnly<List<Size>> = proof_only([]),
}
  claim @has_sizes()
  claim @has_room()
  claim @has_heights()
  claim @has_marks()
  claim @waiting_leads_upward()
  claim @has_roots()
  claim @has_all_entrances()
  claim @has_only_entrances()
  claim @has_nested_visits()
  claim @waiting.is_empty() or @is_open(@here, @waiting.size)
  claim every k, visit in @path { @is_open(visit, @tops[k]) }

inline fn Walk.new(links: Links) -> Walk {
  claim result.links == links and result.waiting.is_empty()

  count = u32(links.passage_count())
  var waiting = List<u32>(), path = List<Visit>()
  waiting.reserve(count)
  path.reserve(count)
  Walk {
    links,
    count,
    marks: List.filled(count, u32(0)),
    waiting,
    path,
    entrances: Entrances(count, links.targets.size),
    heights: proof_only(range_list(0, count).map(_ => Size(0))),
  }
}

inline fn Walk.next_target(self) -> u32 { @links.targets[@here.next_choice] }

inline fn Walk.begin(edit self, first: u32) {
  proved require @waiting.is_empty() and @marks.get(first) == 0
  claim @follows(old self) and @marks[first] != 0

  @waiting.push(first)
  @marks[first] = 1
  @here = Visit { passage: first, lowest: 1, next_choice: @links.starts[first] }
  @heights = proof_only(@heights.with_item_at(first, 1))
}

// Takes the next choice, to a passage that hasn't been seen. The same choice is looked at again
// when the walk comes back.
inline fn Walk.go_on(edit self) {
  proved require @has_next_choice() and @marks[@next_target()] == 0
  claim @follows(old self)

  target = @next_target()
  proof {
    reach.leads_one_further(@links, @waiting[@waiting.size - 1], @here.passage, target)
    reach.leads_to_itself(@links, target)
  }

  @tops = proof_only(@tops + [@waiting.size])
  @path.push(@here)
  @waiting.push(target)
  @here = Visit { passage: target, lowest: u32(@waiting.size), next_choice: @links.starts[target] }
  @marks[target] = @here.lowest
  @heights = proof_only(@heights.with_item_at(target, @waiting.size))
}

// Takes note of the next choice, to a passage that has been seen.
inline fn Walk.pass_over(edit self) {
  proved require @has_next_choice() and @marks[@next_target()] != 0
  claim @follows(old self)

  target = @next_target()
  mark = @marks[target]
  proof {
    reach.leads_by_choice(@links, @here.passage, target)
    reach.leads_through(@links, @here.passage, target, @named_by(mark))
  }

  if mark > @waiting.size { @entrances.add(@count - mark, @here.passage) }
  @here.lowest = min(@here.lowest, mark)
  @here.next_choice += 1
}

// Leaves a passage whose choices have all been followed.
inline fn Walk.go_back(edit self) {
  proved require not @waiting.is_empty()
  proved require @here.next_choice == @links.starts[@here.passage + 1]
  claim @follows(old self)

  if @here.lowest == @marks[@here.passage] { @end_pivot() } else { @leave_waiting() }
}

// Nothing that's waiting from here up leads any lower, so those passages are a pivot.
inline fn Walk.end_pivot(edit self) {
  proved require not @waiting.is_empty() and @here.lowest == @marks[@here.passage]
  proved require @here.next_choice == @links.starts[@here.passage + 1]
  claim @follows(old self)

  proof are_a_pivot(self)
  spec was = self
  first = @here.lowest - 1
  mark_all(edit @marks, @waiting[first..], @count - u32(@entrances.pivot_count()))
  @waiting.truncate(first)
  @entrances.add_pivot()
  @roots = proof_only(@roots + [Size(@here.passage)])
  if @path.pop() is some(visit) { @here = visit }
  @tops = proof_only(@tops[..@path.size])
}

// The passage leads back to one that's lower, so it will be in that one's pivot.
inline fn Walk.leave_waiting(edit self) {
  proved require not @waiting.is_empty() and @here.lowest != @marks[@here.passage]
  proved require @here.next_choice == @links.starts[@here.passage + 1]
  claim @follows(old self)

  proof joins_last_visit(self)
  @marks[@here.passage] = @here.lowest
  visit = @path.pop() else panic("the lowest passage can't lead any lower")
  @here = Visit { ..visit, lowest: min(visit.lowest, @here.lowest) }
  @tops = proof_only(@tops[..@path.size])
}

inline fn mark_all(edit marks: [u32], passages: [u32], mark: u32) {
  proved require mark != 0
  claim unseen_count(marks) <= unseen_count(old marks)
  claim every at in 0..marks.size {
    marks[at] == if passages.has(at) { mark } else { (old marks)[at] }
  }

  for passage in passages { marks[passage] = mark }
}
