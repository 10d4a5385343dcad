// What's true at each step of Tarjan's walk, and why.
part of pivots

spec fn unseen_count(marks: [u32]) -> Int { marks.count(mark => mark == 0) }

spec fn Walk.is_final(self, mark: Int) -> Bool { mark > @count - @roots.size }

// The passage that a mark stands for, which the marked one leads to.
spec fn Walk.named_by(self, mark: Int) -> Int {
  if @is_final(mark) { @roots.get(@count - mark) else 0 } else { @waiting.get(mark - 1) else 0 }
}

spec fn Walk.has_sizes(self) -> Bool {
  @count == @links.starts.size - 1
    and @marks.size == @count
    and @heights.size == @count
    and @tops.size == @path.size
    and @roots.size == @entrances.pivot_count()
}

// So a height is never taken for a final mark.
spec fn Walk.has_room(self) -> Bool { unseen_count(@marks) + @waiting.size + @roots.size <= @count }

spec fn Walk.has_heights(self) -> Bool {
  every i, at in @waiting {
    @heights.get(at) == i + 1 and @marks.get(at) is some(mark) and 1 <= mark <= i + 1
  }
}

spec fn Walk.has_marks(self) -> Bool {
  every at, mark in @marks {
    if @is_final(mark) {
      @roots.get(@count - mark) is some(root)
        and leads(@links, at, root)
        and leads(@links, root, at)
    } else {
      mark == 0
        or (@heights.get(at) is some(height)
          and @waiting.get(height - 1) == at
          and @waiting.get(mark - 1) is some(lower)
          and leads(@links, at, lower))
    }
  }
}

spec fn Walk.waiting_leads_upward(self) -> Bool {
  every i in 1..@waiting.size { leads(@links, @waiting[i - 1], @waiting[i]) }
}

spec fn Walk.has_roots(self) -> Bool {
  every pivot, root in @roots { @marks.get(root) == @count - pivot }
}

spec fn Walk.is_entrance(self, from: Int, mark: Int) -> Bool {
  @is_final(mark) and @entrances.into(@count - mark).has(from)
}

spec fn Walk.has_all_entrances(self) -> Bool {
  every from, mark in @marks {
    every to, other in @marks {
      if @is_final(mark) and offers(@links, from, to) {
        other == mark or (other > mark and @is_entrance(from, other))
      }
    }
  }
}

spec fn Walk.has_only_entrances(self) -> Bool {
  every pivot, root in @roots {
    every source in @entrances.into(pivot) {
      @marks.get(source) is some(mark) and 0 < mark < @count - pivot and leads(@links, source, root)
    }
  }
}

// Each visit answers for a stretch of `waiting`, from its own passage up to its top. These follow
// one another, and `here` has the last.
spec fn Walk.has_nested_visits(self) -> Bool {
  if @waiting.is_empty() { return @path.is_empty() }
  @marks.get(@here.passage) == (@tops.last() else 0) + 1
    and (every k, visit in @path { @marks.get(visit.passage) == (@tops.get(k - 1) else 0) + 1 })
    and every j in 0..@tops.size {
      every i in 0..j { @tops[i] < @tops[j] }
    }
}

// The visit's stretch leads no lower than `visit.lowest` by any choice that has been followed, and
// does lead that low.
spec fn Walk.is_open(self, visit: Visit, top: Int) -> Bool {
  @has_sizes()
    and visit.passage < @count
    and 1 <= visit.lowest <= @marks[visit.passage] <= top <= @waiting.size
    and @heights[visit.passage] == @marks[visit.passage]
    and @links.starts[visit.passage] <= visit.next_choice <= @links.starts[visit.passage + 1]
    and leads(@links, visit.passage, @waiting[visit.lowest - 1])
    and leads(@links, @waiting[top - 1], visit.passage)
    and every from in 0..@count {
      every choice in @links.starts[from]..@links.starts[from + 1] {
        if @waits_in(from, @marks[visit.passage], top)
            and (from != visit.passage or choice < visit.next_choice) {
          @waits_in(@links.targets[choice], visit.lowest, top)
            or @is_entrance(from, @marks[@links.targets[choice]])
        }
      }
    }
}

spec fn Walk.waits_in(self, at: Int, low: Int, top: Int) -> Bool {
  @marks.get(at) is some(mark)
    and mark != 0
    and not @is_final(mark)
    and @heights.get(at) is some(height)
    and low <= height <= top
}

spec fn Walk.work_left(self) -> (Int, Int, Int) {
  depth = if @waiting.is_empty() { 0 } else { @path.size + 1 }
  (unseen_count(@marks), depth, @links.targets.size - @here.next_choice)
}

spec fn Walk.has_next_choice(self) -> Bool {
  not @waiting.is_empty() and @here.next_choice < @links.starts[@here.passage + 1]
}

// It's the same walk, and has seen no less, and has less left to do.
spec fn Walk.follows(self, was: Walk) -> Bool {
  @links == was.links
    and @work_left() < was.work_left()
    and every at, mark in was.marks { mark == 0 or @marks[at] != 0 }
}

proof fn leads_upward(walk: Walk, low: Int, high: Int) {
  require 0 <= low <= high < walk.waiting.size
  decreases high
  claim leads(walk.links, walk.waiting[low], walk.waiting[high])

  if low < high {
    leads_upward(walk, low, high - 1)
    reach.leads_through(walk.links, walk.waiting[low], walk.waiting[high - 1], walk.waiting[high])
  }
}

// The last stretch of `waiting` and the current passage all lead to each other.
proof fn are_a_pivot(walk: Walk) {
  require not walk.waiting.is_empty()
  claim every i in walk.marks[walk.here.passage] - 1..walk.waiting.size {
    leads(walk.links, walk.here.passage, walk.waiting[i])
      and leads(walk.links, walk.waiting[i], walk.here.passage)
  } by {
    top = walk.waiting.size - 1
    leads_upward(walk, walk.marks[walk.here.passage] - 1, i)
    reach.leads_through(walk.links, walk.waiting[i], walk.waiting[top], walk.here.passage)
  }
}

// If the current passage leads below its own stretch, the visit before it can take that over.
proof fn joins_last_visit(walk: Walk) {
  require not walk.waiting.is_empty(), walk.here.lowest < walk.marks[walk.here.passage]
  claim walk.path.last() is some(visit)
    and leads(walk.links, visit.passage, walk.waiting[walk.here.lowest - 1])
    and leads(walk.links, walk.waiting[walk.waiting.size - 1], visit.passage)

  (links, waiting, passage) = (walk.links, walk.waiting, walk.here.passage)
  before = walk.path[walk.path.size - 1].passage
  (low, height, top) = (walk.here.lowest - 1, walk.marks[passage] - 1, waiting[waiting.size - 1])
  leads_upward(walk, walk.marks[before] - 1, height)

  reach.leads_through(links, top, passage, waiting[low])  // The top leads down through here,
  leads_upward(walk, low, height - 1)                     // and back up the stack,
  reach.leads_through(links, top, waiting[low], waiting[height - 1])
  reach.leads_through(links, top, waiting[height - 1], before)  // and so to the visit before.
}

proof fn never_rises(pivots: Pivots, from: Int, to: Int) {
  require is_passage(pivots.links, from), leads(pivots.links, from, to)
  claim pivots.of_passage.get(to) is some(pivot) and pivot <= pivots.of_passage[from]

  reach.stays_inside(pivots.links, from, to, at => {
    pivots.of_passage.get(at) is some(pivot) and pivot <= pivots.of_passage[from]
  })
}
