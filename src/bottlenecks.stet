// Finds the passages that are on every route to a goal. They're its dominators, so one tree serves
// for all of the goals.
import graph { Dominators, Graph }
import ./book { ascends }
import ./links { Links }

pub type Bottlenecks { origin: Size, dominators: Dominators }

pub fn Bottlenecks.new(links: Links, origin: Size, is_avoided: [Bool]) -> Bottlenecks {
  allowed = Graph.filled_by(links.passage_count(), (edit edges, from) => {
    if is_avoided[from] { return }

    for to in links.from(from) {
      if not is_avoided[to] { edges.add(to) }
    }
  })

  Bottlenecks { origin, dominators: allowed.dominators(origin) }
}

// Returns them in ascending order, without the origin or the goal's own passages. A goal that has
// no route has none.
pub fn Bottlenecks.before(self, goal: [Size]) -> List<Size> {
  claim ascends(result)

  if goal.has(@origin) { return [] }

  // A passage is on every route if it comes before each of the goal's that can be reached.
  nearest = goal.filter_map(at => @dominators.immediate_dominator(at))
  var last = nearest.first() else return []
  for other in nearest {
    while not @dominators.dominates(last, other) { last = @previous(last) }
  }

  var passages = Set<Size>()
  while last != @origin {
    passages.add(last)
    last = @previous(last)
  }

  passages.keys().sorted()
}

fn Bottlenecks.previous(self, passage: Size) -> Size {
  @dominators.immediate_dominator(passage) else panic("it's reached, and isn't the origin")
}
