// Why the search's routes are the best.
part of shortest

// Each arrival is at an allowed passage of its own, and follows from an earlier one by a choice.
spec fn are_arrivals(
  arrivals: [Arrival],
  arrival_at: [Size?],
  links: Links,
  origin: Int,
  is_avoided: [Bool],
) -> Bool {
  arrival_at.size == is_avoided.size == links.starts.size - 1
    and 0 <= origin < arrival_at.size
    and (is_avoided[origin] or arrival_at[origin] == 0)
    and (every passage, found in arrival_at {
      if found is some(at) { at < arrivals.size and arrivals[at].passage == passage }
    })
    and every at, arrival in arrivals {
      arrival.passage < arrival_at.size
        and arrival_at[arrival.passage] == at
        and not is_avoided[arrival.passage]
        and if at == 0 {
          arrival.passage == origin
        } else {
          arrival.previous < at
            and target_of(links, arrivals[arrival.previous].passage, arrival.pick)
              == arrival.passage
        }
    }
}

// The search tries the first of these two choices before the second.
spec fn is_before(at: Int, pick: Int, other_at: Int, other_pick: Int) -> Bool {
  at < other_at or at == other_at and pick < other_pick
}

// The arrivals are in the order of the choices that made them, which all come before this one.
spec fn are_in_order(arrivals: [Arrival], next: Int, pick: Int) -> Bool {
  every j in 1..arrivals.size {
    is_before(arrivals[j].previous, arrivals[j].pick, next, pick) and every i in 1..j {
      is_before(arrivals[i].previous, arrivals[i].pick, arrivals[j].previous, arrivals[j].pick)
    }
  }
}

// Each choice before this one goes to a passage that's avoided, or that was found no later.
spec fn has_tried(
  arrivals: [Arrival],
  arrival_at: [Size?],
  links: Links,
  is_avoided: [Bool],
  next: Int,
  next_pick: Int,
) -> Bool {
  every at, arrival in arrivals {
    every pick: Size {
      if is_before(at, pick, next, next_pick)
          and target_of(links, arrival.passage, pick) is some(to)
          and is_avoided.get(to) == false {
        0 <= to < arrival_at.size
          and arrival_at[to] is some(found)
          and found < arrivals.size
          and (found == 0
            or not is_before(at, pick, arrivals[found].previous, arrivals[found].pick))
      }
    }
  }
}

spec fn route_of(arrivals: [Arrival], at: Int) -> [Size] {
  decreases at
  claim result.size <= max(at, 0)

  if not (0 < at < arrivals.size and arrivals[at].previous < at) { return [] }
  route_of(arrivals, arrivals[at].previous) + [arrivals[at].pick]
}

proof fn route_arrives(search: Shortest, at: Int) {
  require 0 <= at < search.arrivals.size
  decreases at
  claim end_of(search.links, search.origin, search.is_avoided, route_of(search.arrivals, at))
    == search.arrivals[at].passage

  if at > 0 { route_arrives(search, search.arrivals[at].previous) }
}

proof fn earlier_is_better(search: Shortest, at: Int, later: Int) {
  require 0 <= at < later < search.arrivals.size
  decreases later
  claim is_better(route_of(search.arrivals, at), route_of(search.arrivals, later))

  if at > 0 {
    (first, second) = (search.arrivals[at], search.arrivals[later])
    if first.previous < second.previous {
      earlier_is_better(search, first.previous, second.previous)
    }
  }
}

// Any route ends at a passage that the search found, by that route or a better one.
proof fn none_is_better(search: Shortest, other: [Size]) {
  decreases other.size
  claim if end_of(search.links, search.origin, search.is_avoided, other) is some(end) {
    0 <= end < search.arrival_at.size
      and search.arrival_at[end] is some(at)
      and is_as_good(route_of(search.arrivals, at), other)
  }

  arrivals = search.arrivals
  if other.last() is some(pick)
      and end_of(search.links, search.origin, search.is_avoided, other) is some(end) {
    rest = other[..other.size - 1]
    none_is_better(search, rest)
    prove other == rest + [pick]
    if end_of(search.links, search.origin, search.is_avoided, rest) is some(from)
        and search.arrival_at[from] is some(before)
        and search.arrival_at[end] is some(at)
        and at > 0 {
      previous = arrivals[at].previous
      prove not is_before(before, pick, previous, arrivals[at].pick)
      if previous < before {
        earlier_is_better(search, previous, before)
        if route_of(arrivals, before) != rest {
          best_routes.better_is_transitive(
            route_of(arrivals, previous),
            route_of(arrivals, before),
            rest,
          )
        }
      }
    }
  }
}

// The arrival has the best route to the goal, and is none only if there's no route.
spec fn has_best_route(search: Shortest, goal: [Size], arrival: Size?) -> Bool {
  (if arrival is some(at) {
    at < search.arrivals.size
      and arrives(
        search.links,
        search.origin,
        search.is_avoided,
        route_of(search.arrivals, at),
        goal,
      )
  })
    and every other: List<Size> {
      if arrives(search.links, search.origin, search.is_avoided, other, goal) {
        arrival is some(at) and is_as_good(route_of(search.arrivals, at), other)
      }
    }
}

// The earliest arrival at any of a goal's passages has the best route to it.
proof fn first_is_best(search: Shortest, goal: [Size], first: Size?) {
  require every passage in goal {
    if search.arrival_at.get(passage) is some(some(at)) {
      first is some(earliest) and earliest <= at
    }
  }

  require if first is some(at) {
    at < search.arrivals.size and goal.has(search.arrivals[at].passage)
  }

  claim has_best_route(search, goal, first)

  (links, origin, arrivals) = (search.links, search.origin, search.arrivals)
  if first is some(at) { route_arrives(search, at) }
  prove every other: List<Size> {
    if arrives(links, origin, search.is_avoided, other, goal) {
      first is some(at) and is_as_good(route_of(arrivals, at), other)
    }
  } by {
    none_is_better(search, other)
    if end_of(links, origin, search.is_avoided, other) is some(end)
        and search.arrival_at[end] is some(found)
        and first is some(at)
        and at < found {
      earlier_is_better(search, at, found)
      if route_of(arrivals, found) != other {
        best_routes.better_is_transitive(route_of(arrivals, at), route_of(arrivals, found), other)
      }
    }
  }
}
