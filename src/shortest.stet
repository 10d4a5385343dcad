// Finds the best route from one passage to every other, by one breadth-first search.
// src/best_routes.stet says what a route is, and which is best.
part proofs/shortest

import ./best_routes { arrives, end_of, is_as_good, is_best, is_better, target_of }
import ./links { Links }

// The search came to `passage` by this pick from that of the `previous` arrival.
data Arrival { passage: Size, previous: Size, pick: Size }

// Passages are searched in the order of their arrivals, and their choices in the order written. So
// the better a passage's best route is, the earlier its arrival.
pub type Shortest {
  pub readonly links: ProofOnly<Links>,
  pub readonly origin: Size,
  pub readonly is_avoided: ProofOnly<List<Bool>>,
  arrivals: List<Arrival>,  // The first is at the origin.
  arrival_at: List<Size?>,  // for each passage
}
  claim are_arrivals(@arrivals, @arrival_at, @links, @origin, @is_avoided)
  claim are_in_order(@arrivals, @arrivals.size, 0)
  claim has_tried(@arrivals, @arrival_at, @links, @is_avoided, @arrivals.size, 0)

pub fn Shortest.new(links: Links, origin: Size, is_avoided: [Bool]) -> Shortest {
  require origin < links.passage_count(), is_avoided.size == links.passage_count()
  claim result.links == links and result.origin == origin and result.is_avoided == is_avoided

  var arrivals = List<Arrival>(), arrival_at = List<Size?>.filled(is_avoided.size, none)
  if not is_avoided[origin] {
    arrival_at[origin] = 0
    arrivals.push(Arrival { passage: origin, previous: 0, pick: 0 })
  }

  var next: Size = 0
  while next < arrivals.size {
    from = arrivals[next].passage
    for pick, target in links.from(from) {
      // The type's claims hold for the choices that have been tried so far.
      invariant are_arrivals(arrivals, arrival_at, links, origin, is_avoided)
      invariant are_in_order(arrivals, next, pick)
      invariant has_tried(arrivals, arrival_at, links, is_avoided, next, pick)

      if is_avoided[target] or arrival_at[target] is not none { continue }

      arrival_at[target] = arrivals.size
      arrivals.push(Arrival { passage: target, previous: next, pick })
    }

    next += 1
  }

  Shortest {
    links: proof_only(links),
    origin,
    is_avoided: proof_only(is_avoided),
    arrivals,
    arrival_at,
  }
}

pub fn Shortest.reaches(self, goal: [Size]) -> Bool {
  claim result == any route: List<Size> { arrives(@links, @origin, @is_avoided, route, goal) }

  @first_arrival(goal) is not none
}

// Returns the best route to any of these passages.
pub fn Shortest.route_to(self, goal: [Size]) -> List<Size>? {
  claim is_best(@links, @origin, @is_avoided, goal, result)

  var at = try @first_arrival(goal), picks = List<Size>()
  spec last = at
  while at > 0 {
    invariant at < @arrivals.size
      and route_of(@arrivals, at) + picks.reversed() == route_of(@arrivals, last)

    picks.push(@arrivals[at].pick)
    at = @arrivals[at].previous
  }

  picks.reversed()
}

fn Shortest.first_arrival(self, goal: [Size]) -> Size? {
  claim has_best_route(self, goal, result)

  first = goal.filter_map(passage => @arrival_at[passage]).min()
  proof first_is_best(self, goal, first)
  first
}
