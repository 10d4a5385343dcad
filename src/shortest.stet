// Finds the best route from one passage to every other, by one breadth-first search.
//
// A route is a list of picks. Each is the position of a choice among those of the passage that the
// reader has got to, so a route doesn't depend on how the passages are numbered.
import ./links { Links }

// The search came to `passage` by this pick from that of the `previous` arrival.
data Arrival { passage: Size, previous: Size, pick: Size }

// Passages are searched in the order of their arrivals, and their choices in the order written. So
// the better a passage's best route is, the earlier its arrival.
pub type Shortest {
  pub readonly origin: Size,
  arrivals: List<Arrival>,  // The first is at the origin.
  arrival_at: List<Size?>,  // for each passage
}

pub fn Shortest.new(links: Links, origin: Size, is_avoided: [Bool]) -> Shortest {
  require origin < links.passage_count(), is_avoided.size == links.passage_count()

  var arrivals = List<Arrival>(), arrival_at = List<Size?>.filled(is_avoided.size, none)
  if not is_avoided[origin] {
    arrival_at[origin] = 0
    arrivals.push(Arrival { passage: origin, previous: 0, pick: 0 })
  }

  var next: Size = 0
  while next < arrivals.size {
    for pick, target in links.from(arrivals[next].passage) {
      if is_avoided[target] or arrival_at[target] is not none { continue }

      arrival_at[target] = arrivals.size
      arrivals.push(Arrival { passage: target, previous: next, pick })
    }

    next += 1
  }

  Shortest { origin, arrivals, arrival_at }
}

pub fn Shortest.reaches(self, goal: [Size]) -> Bool {
  goal.any(passage => @arrival_at[passage] is not none)
}

// Returns the best route to any of these passages.
pub fn Shortest.route_to(self, goal: [Size]) -> List<Size>? {
  var at = try goal.filter_map(passage => @arrival_at[passage]).min(), picks = List<Size>()
  while at > 0 {
    picks.push(@arrivals[at].pick)
    at = @arrivals[at].previous
  }

  picks.reversed()
}
