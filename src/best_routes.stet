// What the best route to a goal is. Only claims use this module.
//
// A route is a list of picks. Each is the position of a choice among those of the passage that the
// reader has got to, so a route doesn't depend on how the passages are numbered.
import ./links { Links }
import ./reach { is_passage }

// Where a choice goes, if the passage has that many.
pub spec fn target_of(links: Links, from: Int, pick: Int) -> Int? {
  if not is_passage(links, from) { return none }

  choice = links.starts[from] + pick
  if pick >= 0 and choice < links.starts[from + 1] { Int(links.targets[choice]) } else { none }
}

// Where a route ends, if it's made of the book's choices and has no avoided passage in it.
pub spec fn end_of(links: Links, origin: Int, is_avoided: [Bool], route: [Size]) -> Int? {
  end = if route.last() is some(pick) {
    try target_of(links, try end_of(links, origin, is_avoided, route[..route.size - 1]), pick)
  } else {
    origin
  }

  if is_avoided.get(end) == false { end } else { none }
}

pub spec fn arrives(
  links: Links,
  origin: Int,
  is_avoided: [Bool],
  route: [Size],
  goal: [Size],
) -> Bool {
  end_of(links, origin, is_avoided, route) is some(end) and any at in goal { at == end }
}

// It has fewer choices, or as many and the earlier one where they first differ.
pub spec fn is_better(route: [Size], other: [Size]) -> Bool {
  route.size < other.size
    or route.size == other.size
      and any at in 0..route.size { route[..at] == other[..at] and route[at] < other[at] }
}

pub spec fn is_as_good(route: [Size], other: [Size]) -> Bool {
  route == other or is_better(route, other)
}

// The answer is the best route to the goal, and is none only if there's no route.
pub spec fn is_best(
  links: Links,
  origin: Int,
  is_avoided: [Bool],
  goal: [Size],
  answer: List<Size>?,
) -> Bool {
  (if answer is some(route) { arrives(links, origin, is_avoided, route, goal) })
    and every other: List<Size> {
      if arrives(links, origin, is_avoided, other, goal) {
        answer is some(route) and is_as_good(route, other)
      }
    }
}

pub proof fn better_is_transitive(first: [Size], second: [Size], third: [Size]) {
  require is_better(first, second), is_better(second, third)
  claim is_better(first, third)
}
