// The plain search that the spec measures everything against. It shares no code with the program.

// Returns, for each passage, whether a reader who's at `from` can get there.
pub fn reached_from(targets: [List<Size>], from: Size) -> List<Bool> {
  var reached = List.filled(targets.size, false), pending: List<Size> = [from]
  while pending.pop() is some(passage) {
    if reached[passage] { continue }
    reached[passage] = true
    pending.extend(targets[passage])
  }

  reached
}

// The same, for a reader who keeps out of the avoided passages.
pub fn reached_without(targets: [List<Size>], from: Size, avoided: [Size]) -> List<Bool> {
  if avoided.has(from) { return List.filled(targets.size, false) }
  reached_from(targets.map(choices => choices.filter(to => not avoided.has(to))), from)
}

// Returns the position of each choice on the best route to any of the goal's passages. It counts
// how far each passage is from the goal, and then always takes the first choice that gets nearer.
pub fn best_route(targets: [List<Size>], from: Size, avoided: [Size], goal: [Size]) -> List<Size>? {
  allowed = List.filled_by(targets.size, at => Size(at)).filter(at => not avoided.has(at))
  var within: List<List<Size>> = [allowed.filter(at => goal.has(at))]
  while not within[0].has(from) {
    wider = allowed.filter(at => within[0].has(at) or targets[at].any(to => within[0].has(to)))
    if wider == within[0] { return none }
    within.insert(0, wider)
  }

  var at = from, picks = List<Size>()
  for nearer in within[1..] {
    pick = targets[at].find_where(to => nearer.has(to)) else panic("one choice gets nearer")
    picks.push(pick)
    at = targets[at][pick]
  }

  picks
}

// Returns each passage, other than the first and the goal's own, whose loss would leave no route.
pub fn on_every_route(
  targets: [List<Size>],
  from: Size,
  avoided: [Size],
  goal: [Size],
) -> List<Size> {
  if not has_route(targets, from, avoided, goal) { return [] }

  List.filled_by(targets.size, at => Size(at)).filter(at => {
    at != from and not goal.has(at) and not has_route(targets, from, avoided + [at], goal)
  })
}

fn has_route(targets: [List<Size>], from: Size, avoided: [Size], goal: [Size]) -> Bool {
  reached = reached_without(targets, from, avoided)
  goal.any(at => reached[at])
}
