// What it means for one passage to lead to another. All that's proved about the findings is said in
// these words, which share no code with the closure.
import ./links { Links }

pub spec fn is_passage(links: Links, at: Int) -> Bool { 0 <= at < links.starts.size - 1 }

// `from` has a choice that goes to `to`.
pub spec fn offers(links: Links, from: Int, to: Int) -> Bool {
  is_passage(links, from)
    and any choice in links.starts[from]..links.starts[from + 1] { links.targets[choice] == to }
}

// A reader who's at `from` can get to `to` by some number of choices, which may be none.
pub spec fn leads(links: Links, from: Int, to: Int) -> Bool {
  opaque

  any steps: Steps { leads_within(links, from, to, steps.count) }
}

spec data Steps { count: Int }

spec fn leads_within(links: Links, from: Int, to: Int, steps: Int) -> Bool {
  decreases steps

  if steps <= 0 { return from == to }
  from == to or any last in 0..links.starts.size - 1 {
    leads_within(links, from, last, steps - 1) and offers(links, last, to)
  }
}

pub proof fn leads_to_itself(links: Links, passage: Int) { claim leads(links, passage, passage) }

pub proof fn leads_one_further(links: Links, from: Int, last: Int, to: Int) {
  require leads(links, from, last), offers(links, last, to)
  claim leads(links, from, to)

  prove every steps: Steps {
    if leads_within(links, from, last, steps.count) { leads(links, from, to) }
  } by {
    leads_by_steps(links, from, to, Steps { count: max(steps.count, 0) + 1 })
  }
}

proof fn leads_by_steps(links: Links, from: Int, to: Int, steps: Steps) {
  require leads_within(links, from, to, steps.count)
  claim leads(links, from, to)
}

// No choice goes from a passage that's inside to one that isn't.
pub spec fn is_closed(links: Links, is_inside: fn(Int) -> Bool) -> Bool {
  every from in 0..links.starts.size - 1 {
    every to in 0..links.starts.size - 1 {
      if is_inside(from) and offers(links, from, to) { is_inside(to) }
    }
  }
}

// No route leaves a closed set. This is the way to prove something of all that a passage leads to.
pub proof fn stays_inside(links: Links, from: Int, to: Int, is_inside: fn(Int) -> Bool) {
  require is_closed(links, is_inside), is_inside(from), leads(links, from, to)
  claim is_inside(to)

  prove every steps: Steps {
    if leads_within(links, from, to, steps.count) { is_inside(to) }
  } by {
    stays_inside_within(links, from, to, steps.count, is_inside)
  }
}

proof fn stays_inside_within(
  links: Links,
  from: Int,
  to: Int,
  steps: Int,
  is_inside: fn(Int) -> Bool,
) {
  require is_closed(links, is_inside), is_inside(from)
  decreases steps
  claim if leads_within(links, from, to, steps) { is_inside(to) }

  if steps > 0 {
    prove every last in 0..links.starts.size - 1 {
      if leads_within(links, from, last, steps - 1) { is_inside(last) }
    } by {
      stays_inside_within(links, from, last, steps - 1, is_inside)
    }
  }
}

pub proof fn leads_by_choice(links: Links, from: Int, to: Int) {
  require offers(links, from, to)
  claim leads(links, from, to)

  leads_one_further(links, from, from, to)
}

pub proof fn leads_through(links: Links, from: Int, middle: Int, to: Int) {
  require leads(links, from, middle), leads(links, middle, to)
  claim leads(links, from, to)

  prove every a in 0..links.starts.size - 1 {
    every b in 0..links.starts.size - 1 {
      if leads(links, from, a) and offers(links, a, b) { leads(links, from, b) }
    }
  } by {
    leads_one_further(links, from, a, b)
  }

  stays_inside(links, middle, to, at => leads(links, from, at))
}

pub proof fn has_first_choice(links: Links, from: Int, to: Int) {
  require leads(links, from, to), from != to
  claim leads_after_choice(links, from, to)

  prove every a in 0..links.starts.size - 1 {
    every b in 0..links.starts.size - 1 {
      if (a == from or leads_after_choice(links, from, a)) and offers(links, a, b) {
        leads_after_choice(links, from, b)
      }
    }
  } by {
    prove every next in 0..links.starts.size - 1 {
      if leads(links, next, a) { leads(links, next, b) }
    } by {
      leads_one_further(links, next, a, b)
    }
  }

  stays_inside(links, from, to, at => at == from or leads_after_choice(links, from, at))
}

pub spec fn leads_after_choice(links: Links, from: Int, to: Int) -> Bool {
  any next in 0..links.starts.size - 1 { offers(links, from, next) and leads(links, next, to) }
}

// The plain search that the spec measures everything against. The command never runs it. Returns,
// for each passage, whether a reader who's at `from` can get there.
pub fn search(links: Links, from: Size) -> List<Bool> {
  require from < links.passage_count()
  claim result.size == links.passage_count()
  claim every to in 0..result.size { result[to] == leads(links, from, to) }

  var reached = List.filled(links.passage_count(), false), pending: List<Size> = [from]
  while not pending.is_empty() {
    // The search has found nothing wrong, and has dropped no choice.
    invariant every at in pending { leads(links, from, at) }
    invariant every at in 0..reached.size {
      every to in 0..reached.size {
        if reached[at] and offers(links, at, to) { reached[to] or pending.has(to) }
      }
    }

    passage = pending.remove(pending.size - 1)
    if reached[passage] { continue }

    reached[passage] = true
    prove every to in links.from(passage) { leads(links, from, to) } by {
      leads_one_further(links, from, passage, to)
    }

    pending.append(links.from(passage).map(to => Size(to)))
  }

  prove every to in 0..reached.size {
    if leads(links, from, to) { reached[to] }
  } by {
    stays_inside(links, from, to, at => reached.get(at) == true)
  }

  reached
}
