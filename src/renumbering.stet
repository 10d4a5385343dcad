// Renumbering the passages never changes the findings, where each cut-off part begins and what's
// behind it, or the choices that a route takes. A book keeps its passages in order of their
// numbers, so all that new numbers can do is move them. This module is only a proof.
import ./best_routes { arrives, end_of, is_best, target_of }
import ./bits { is_set }
import ./book { Book }
import ./findings { Findings }
import ./loops { Loop }
import ./mistakes {
  are_together, is_behind, is_dead_end, is_entrance, is_head, is_on_loop_with_no_way_in, is_stuck,
  is_trapped,
}
import ./reach { leads, offers }
import ./shortest { Shortest }

// `after` is `before`, with each passage p moved to `moves[p]`. `backs` moves them back.
pub spec fn is_renumbered(before: Book, after: Book, moves: [Size], backs: [Size]) -> Bool {
  moves.size == before.numbers.size == after.numbers.size == backs.size
    and (every at, moved in moves { backs.get(moved) == at })
    and (every moved, at in backs { moves.get(at) == moved })
    and moves[before.start] == after.start
    and (every at, moved in moves { is_ending(before, at) == is_ending(after, moved) })
    and every from, moved_from in moves {
      every to, moved_to in moves {
        offers(before.links, from, to) == offers(after.links, moved_from, moved_to)
      }
    }
}

spec fn is_ending(book: Book, at: Int) -> Bool {
  any ending in book.endings { ending == at }
}

spec fn is_moved(before: [Size], after: [Size], moves: [Size]) -> Bool {
  every at, moved in moves { before.has(at) == after.has(moved) }
}

spec fn has_moved_loop(loops: [Loop], trap: Loop, moves: [Size]) -> Bool {
  any other in loops {
    is_moved(trap.passages, other.passages, moves)
      and is_moved(trap.entrances, other.entrances, moves)
  }
}

pub proof fn changes_no_finding(before: Findings, after: Findings, moves: [Size], backs: [Size]) {
  require is_renumbered(before.book, after.book, moves, backs)
  claim is_moved(before.unreachable, after.unreachable, moves)
  claim is_moved(before.dead_ends, after.dead_ends, moves)
  claim is_moved(before.doomed, after.doomed, moves)
  claim every trap in before.loops { has_moved_loop(after.loops, trap, moves) } by {
    keeps_loop(before, after, moves, backs, trap)
  }

  claim every trap in after.loops { has_moved_loop(before.loops, trap, backs) } by {
    keeps_loop(after, before, backs, moves, trap)
  }

  claim before.has_mistakes() == after.has_mistakes()
  claim every at, moved in moves {
    every ending, moved_ending in moves {
      before.open_endings.is_open(at, ending) == after.open_endings.is_open(moved, moved_ending)
    }
  } by {
    before.open_endings.are_exact(at, ending)
  }

  keeps_reach(before.book, after.book, moves, backs)
  keeps_kinds(before.book, after.book, moves, backs)
}

proof fn still_leads(before: Book, after: Book, moves: [Size], backs: [Size], from: Int, to: Int) {
  require is_renumbered(before, after, moves, backs)
  require 0 <= from < moves.size, 0 <= to < moves.size, leads(before.links, from, to)
  claim leads(after.links, moves[from], moves[to])

  prove every a in 0..moves.size {
    every b in 0..moves.size {
      if leads(after.links, moves[from], moves[a]) and offers(before.links, a, b) {
        leads(after.links, moves[from], moves[b])
      }
    }
  } by {
    reach.leads_one_further(after.links, moves[from], moves[a], moves[b])
  }

  reach.stays_inside(before.links, from, to, at => {
    moves.get(at) is some(moved) and leads(after.links, moves[from], moved)
  })
}

proof fn keeps_reach(before: Book, after: Book, moves: [Size], backs: [Size]) {
  require is_renumbered(before, after, moves, backs)
  claim every from, moved_from in moves {
    every to, moved_to in moves {
      leads(before.links, from, to) == leads(after.links, moved_from, moved_to)
    }
  } by {
    if leads(before.links, from, to) {
      still_leads(before, after, moves, backs, from, to)
    } else {
      still_leads(after, before, backs, moves, moved_from, moved_to)
    }
  }
}

proof fn keeps_kinds(before: Book, after: Book, moves: [Size], backs: [Size]) {
  require is_renumbered(before, after, moves, backs)
  claim every at, moved in moves {
    is_stuck(before, at) == is_stuck(after, moved)
      and is_dead_end(before, at) == is_dead_end(after, moved)
      and is_trapped(before, at) == is_trapped(after, moved)
  } by {
    keeps_kind(before, after, moves, backs, at)
    keeps_kind(after, before, backs, moves, moved)
  }
}

proof fn keeps_kind(before: Book, after: Book, moves: [Size], backs: [Size], at: Int) {
  require is_renumbered(before, after, moves, backs), 0 <= at < moves.size
  claim if is_stuck(before, at) { is_stuck(after, moves[at]) }
  claim if is_dead_end(before, at) { is_dead_end(after, moves[at]) }
  claim if is_trapped(before, at) { is_trapped(after, moves[at]) }

  keeps_reach(before, after, moves, backs)
  prove every ending in after.endings {
    is_ending(before, backs[ending])
      and leads(before.links, at, backs[ending]) == leads(after.links, moves[at], ending)
  }
}

proof fn keeps_loop(before: Findings, after: Findings, moves: [Size], backs: [Size], trap: Loop) {
  require is_renumbered(before.book, after.book, moves, backs), before.loops.has(trap)
  claim has_moved_loop(after.loops, trap, moves)

  first = trap.passages[0]
  keeps_reach(before.book, after.book, moves, backs)
  keeps_kinds(before.book, after.book, moves, backs)
  prove is_trapped(before.book, first) and is_trapped(after.book, moves[first])
  if after.loops.first_where(other => other.passages.has(moves[first])) is some(other) {
    lowest = other.passages[0]
    prove are_together(after.book, lowest, moves[first])
    prove every at, moved in moves {
      are_together(before.book, first, at) == are_together(after.book, lowest, moved)
    } by {
      share_a_loop(after.book, lowest, moves[first], moved)
    }

    prove every at, moved in moves {
      is_entrance(before.book, first, at) == is_entrance(after.book, lowest, moved)
    }

    prove is_moved(trap.passages, other.passages, moves)
    prove is_moved(trap.entrances, other.entrances, moves)
  }
}

proof fn share_a_loop(book: Book, first: Int, second: Int, other: Int) {
  require are_together(book, first, second)
  claim are_together(book, first, other) == are_together(book, second, other)

  if are_together(book, first, other) { reach.leads_through(book.links, second, first, other) }
}

// `CutOff` is proved to give just the passages that these words describe.
pub proof fn changes_no_head(before: Book, after: Book, moves: [Size], backs: [Size]) {
  require is_renumbered(before, after, moves, backs)
  claim every at, moved in moves { is_head(before, at) == is_head(after, moved) }

  keeps_reach(before, after, moves, backs)
}

pub proof fn changes_no_loop_with_no_way_in(
  before: Book,
  after: Book,
  moves: [Size],
  backs: [Size],
) {
  require is_renumbered(before, after, moves, backs)
  claim every at, moved in moves {
    is_on_loop_with_no_way_in(before, at) == is_on_loop_with_no_way_in(after, moved)
  } by {
    keeps_no_way_in(before, after, moves, backs, at)
    keeps_no_way_in(after, before, backs, moves, moved)  // The way back is a renumbering too.
  }
}

// This covers which passages a loop has, and what's behind a loop or a head.
pub proof fn changes_nothing_behind(before: Book, after: Book, moves: [Size], backs: [Size]) {
  require is_renumbered(before, after, moves, backs)
  claim every origin, moved_origin in moves {
    every at, moved in moves {
      are_together(before, origin, at) == are_together(after, moved_origin, moved)
        and is_behind(before, origin, at) == is_behind(after, moved_origin, moved)
    }
  }

  keeps_reach(before, after, moves, backs)
}

proof fn keeps_no_way_in(before: Book, after: Book, moves: [Size], backs: [Size], at: Int) {
  require is_renumbered(before, after, moves, backs), 0 <= at < moves.size
  claim if is_on_loop_with_no_way_in(before, at) { is_on_loop_with_no_way_in(after, moves[at]) }

  keeps_reach(before, after, moves, backs)
  prove every moved, from in backs {
    if is_entrance(after, moves[at], moved) { is_entrance(before, at, from) }
  }
}

// `after` is the same search as `before`, with each passage p moved to `moves[p]`. A passage keeps
// its choices in their order.
pub spec fn is_moved_search(before: Shortest, after: Shortest, moves: [Size]) -> Bool {
  moves.size == before.is_avoided.size
    and moves.get(before.origin) == after.origin
    and every at, moved in moves {
      after.is_avoided.get(moved) == before.is_avoided[at] and every pick: Size {
        target_of(after.links, moved, pick) == moved_to(moves, target_of(before.links, at, pick))
      }
    }
}

spec fn moved_to(moves: [Size], passage: Int?) -> Int? { Int(try moves.get(try passage)) }

// The two answers are what `Shortest.route_to` is proved to return.
pub proof fn changes_no_route(
  before: Shortest,
  after: Shortest,
  moves: [Size],
  goal: [Size],
  moved_goal: [Size],
  answer: List<Size>?,
  moved_answer: List<Size>?,
) {
  require is_moved_search(before, after, moves), is_moved(goal, moved_goal, moves)
  require is_best(before.links, before.origin, before.is_avoided, goal, answer)
  require is_best(after.links, after.origin, after.is_avoided, moved_goal, moved_answer)
  claim answer == moved_answer

  prove every route: List<Size> {
    arrives(before.links, before.origin, before.is_avoided, route, goal)
      == arrives(after.links, after.origin, after.is_avoided, route, moved_goal)
  } by {
    keeps_end(before, after, moves, route)
  }
}

proof fn keeps_end(before: Shortest, after: Shortest, moves: [Size], route: [Size]) {
  require is_moved_search(before, after, moves)
  decreases route.size
  claim end_of(after.links, after.origin, after.is_avoided, route)
    == moved_to(moves, end_of(before.links, before.origin, before.is_avoided, route))

  if route.size > 0 { keeps_end(before, after, moves, route[..route.size - 1]) }
}
