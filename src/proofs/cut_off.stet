// Why a search among the unreachable passages finds what a search of the whole book would.
part of cut_off

// `among` has just the choices that go from one of the passages to another, by their indexes.
spec fn are_links_among(among: Links, links: Links, passages: [Size]) -> Bool {
  among.starts.size == passages.size + 1 and every i, from in passages {
    every j, to in passages { offers(among, i, j) == (i != j and offers(links, from, to)) }
  }
}

spec fn are_others_offered(list: [Size], links: Links, passages: [Size], from: Int) -> Bool {
  every j, to in passages { list.has(j) == (to != from and offers(links, from, to)) }
}

spec fn is_unoffered(links: Links, at: Int) -> Bool {
  every from in 0..links.starts.size - 1 { not offers(links, from, at) }
}

proof fn heads_are_unoffered(book: Book, passages: [Size], among: Links) {
  require has_exactly(passages, book.numbers.size, at => is_unreachable(book, at))
  require are_links_among(among, book.links, passages)
  claim every i, at in passages { is_head(book, at) == is_unoffered(among, i) } by {
    prove every from in 0..book.numbers.size {
      if offers(book.links, from, at) { passages.has(from) }
    } by {
      if not is_unreachable(book, from) {
        reach.leads_one_further(book.links, book.start, from, at)
      }
    }
  }
}

spec fn is_beyond(links: Links, origin: Size, at: Int) -> Bool {
  0 <= at < links.starts.size - 1 and leads_after_choice(links, origin, at)
}

// The row has all that `from` offers.
spec fn is_searched(links: Links, row: [u64], from: Int) -> Bool {
  every to in 0..links.starts.size - 1 {
    if offers(links, from, to) { is_set(row, to) }
  }
}

proof fn goes_further(links: Links, origin: Size, from: Size) {
  require from == origin or is_beyond(links, origin, from)
  claim every to in 0..links.starts.size - 1 {
    if offers(links, from, to) { is_beyond(links, origin, to) }
  } by {
    prove every next in 0..links.starts.size - 1 {
      if leads(links, next, from) { leads(links, next, to) }
    } by {
      reach.leads_one_further(links, next, from, to)
    }
  }
}

proof fn misses_nothing(links: Links, origin: Size, is_found: fn(Int) -> Bool) {
  require every from in 0..links.starts.size - 1 {
    every to in 0..links.starts.size - 1 {
      if (from == origin or is_found(from)) and offers(links, from, to) { is_found(to) }
    }
  }

  claim every at in 0..links.starts.size - 1 {
    if is_beyond(links, origin, at) { is_found(at) }
  } by {
    prove every next in 0..links.starts.size - 1 {
      if is_found(next) and leads(links, next, at) { is_found(at) }
    } by {
      reach.stays_inside(links, next, at, is_found)
    }
  }
}

proof fn leads_in_book(cut_off: CutOff, from: Int, to: Int) {
  require 0 <= from < cut_off.passages.size, 0 <= to < cut_off.passages.size
  require leads(cut_off.links, from, to)
  claim leads(cut_off.book.links, cut_off.passages[from], cut_off.passages[to])

  (whole, passages) = (cut_off.book.links, cut_off.passages)
  prove every i, a in passages {
    every j, b in passages {
      if leads(whole, passages[from], a) and offers(cut_off.links, i, j) {
        leads(whole, passages[from], b)
      }
    }
  } by {
    reach.leads_one_further(whole, passages[from], a, b)
  }

  reach.stays_inside(cut_off.links, from, to, i => {
    passages.get(i) is some(at) and leads(whole, passages[from], at)
  })
}

// A route that comes to a reachable passage never gets back to an unreachable one.
proof fn leads_in_cut_off(cut_off: CutOff, from: Int, to: Int) {
  require 0 <= from < cut_off.passages.size, 0 <= to < cut_off.passages.size
  require leads(cut_off.book.links, cut_off.passages[from], cut_off.passages[to])
  claim leads(cut_off.links, from, to)

  book = cut_off.book
  reach.leads_to_itself(cut_off.links, from)
  prove every a in 0..book.numbers.size {
    every b in 0..book.numbers.size {
      if is_on_the_way(cut_off, from, a) and offers(book.links, a, b) {
        is_on_the_way(cut_off, from, b)
      }
    }
  } by {
    if not is_unreachable(book, a) {
      reach.leads_one_further(book.links, book.start, a, b)
    } else {
      prove every i, at in cut_off.passages {
        every j, next in cut_off.passages {
          if at == a and next == b { leads(cut_off.links, from, j) }
        }
      }
    }
  }

  reach.stays_inside(book.links, cut_off.passages[from], cut_off.passages[to], at => {
    is_on_the_way(cut_off, from, at)
  })
}

// `at` is reachable, or `from` leads to it among the unreachable passages.
spec fn is_on_the_way(cut_off: CutOff, from: Int, at: Int) -> Bool {
  every i, other in cut_off.passages {
    if other == at { leads(cut_off.links, from, i) }
  }
}

// The passage shares its pivot with another, and that pivot has no entrance.
spec fn is_in_pivot_with_no_way_in(pivots: Pivots, at: Int) -> Bool {
  pivots.of_passage.get(at) is some(pivot)
    and pivots.entrances.into(pivot).is_empty()
    and any other, its_pivot in pivots.of_passage { other != at and its_pivot == pivot }
}

// A passage that shares its pivot has a choice to another passage of it.
proof fn shared_pivot_is_offered(pivots: Pivots, at: Int, pivot: Int) {
  require pivots.of_passage.get(at) == pivot

  spec is_offered = any to, its_pivot in pivots.of_passage {
    to != at and its_pivot == pivot and offers(pivots.links, at, to)
  }

  claim every other, its_pivot in pivots.of_passage {
    if other != at and its_pivot == pivot { is_offered }
  } by {
    pivots.are_in_order(at, other)  // So `at` leads to `other`, but not by an earlier pivot.
    if not is_offered {
      reach.stays_inside(pivots.links, at, other, to => {
        to == at or (pivots.of_passage.get(to) is some(earlier) and earlier < pivot)
      })
    }
  }
}

proof fn groups_have_no_way_in(cut_off: CutOff, pivots: Pivots, members: [Size], groups: [Loop]) {
  require pivots.links == cut_off.links, loops.are_groups(groups, pivots, members)
  require has_exactly(members, cut_off.passages.size, at => is_in_pivot_with_no_way_in(pivots, at))
  claim every group in groups { cut_off.is_loop_with_no_way_in(group.passages) }
  claim every index, at in cut_off.passages {
    is_on_loop_with_no_way_in(cut_off.book, at) == any group in groups { group.passages.has(index) }
  }

  pivots_are_loops(cut_off, pivots)
  pivots_show_no_way_in(cut_off, pivots)
  prove every group in groups { group.is_whole_pivot(pivots) }
}

proof fn reach_agrees(cut_off: CutOff) {
  claim every i, from in cut_off.passages {
    every j, to in cut_off.passages {
      leads(cut_off.links, i, j) == leads(cut_off.book.links, from, to)
    }
  } by {
    if leads(cut_off.links, i, j) { leads_in_book(cut_off, i, j) }
    if leads(cut_off.book.links, from, to) { leads_in_cut_off(cut_off, i, j) }
  }
}

proof fn pivots_are_loops(cut_off: CutOff, pivots: Pivots) {
  require pivots.links == cut_off.links
  claim every i, first in cut_off.passages {
    every j, second in cut_off.passages {
      (pivots.of_passage[i] == pivots.of_passage[j]) == are_together(cut_off.book, first, second)
    }
  } by {
    pivots.are_in_order(i, j)
  }

  reach_agrees(cut_off)
}

proof fn pivots_show_no_way_in(cut_off: CutOff, pivots: Pivots) {
  require pivots.links == cut_off.links
  claim every i, at in cut_off.passages {
    is_in_pivot_with_no_way_in(pivots, i) == is_on_loop_with_no_way_in(cut_off.book, at)
  } by {
    if is_in_pivot_with_no_way_in(pivots, i) { has_no_way_in(cut_off, pivots, i) }
    if is_on_loop_with_no_way_in(cut_off.book, at) { has_no_entrance(cut_off, pivots, i) }
  }
}

proof fn has_no_way_in(cut_off: CutOff, pivots: Pivots, index: Int) {
  require pivots.links == cut_off.links, is_in_pivot_with_no_way_in(pivots, index)
  claim is_on_loop_with_no_way_in(cut_off.book, cut_off.passages[index])

  (book, member) = (cut_off.book, cut_off.passages[index])
  pivots_are_loops(cut_off, pivots)
  sources_are_cut_off(cut_off, index)  // So the pivots have seen every way in.
  prove every from in 0..book.numbers.size {
    every to in 0..book.numbers.size {
      if offers(book.links, from, to) and are_together(book, member, to) {
        are_together(book, member, from)
      }
    }
  } by {
    prove cut_off.passages.has(from) and cut_off.passages.has(to)
  }
}

proof fn has_no_entrance(cut_off: CutOff, pivots: Pivots, index: Int) {
  require pivots.links == cut_off.links, 0 <= index < cut_off.passages.size
  require is_on_loop_with_no_way_in(cut_off.book, cut_off.passages[index])
  claim is_in_pivot_with_no_way_in(pivots, index)

  pivot = pivots.of_passage[index]
  pivots_are_loops(cut_off, pivots)
  sources_are_cut_off(cut_off, index)
  if pivots.entrances.into(pivot).first() is some(source) {
    reach.leads_through(cut_off.links, source, pivots.roots[pivot], index)
    leads_in_book(cut_off, source, index)
    only_members_lead_in(cut_off.book, cut_off.passages[index], cut_off.passages[source])
  }
}

// Whatever leads to an unreachable passage is unreachable too.
proof fn sources_are_cut_off(cut_off: CutOff, index: Int) {
  require 0 <= index < cut_off.passages.size

  spec book = cut_off.book
  claim every from in 0..book.numbers.size {
    if leads(book.links, from, cut_off.passages[index]) { cut_off.passages.has(from) }
  } by {
    if not is_unreachable(book, from) {
      reach.leads_through(book.links, book.start, from, cut_off.passages[index])
    }
  }
}

proof fn only_members_lead_in(book: Book, member: Int, from: Int) {
  require is_on_loop_with_no_way_in(book, member), leads(book.links, from, member)
  claim are_together(book, member, from)

  if not are_together(book, member, from) {
    reach.stays_inside(book.links, from, member, at => not are_together(book, member, at))
  }
}

proof fn beyond_is_behind(cut_off: CutOff, origin: [Size]) {
  require cut_off.is_origin(origin)
  claim every i in 0..cut_off.passages.size {
    cut_off.has_behind(origin[0], i)
      == (leads_after_choice(cut_off.links, origin[0], i) and not origin.has(i))
  } by {
    if cut_off.heads.has(origin[0]) {
      mistakes.head_is_alone(cut_off.book, cut_off.passages[origin[0]], cut_off.passages[i])
    }

    if cut_off.has_behind(origin[0], i) {
      reach.has_first_choice(cut_off.links, origin[0], i)
    } else {
      prove every next in 0..cut_off.passages.size {
        if offers(cut_off.links, origin[0], next) and leads(cut_off.links, next, i) {
          leads(cut_off.links, origin[0], i)
        }
      } by {
        reach.leads_through(cut_off.links, origin[0], next, i)
      }
    }
  }

  reach_agrees(cut_off)
}

// If no choice that a search from the first member takes leaves the members, it finds no others.
proof fn goes_nowhere_else(links: Links, members: [Size]) {
  require not members.is_empty()
  require every from in members {
    every to in 0..links.starts.size - 1 {
      if offers(links, from, to) and is_beyond(links, members[0], to) { members.has(to) }
    }
  }

  claim every at in 0..links.starts.size - 1 {
    if is_beyond(links, members[0], at) { members.has(at) }
  }

  first = members[0]
  prove every from in members {
    every to in 0..links.starts.size - 1 {
      if (from == first or is_beyond(links, first, from)) and offers(links, from, to) {
        is_beyond(links, first, to)
      }
    }
  } by {
    goes_further(links, first, from)
  }

  misses_nothing(links, first, at => is_beyond(links, first, at) and members.has(at))
}

proof fn leaves_none_out(cut_off: CutOff, groups: [Loop], index: Int) {
  require 0 <= index < cut_off.passages.size
  require every group in groups { cut_off.is_loop_with_no_way_in(group.passages) }
  require every i, at in cut_off.passages {
    is_on_loop_with_no_way_in(cut_off.book, at) == any group in groups { group.passages.has(i) }
  }

  claim cut_off.is_listed(groups, index)

  (book, passage) = (cut_off.book, cut_off.passages[index])
  has_an_origin(book, passage)
  prove every head in cut_off.heads {
    if leads(book.links, cut_off.passages[head], passage) { cut_off.is_listed(groups, index) }
  } by {
    mistakes.head_is_alone(book, cut_off.passages[head], passage)
  }

  prove every i, origin in cut_off.passages {
    every group in groups {
      if group.passages.has(i) and leads(book.links, origin, passage) {
        cut_off.is_listed(groups, index)
      }
    }
  } by {
    reach.leads_through(book.links, cut_off.passages[group.passages[0]], origin, passage)
  }
}

// A passage that's neither a head nor on a loop with no way in has an entrance, which fewer
// passages lead to.
proof fn has_an_origin(book: Book, at: Int) {
  require 0 <= at < book.numbers.size, is_unreachable(book, at)
  decreases source_count(book, at, book.numbers.size)
  claim any origin in 0..book.numbers.size { is_origin_of(book, origin, at) }

  (links, count) = (book.links, book.numbers.size)
  reach.leads_to_itself(links, at)
  prove every from in 0..count {
    if is_entrance(book, at, from) {
      any origin in 0..count { is_origin_of(book, origin, at) }
    }
  } by {
    prove every source in 0..count {
      if leads(links, source, from) { leads(links, source, at) }
    } by {
      reach.leads_through(links, source, from, at)
    }

    has_an_origin(book, from)
  }
}

spec fn is_origin_of(book: Book, origin: Int, at: Int) -> Bool {
  leads(book.links, origin, at)
    and (is_head(book, origin) or is_on_loop_with_no_way_in(book, origin))
}

// How many of the first `count` passages lead to `to`.
spec fn source_count(book: Book, to: Int, count: Int) -> Int {
  claim result >= 0

  if count <= 0 { return 0 }
  source_count(book, to, count - 1) + Int(leads(book.links, count - 1, to))
}
