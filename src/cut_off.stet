// Finds where each cut-off part of a book begins, and what's behind it. This isn't among the
// findings, since `route` shares those and has no use for it.
part proofs/cut_off

import ./bits { is_set }
import ./book { Book, ascends }
import ./findings { Findings }
import ./links { Links, holds }
import ./loops { Loop, are_by_lowest }
import ./mistakes {
  are_together, is_behind, is_entrance, is_head, is_on_loop_with_no_way_in, is_unreachable,
  has_exactly,
}
import ./pivots { Pivots }
import ./reach { leads, leads_after_choice, offers }

// Here an unreachable passage is known by its index in `passages`, and a set of them is a row. No
// other passage leads to one, so the rest of the book is never searched.
pub type CutOff {
  pub readonly book: read Book,
  pub readonly passages: [Size],
  pub readonly heads: List<Size>,
  links: Links,  // the choices from one of them to another
}
  claim has_exactly(@passages, @book.numbers.size, at => is_unreachable(@book, at))
  // Every head is here and no other passage, in ascending order.
  claim has_exactly(
    @heads,
    @passages.size,
    i => @passages.get(i) is some(at) and is_head(@book, at),
  )
  claim are_links_among(@links, @book.links, @passages)

pub fn CutOff.of(findings: Findings) -> CutOff {
  claim result.book == findings.book

  links = links_among(findings.book.links, findings.unreachable)
  proof heads_are_unoffered(findings.book, findings.unreachable, links)
  CutOff { book: findings.book, passages: findings.unreachable, heads: unoffered(links), links }
}

pub fn CutOff.loops_with_no_way_in(self) -> List<Loop> {
  // Every such loop is here, once and whole, in order of their lowest passages, and no other.
  claim every group in result { @is_loop_with_no_way_in(group.passages) }
  claim every index, at in @passages {
    is_on_loop_with_no_way_in(@book, at) == any group in result { group.passages.has(index) }
  }

  claim are_by_lowest(result)

  // No unreachable passage is left out of the report.
  claim every index in 0..@passages.size { @is_listed(result, index) } by {
    leaves_none_out(self, result, index)
  }

  pivots = Pivots.of(@links)
  members = on_loops_with_no_way_in(@links, pivots)
  groups = loops.grouped(pivots, members).loops
  proof groups_have_no_way_in(self, pivots, members, groups)
  groups
}

pub spec fn CutOff.is_loop_with_no_way_in(self, members: [Size]) -> Bool {
  members.first() is some(first)
    and @passages.get(first) is some(member)
    and is_on_loop_with_no_way_in(@book, member)
    and has_exactly(members, @passages.size, i => {
      @passages.get(i) is some(at) and are_together(@book, member, at)
    })
}

spec fn CutOff.is_listed(self, groups: [Loop], index: Int) -> Bool {
  (any head in @heads { head == index or @has_behind(head, index) }) or any group in groups {
    group.passages.has(index)
      or (group.passages.first() is some(first) and @has_behind(first, index))
  }
}

// Returns what's behind a head or a loop with no way in, given its passages, or none if nothing is.
// Many of them may share much of a book, so their rows aren't kept.
pub fn CutOff.behind(self, origin: [Size]) -> List<u64>? {
  proved require @is_origin(origin)
  claim match result {
    some(row) => row.size == bits.narrow_width(@passages.size)
      and not bits.is_empty(row)
      and every i: Int { is_set(row, i) == @has_behind(origin[0], i) }
    none => every i in 0..@passages.size { not @has_behind(origin[0], i) }
  }

  proof beyond_is_behind(self, origin)
  first = origin[0]
  if @links.from(first).is_empty() { return none }

  var row = beyond(@links, first)
  spec found = row
  for done, member in origin {
    invariant every i: Int {
      is_set(row, i) == (is_set(found, i) and every k in 0..done { origin[k] != i })
    }

    bits.unset(edit row, member)
  }

  // If anything is behind it, one of its own choices goes there. That saves reading the row.
  for member in origin {
    if @links.from(member).any(to => bits.has(row, to)) { return row }
  }

  proof goes_nowhere_else(@links, origin)
  none
}

// A cut-off part begins with these passages, which are one head or a whole loop with no way in.
pub spec fn CutOff.is_origin(self, origin: [Size]) -> Bool {
  (origin.size == 1 and @heads.has(origin[0])) or @is_loop_with_no_way_in(origin)
}

pub spec fn CutOff.has_behind(self, member: Int, index: Int) -> Bool {
  @passages.get(member) is some(from)
    and @passages.get(index) is some(at)
    and is_behind(@book, from, at)
}

// Returns each passage that has a choice to another of its pivot, if that pivot has no entrance.
fn on_loops_with_no_way_in(links: Links, pivots: Pivots) -> List<Size> {
  proved require pivots.links == links
  claim has_exactly(result, links.passage_count(), at => is_in_pivot_with_no_way_in(pivots, at))

  var found = List<Size>()
  for at, pivot in pivots.of_passage {
    proof shared_pivot_is_offered(pivots, at, pivot)
    is_on_loop = links.from(at).any(to => to != at and pivots.of_passage[to] == pivot)
    if is_on_loop and not pivots.entrances.has_any(pivot) { found.push(at) }
  }

  found
}

fn links_among(links: Links, passages: [Size]) -> Links {
  proved require ascends(passages)
  claim are_links_among(result, links, passages)

  var choices = List<List<Size>>()
  for done, from in passages {
    invariant choices.size == done
    invariant every i, list in choices { are_others_offered(list, links, passages, passages[i]) }

    choices.push(others_offered(links, passages, from))
  }

  Links.of(choices)
}

// Returns the indexes of the other passages in the list that `from` has a choice to.
fn others_offered(links: Links, passages: [Size], from: Size) -> List<Size> {
  proved require ascends(passages)
  claim are_others_offered(result, links, passages, from)

  var found = List<Size>()
  for done, to in links.from(from) {
    invariant every index, at in passages {
      found.has(index)
        == (at != from and any choice in links.starts[from]..links.starts[from] + done {
          links.targets[choice] == at
        })
    }

    index = passages.partition_point(at => at < to)
    if to != from and passages.get(index) == Size(to) { found.push(index) }
  }

  found
}

fn unoffered(links: Links) -> List<Size> {
  claim has_exactly(result, links.passage_count(), at => is_unoffered(links, at))

  var is_offered = List.filled(links.passage_count(), false), found = List<Size>()
  for done, to in links.targets {
    invariant every at, flag in is_offered {
      flag == any choice in 0..done { links.targets[choice] == at }
    }

    is_offered[to] = true
  }

  for at in 0..is_offered.size {
    if not is_offered[at] { found.push(at) }
  }

  found
}

// Returns a row of the passages that `origin` leads to by one choice or more. As a `simd` function
// it isn't inlined into the report's code, where its loop is slower.
simd fn beyond(links: Links, origin: Size) -> List<u64> {
  claim result.size == bits.narrow_width(links.passage_count())
  claim every at: Int { is_set(result, at) == is_beyond(links, origin, at) }

  var row = bits.narrow_row(links.passage_count()), pending: List<Size> = [origin]
  while not pending.is_empty() {
    // The search has found nothing wrong.
    invariant every at: Int {
      if is_set(row, at) { is_beyond(links, origin, at) }
    }

    invariant every at in pending { at == origin or is_set(row, at) }

    // It has dropped no choice.
    invariant every at in 0..links.passage_count() {
      if at == origin or is_set(row, at) { pending.has(at) or is_searched(links, row, at) }
    }

    from = pending.remove(pending.size - 1)
    proof goes_further(links, origin, from)
    for done, to in links.from(from) {
      invariant every at in 0..links.passage_count() {
        if at == origin or is_set(row, at) {
          at == from or pending.has(at) or is_searched(links, row, at)
        }
      }

      invariant every choice in links.starts[from]..links.starts[from] + done {
        is_set(row, links.targets[choice])
      }

      if bits.has(row, to) { continue }

      bits.set(edit row, to)
      pending.push(to)
    }
  }

  proof misses_nothing(links, origin, at => is_set(row, at))
  row
}
