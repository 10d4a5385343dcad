// Finds where each cut-off part of a book begins, and what's behind it. This isn't among the
// findings, since `route` shares those and has no use for it.
part proofs/cut_off

import ./bits { is_set, word_bits }
import ./book { Book, ascends }
import ./findings { Findings }
import ./links { Links, holds }
import ./mistakes { is_behind, is_head, is_headless, is_unreachable, lists }
import ./routes { leads, leads_after_choice, offers }

// Here an unreachable passage is known by its index in `passages`, and a set of them is a row. No
// other passage leads to one, so the rest of the book is never searched.
pub type CutOff {
  pub readonly book: read Book,
  pub readonly passages: [Size],
  pub readonly heads: List<Size>,
  links: Links,  // the choices from one of them to another
}
  claim lists(@passages, @book.numbers.size, at => is_unreachable(@book, at))
  // Every head is here and no other passage, in ascending order.
  claim lists(@heads, @passages.size, i => @passages.get(i) is some(at) and is_head(@book, at))
  claim are_links_among(@links, @book.links, @passages)

pub fn CutOff.of(findings: Findings) -> CutOff {
  claim result.book == findings.book

  links = links_among(findings.book.links, findings.unreachable)
  proof heads_are_unoffered(findings.book, findings.unreachable, links)
  CutOff { book: findings.book, passages: findings.unreachable, heads: unoffered(links), links }
}

// Returns none if there's nothing behind this head. Many heads may share much of a book, so their
// rows aren't kept.
pub fn CutOff.behind(self, head: Size) -> List<u64>? {
  proved require @heads.has(head)
  claim match result {
    some(row) => row.size == @passages.size.ceil_div(word_bits)
      and not bits.is_empty(row)
      and every i: Int { is_set(row, i) == @has_behind(head, i) }
    none => every i in 0..@passages.size { not @has_behind(head, i) }
  }

  proof beyond_is_behind(self, head)
  if @links.from(head).is_empty() { return none }

  proof routes.leads_to_itself(@links, @links.from(head)[0])
  beyond(@links, [head])
}

pub spec fn CutOff.has_behind(self, head: Int, index: Int) -> Bool {
  @passages.get(head) is some(from)
    and @passages.get(index) is some(at)
    and is_behind(@book, from, at)
}

// Returns the unreachable passages that no head leads to, by their positions in the book. Each is
// on a loop that no choice enters, or behind one.
pub fn CutOff.headless(self) -> List<Size> {
  claim lists(result, @book.numbers.size, at => is_headless(@book, at))

  // No unreachable passage is left out of the report.
  claim every index, at in @passages {
    result.has(at) or any head in @heads { head == index or @has_behind(head, index) }
  }

  has_head = beyond(@links, @heads)
  is_a_head = bits.row_of(@heads, @passages.size)
  prove every index in 0..@passages.size {
    (is_set(has_head, index) or is_set(is_a_head, index))
      == any head in @heads { head == index or @has_behind(head, index) }
  } by {
    prove every head in @heads {
      leads_after_choice(@links, head, index) == @has_behind(head, index)
    } by {
      beyond_is_behind(self, head)
    }
  }

  proof headless_has_no_head(self)
  var found = List<Size>()
  for index, at in @passages {
    invariant every other in found { @passages[..index].has(other) and is_headless(@book, other) }
    invariant every i in 0..index {
      if is_headless(@book, @passages[i]) { found.has(@passages[i]) }
    }

    if not bits.has(has_head, index) and not bits.has(is_a_head, index) { found.push(at) }
  }

  found
}

fn links_among(links: Links, passages: [Size]) -> Links {
  proved require ascends(passages)
  claim are_links_among(result, links, passages)

  var choices = List<List<Size>>()
  for done, from in passages {
    invariant choices.size == done
    invariant every i, list in choices { are_others_offered(list, links, passages, passages[i]) }

    choices.push(others_offered(links, passages, from))
  }

  Links.of(choices)
}

// Returns the indexes of the other passages in the list that `from` has a choice to.
fn others_offered(links: Links, passages: [Size], from: Size) -> List<Size> {
  proved require ascends(passages)
  claim are_others_offered(result, links, passages, from)

  var found = List<Size>()
  for done, to in links.from(from) {
    invariant every index, at in passages {
      found.has(index)
        == (at != from and any choice in links.starts[from]..links.starts[from] + done {
          links.targets[choice] == at
        })
    }

    index = passages.partition_point(at => at < to)
    if to != from and passages.get(index) == Size(to) { found.push(index) }
  }

  found
}

fn unoffered(links: Links) -> List<Size> {
  claim lists(result, links.passage_count(), at => is_unoffered(links, at))

  var is_offered = List.filled(links.passage_count(), false), found = List<Size>()
  for done, to in links.targets {
    invariant every at, flag in is_offered {
      flag == any choice in 0..done { links.targets[choice] == at }
    }

    is_offered[to] = true
  }

  for at in 0..is_offered.size {
    if not is_offered[at] { found.push(at) }
  }

  found
}

// Returns a row of the passages that any of the origins leads to by one choice or more.
fn beyond(links: Links, origins: [Size]) -> List<u64> {
  claim result.size == links.passage_count().ceil_div(word_bits)
  claim every at: Int { is_set(result, at) == is_beyond(links, origins, at) }

  var row = List.filled(links.passage_count().ceil_div(word_bits), u64(0)), pending = copy origins
  while not pending.is_empty() {
    // The search has found nothing wrong, and has dropped no choice.
    invariant every at: Int {
      if is_set(row, at) { is_beyond(links, origins, at) }
    }

    invariant every at in pending { origins.has(at) or is_set(row, at) }
    invariant every at in 0..links.passage_count() {
      if origins.has(at) or is_set(row, at) { pending.has(at) or is_searched(links, row, at) }
    }

    from = pending.remove(pending.size - 1)
    proof goes_further(links, origins, from)
    for done, to in links.from(from) {
      invariant every at in 0..links.passage_count() {
        if origins.has(at) or is_set(row, at) {
          at == from or pending.has(at) or is_searched(links, row, at)
        }
      }

      invariant every choice in links.starts[from]..links.starts[from] + done {
        is_set(row, links.targets[choice])
      }

      if bits.has(row, to) { continue }

      bits.set(edit row, to)
      pending.push(to)
    }
  }

  proof misses_nothing(links, origins, row)
  row
}
