// Finds where each cut-off part of a book begins, and what's behind it. This isn't among the
// findings, since `route` shares those and has no use for it.
import ./bits { word_bits }
import ./book { Book }
import ./findings { Findings }
import ./links { Links }

// Here an unreachable passage is known by its index in `passages`, and a set of them is a row. No
// other passage leads to one, so the rest of the book is never searched.
pub type CutOff {
  pub readonly book: read Book,
  pub readonly passages: [Size],
  pub readonly heads: List<Size>,
  links: Links,  // the choices from one of them to another
}

pub fn CutOff.of(findings: Findings) -> CutOff {
  links = links_among(findings.book.links, findings.unreachable)
  CutOff { book: findings.book, passages: findings.unreachable, heads: unoffered(links), links }
}

// Returns none if there's nothing behind this head. Many heads may share much of a book, so their
// rows aren't kept.
pub fn CutOff.behind(self, head: Size) -> List<u64>? {
  if @links.from(head).is_empty() { none } else { beyond(@links, [head]) }
}

// Returns the unreachable passages that no head leads to, by their positions in the book. Each is
// on a loop that no choice enters, or behind one.
pub fn CutOff.headless(self) -> List<Size> {
  var has_head = beyond(@links, @heads), found = List<Size>()
  for head in @heads { bits.set(edit has_head, head) }

  for index, at in @passages {
    if not bits.has(has_head, index) { found.push(at) }
  }

  found
}

fn links_among(links: Links, passages: [Size]) -> Links {
  Links.of(passages.map(from => others_offered(links, passages, from)))
}

// Returns the indexes of the other passages in the list that `from` has a choice to.
fn others_offered(links: Links, passages: [Size], from: Size) -> List<Size> {
  var found = List<Size>()
  for to in links.from(from) {
    index = passages.partition_point(at => at < to)
    if to != from and passages.get(index) == Size(to) { found.push(index) }
  }

  found
}

fn unoffered(links: Links) -> List<Size> {
  var is_offered = List.filled(links.passage_count(), false), found = List<Size>()
  for to in links.targets { is_offered[to] = true }

  for at in 0..is_offered.size {
    if not is_offered[at] { found.push(at) }
  }

  found
}

// Returns a row of the passages that any of the origins leads to by one choice or more.
fn beyond(links: Links, origins: [Size]) -> List<u64> {
  var row = List.filled(links.passage_count().ceil_div(word_bits), u64(0)), pending = copy origins
  while pending.pop() is some(from) {
    for to in links.from(from) {
      if bits.has(row, to) { continue }

      bits.set(edit row, to)
      pending.push(to)
    }
  }

  row
}
