// Puts the findings into words. A long list is shortened by ranges and wrapped, but never cut off.
import ./bits
import ./book { Book, ascends }
import ./cut_off { CutOff }
import ./ending_lists { EndingLists }
import ./findings { Findings }
import ./lists { Speller, names }
import ./open_endings { OpenEndings }
import ./reach { offers }

// The report is written in multiples of this size, which suits the cache and the file system.
const write_size = 128 * 1024

const entries_heading = "\nEndings still open from each passage, and after each of its choices:\n"

// Which passages get an entry, with the endings that are open after each of their choices.
pub type Listing = all_with_choices | only(List<Size>)

// Passes the report to `add` in pieces.
pub fn write<E>(findings: Findings, listing: Listing, add: fn([u8]) fails E) {
  book = findings.book
  var out = List<u8>(), entries = Entries.new(findings)
  out.reserve(2 * write_size)
  add_mistakes(edit out, findings, add)
  match listing {
    :all_with_choices => {
      if not book.links.targets.is_empty() { out.extend(entries_heading) }
      var next: Size = 0
      while next < book.numbers.size {
        next = entries.fill(edit out, next)
        flush(edit out, add)
      }
    }
    :only(passages) => {
      if not passages.is_empty() { out.extend(entries_heading) }
      for passage in passages {
        entries.add(edit out, passage)
        flush(edit out, add)
      }
    }
  }

  out.extend("\n{verdict(findings)}")
  add(out)
}

pub fn flush<E>(edit out: List<u8>, add: fn([u8]) fails E) {
  if out.size < write_size { return }

  size = out.size.round_down(write_size)
  add(out[..size])
  out.remove_range(0, size)
}

// Adds the book's size, and a section for each kind of mistake that it has.
fn add_mistakes<E>(edit out: List<u8>, findings: Findings, add: fn([u8]) fails E) {
  book = findings.book
  passages = book.numbers.size.with_noun("passage")
  choices = book.links.targets.size.with_noun("choice")
  endings = book.endings.size.with_noun("ending")
  out.extend("{passages}, {choices} and {endings}. Readers start at {book.numbers[book.start]}.\n")

  if not findings.unreachable.is_empty() { add_unreachable(edit out, CutOff.of(findings), add) }
  if not findings.loops.is_empty() { out.extend("\nLoops with no way out to an ending:\n") }
  for trap in findings.loops {
    add_list(edit out, "  Loop of", book, trap.passages)
    if not trap.entrances.is_empty() {
      add_list(edit out, "    entered from", book, trap.entrances)
    }
  }

  add_section(edit out, "Dead ends, with no choice and no @ending", book, findings.dead_ends)
  add_section(edit out, "Passages that lead only to loops and dead ends", book, findings.doomed)
}

// A passage is listed for each head or loop that it's behind, so this section can be far longer
// than the book, and is written as it goes.
fn add_unreachable<E>(edit out: List<u8>, cut_off: CutOff, add: fn([u8]) fails E) {
  out.extend("\nPassages that no reader can reach:\n")
  var speller = Speller.new(cut_off.passages.map(at => cut_off.book.numbers[at]))
  for head in cut_off.heads {
    start = "  {cut_off.book.numbers[cut_off.passages[head]]}"
    out.extend(start)
    if not add_behind(edit out, start.size, ", and behind it", edit speller, cut_off, [head]) {
      out.push('\n')
    }

    flush(edit out, add)
  }

  for group in cut_off.loops_with_no_way_in() {
    passages = group.passages.map(index => cut_off.passages[index])
    add_list(edit out, "  Loop with no way in:", cut_off.book, passages)
    _ = add_behind(edit out, 0, "    and behind it", edit speller, cut_off, group.passages)
    flush(edit out, add)
  }
}

// Ends a line that has `column` characters so far with the label, and what's behind a head or a
// loop. If nothing is, it adds nothing and returns false.
fn add_behind(
  edit out: List<u8>,
  column: Size,
  label: Str,
  edit speller: Speller,
  cut_off: CutOff,
  origin: [Size],
) -> Bool {
  proved require cut_off.is_origin(origin)
  proved require speller.numbers == cut_off.passages.map(at => cut_off.book.numbers[at])
  spec numbers = old speller.numbers
  claim speller.numbers == numbers

  // There's a list if anything is behind it, and it names exactly those passages.
  claim result == any i in 0..numbers.size { cut_off.has_behind(origin[0], i) }
  claim lists.add_wrapped.calls.size == Int(result)
  claim before lists.add_wrapped(_, _, text) {
    names(text, numbers, i => cut_off.has_behind(origin[0], i))
  }

  behind = cut_off.behind(origin) else return false
  out.extend(label)
  speller.add(edit out, column + label.size, behind)
  true
}

// What's kept from one passage's entry to the next.
type Entries { book: read Book, endings: EndingLists, is_ending: List<u64> }
  // The lists are of this book's endings, and name them by their numbers.
  claim @endings.open.links == @book.links and @endings.open.endings == @book.endings
  claim @endings.speller.numbers == @book.endings.map(ending => @book.numbers[ending])

fn Entries.new(findings: Findings) -> Entries {
  book = findings.book
  is_ending = bits.row_of(book.endings.map(ending => Size(ending)), book.numbers.size)
  Entries { book, endings: EndingLists(book, findings.open_endings), is_ending }
}

// Adds an entry for each passage with a choice, from `first` on, until there's enough to write.
// Returns the passage to go on from.
simd fn Entries.fill(edit self, edit out: List<u8>, first: Size) -> Size {
  count = @book.numbers.size
  for passage in first..count {
    if out.size >= write_size { return passage }

    if passage + 2 < count { prefetch(@book, @endings.open, passage + 2) }
    if not @book.links.from(passage).is_empty() { @add(edit out, passage) }
  }

  count
}

// The captions are in the text's order and the sets in the story's, so both may miss the cache.
inline fn prefetch(book: Book, open: OpenEndings, passage: Size) {
  book.captions.prefetch(book.caption_places[passage])
  if open.sets.width > 1 {
    open.prefetch(passage)
    for target in book.links.from(passage) { open.prefetch(target) }
  }
}

inline fn Entries.add(edit self, edit out: List<u8>, passage: Size) {
  book = @book
  var caption = book.captions.add_to(edit out, book.caption_places[passage])
  @add_open_endings(edit out, caption.width, passage)
  for target in book.links.from(passage) {
    out.extend(arrow)
    caption = book.captions.add_to(edit out, caption.next)
    @add_outlook(edit out, arrow.size + caption.width, passage, target)
  }
}

const arrow = "  -> "
const an_ending = " (an ending)"
const can_end_at = ": can end at"
const only = ": only"
const the_same_except = ": the same except"
pub const no_ending = ": NO ENDING\n"

// Finishes a passage's line, which has `width` characters so far.
inline fn Entries.add_open_endings(edit self, edit out: List<u8>, width: Size, passage: Size) {
  if @endings.open.count_from(passage) == 0 {
    out.extend(no_ending)
    return
  }

  var column = width + can_end_at.size
  if bits.has(@is_ending, passage) {
    out.extend(an_ending)
    column += an_ending.size
  }

  out.extend(can_end_at)
  @endings.add_open(edit out, column, passage)
}

// Finishes a choice's line, by how it changes its passage's endings.
inline fn Entries.add_outlook(edit self, edit out: List<u8>, width: Size, from: Size, to: Size) {
  proved require offers(@book.links, from, to)

  match @endings.open.outlook(from, to) {
    :no_ending => out.extend(no_ending)
    :the_same => out.extend(": the same\n")
    :only => {
      out.extend(only)
      @endings.add_open(edit out, width + only.size, to)
    }
    :the_same_except => {
      out.extend(the_same_except)
      @endings.add_lost(edit out, width + the_same_except.size, from, to)
    }
  }
}

// Returns the report's last line, which is what a terminal still shows after a long one.
fn verdict(findings: Findings) -> Text {
  if not findings.has_mistakes() { return "No mistakes found.\n" }

  unreachable = findings.unreachable.size.with_noun("unreachable passage")
  loops = findings.loops.size.with_noun("inescapable loop")
  "Found {unreachable}, {loops} and {findings.dead_ends.size.with_noun("dead end")}.\n"
}

fn add_section(edit out: List<u8>, heading: Str, book: Book, passages: [Size]) {
  proved require ascends(passages)

  if passages.is_empty() { return }

  out.extend("\n{heading}:\n")
  add_list(edit out, " ", book, passages)
}

pub fn add_list(edit out: List<u8>, label: Str, book: Book, passages: [Size]) {
  proved require ascends(passages)

  lists.add_all(edit out, label, passages.map(at => book.numbers[at]))
}
