// Puts the findings into words. A long list is shortened by ranges and wrapped, but never cut off.
import ./bits
import ./book { Book }
import ./findings { Findings }
import ./lists { Speller }
import ./open_endings { OpenEndings }

// The report is written in multiples of this size, which suits the cache and the file system.
const write_size = 128 * 1024

const entries_heading = "\nEndings still open from each passage, and after each of its choices:\n"

// Which passages get an entry, with the endings that are open after each of their choices.
pub type Listing = all_with_choices | only(List<Size>)

// Passes the report to `add` in pieces.
pub fn write<E>(book: Book, findings: Findings, listing: Listing, add: fn([u8]) fails E) {
  open = findings.open_endings
  var out = List<u8>(), entries = Entries.new(book, open)
  out.reserve(2 * write_size)
  add_mistakes(edit out, book, findings)
  match listing {
    :all_with_choices => {
      if not book.links.targets.is_empty() { out.extend(entries_heading) }
      var next: Size = 0
      while next < book.numbers.size {
        next = entries.fill(edit out, book, open, next)
        flush(edit out, add)
      }
    }
    :only(passages) => {
      if not passages.is_empty() { out.extend(entries_heading) }
      for passage in passages {
        entries.add(edit out, book, open, passage)
        flush(edit out, add)
      }
    }
  }

  out.extend("\n{verdict(findings)}")
  add(out)
}

fn flush<E>(edit out: List<u8>, add: fn([u8]) fails E) {
  if out.size < write_size { return }

  size = out.size.round_down(write_size)
  add(out[..size])
  out.remove_range(0, size)
}

// Adds the book's size, and a section for each kind of mistake that it has.
fn add_mistakes(edit out: List<u8>, book: Book, findings: Findings) {
  passages = book.numbers.size.with_noun("passage")
  choices = book.links.targets.size.with_noun("choice")
  endings = book.endings.size.with_noun("ending")
  out.extend("{passages}, {choices} and {endings}. Readers start at {book.numbers[book.start]}.\n")

  add_section(edit out, "Passages that no reader can reach", book, findings.unreachable)
  if not findings.loops.is_empty() { out.extend("\nLoops with no way out to an ending:\n") }
  for trap in findings.loops {
    add_list(edit out, "  Loop of", book, trap.passages)
    if not trap.entrances.is_empty() {
      add_list(edit out, "    entered from", book, trap.entrances)
    }
  }

  add_section(edit out, "Dead ends, with no choice and no @ending", book, findings.dead_ends)
  add_section(edit out, "Passages that lead only to loops and dead ends", book, findings.doomed)
}

// A set's list is kept once it has been spelled this many times, so few are kept for nothing.
const often = 8

// With more sets than this, preparing the speller saves more than it costs.
const many_sets = 100

// What's kept from one passage's entry to the next.
type Entries {
  speller: Speller,
  // counts each set's uses up to `often`, and then is `often` plus its index in `kept`
  use_counts: List<u32>,
  kept: List<List<u8>>,  // the spelled lists of the sets that are used often
  is_ending: List<u64>,
  lost: List<u64>,  // is scratch space, for the endings that a choice closes
}

fn Entries.new(book: Book, open: OpenEndings) -> Entries {
  var is_ending = List.filled(bits.row_width(book.numbers.size), u64(0))
  for ending in book.endings { bits.set(edit is_ending, ending) }
  var speller = Speller.new(book.endings.map(ending => book.numbers[ending]))
  if open.sets.sizes.size > many_sets { speller.prepare_fours() }

  use_counts = List.filled(open.sets.sizes.size, u32(0))
  Entries { speller, use_counts, kept: [], is_ending, lost: List.filled(open.sets.width, 0) }
}

// Adds an entry for each passage with a choice, from `first` on, until there's enough to write.
// Returns the passage to go on from.
simd fn Entries.fill(
  edit self,
  edit out: List<u8>,
  book: Book,
  open: OpenEndings,
  first: Size,
) -> Size {
  for passage in first..book.numbers.size {
    if out.size >= write_size { return passage }

    if passage + 2 < book.numbers.size { prefetch(book, open, passage + 2) }
    if not book.links.from(passage).is_empty() { @add(edit out, book, open, passage) }
  }

  book.numbers.size
}

// The captions are in the text's order and the sets in the story's, so both may miss the cache.
inline fn prefetch(book: Book, open: OpenEndings, passage: Size) {
  book.captions.prefetch(book.caption_places[passage])
  if open.sets.width > 1 {
    open.prefetch(passage)
    for target in book.links.from(passage) { open.prefetch(target) }
  }
}

inline fn Entries.add(edit self, edit out: List<u8>, book: Book, open: OpenEndings, passage: Size) {
  before = open.set_of[passage]
  var caption = book.captions.add_to(edit out, book.caption_places[passage])
  @add_open_endings(edit out, caption.width, open, passage)
  for target in book.links.from(passage) {
    out.extend(arrow)
    caption = book.captions.add_to(edit out, caption.next)
    @add_outlook(edit out, arrow.size + caption.width, open, before, open.set_of[target])
  }
}

const arrow = "  -> "
const an_ending = " (an ending)"
const can_end_at = ": can end at"
const only = ": only"
const the_same_except = ": the same except"
const no_ending = ": NO ENDING\n"

// Finishes a passage's line, which has `width` characters so far.
inline fn Entries.add_open_endings(
  edit self,
  edit out: List<u8>,
  width: Size,
  open: OpenEndings,
  passage: Size,
) {
  set = open.set_of[passage]
  if open.sets.sizes[set] == 0 {
    out.extend(no_ending)
    return
  }

  var column = width + can_end_at.size
  if bits.has(@is_ending, passage) {
    out.extend(an_ending)
    column += an_ending.size
  }

  out.extend(can_end_at)
  @add_set(edit out, column, open, set)
}

// Finishes a choice's line. A choice can close endings but never opens one, so it's described by
// how it changes its passage's set, in whichever way names fewer endings.
inline fn Entries.add_outlook(
  edit self,
  edit out: List<u8>,
  width: Size,
  open: OpenEndings,
  before: Size,
  after: Size,
) {
  kept = Int(open.sets.sizes[after])
  if kept == 0 {
    out.extend(no_ending)
  } else if kept == open.sets.sizes[before] {
    out.extend(": the same\n")
  } else if 2 * kept <= open.sets.sizes[before] {
    out.extend(only)
    @add_set(edit out, width + only.size, open, after)
  } else {
    subtract(open.sets.row(before), open.sets.row(after), edit @lost)
    out.extend(the_same_except)
    size = @speller.spell(@lost)
    lists.add_wrapped(edit out, width + the_same_except.size, @speller.line[..size])
  }
}

inline fn Entries.add_set(
  edit self,
  edit out: List<u8>,
  column: Size,
  open: OpenEndings,
  set: Size,
) {
  if @use_counts[set] >= often {
    lists.add_wrapped(edit out, column, @kept[@use_counts[set] - often])
    return
  }

  size = @speller.spell(open.sets.row(set))
  spelled = @speller.line[..size]
  lists.add_wrapped(edit out, column, spelled)
  @use_counts[set] += 1
  if @use_counts[set] == often {
    @use_counts[set] += u32(@kept.size)
    @kept.push(copy spelled)
  }
}

inline fn subtract(before: [u64], after: [u64], edit lost: [u64]) {
  require before.size == lost.size, after.size == lost.size

  var gained: u64 = 0
  for at, edit word in lost {
    word = before[at] & ~after[at]
    gained |= after[at] & ~before[at]
  }

  if gained != 0 {
    panic("an ending open after a choice is open from its passage")
  }
}

// Returns the report's last line, which is what a terminal still shows after a long one.
fn verdict(findings: Findings) -> Text {
  if not findings.has_mistakes() { return "No mistakes found.\n" }

  unreachable = findings.unreachable.size.with_noun("unreachable passage")
  loops = findings.loops.size.with_noun("inescapable loop")
  "Found {unreachable}, {loops} and {findings.dead_ends.size.with_noun("dead end")}.\n"
}

fn add_section(edit out: List<u8>, heading: Str, book: Book, passages: [Size]) {
  if passages.is_empty() { return }

  out.extend("\n{heading}:\n")
  add_list(edit out, " ", book, passages)
}

fn add_list(edit out: List<u8>, label: Str, book: Book, passages: [Size]) {
  lists.add_all(edit out, label, passages.map(at => book.numbers[at]))
}
