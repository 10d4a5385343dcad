// Puts the findings into words. A long list is shortened by ranges and wrapped, but never cut off.
import ./book { Book }
import ./findings { Findings }

const line_width = 100

pub const choices_heading =
  "\nEndings still open from each passage, and after each of its choices:\n"

// Returns the book's size, and a section for each kind of mistake that it has.
pub fn mistakes(book: Book, findings: Findings) -> Text {
  choice_count = book.links.targets.size
  var out = "{book.numbers.size.with_noun("passage")}, {choice_count.with_noun("choice")} and "
  out.add("{book.endings.size.with_noun("ending")}. ")
  out.add("Readers start at {book.numbers[book.start]}.\n")

  add_section(edit out, "Passages that no reader can reach", book, findings.unreachable)
  if not findings.loops.is_empty() { out.add("\nLoops with no way out to an ending:\n") }
  for trap in findings.loops {
    add_list(edit out, "  Loop of", book, trap.passages)
    if not trap.entrances.is_empty() {
      add_list(edit out, "    entered from", book, trap.entrances)
    }
  }

  add_section(edit out, "Dead ends, with no choice and no @ending", book, findings.dead_ends)
  add_section(edit out, "Passages that lead only to loops and dead ends", book, findings.doomed)
  out
}

// Returns the endings that are open from a passage, and then after each of its choices.
pub fn choices(book: Book, findings: Findings, at: Size) -> Text {
  var caption = book.captions.at(book.caption_places[at])
  open = findings.open_endings.from(at).map(ending => Size(book.endings[ending]))
  label = caption.text.utf8_lossy() + if book.endings.has(u32(at)) { " (an ending)" } else { "" }

  var out = ""
  if open.is_empty() {
    out.add("{label}: NO ENDING\n")
  } else {
    add_list(edit out, "{label}: can end at", book, open)
  }

  for target in book.links.from(at) {
    caption = book.captions.at(caption.next)
    choice_label = "  -> {caption.text.utf8_lossy()}:"
    after = findings.open_endings.from(target).map(ending => Size(book.endings[ending]))
    match Outlook.of(open, after) {
      :no_ending => out.add("{choice_label} NO ENDING\n")
      :unchanged => out.add("{choice_label} the same\n")
      :only(kept) => add_list(edit out, "{choice_label} only", book, kept)
      :all_but(lost) => add_list(edit out, "{choice_label} the same except", book, lost)
    }
  }

  out
}

// A choice can close endings but never opens one, so it's described by how it changes its
// passage's list, in whichever way names fewer endings.
type Outlook = no_ending | unchanged | only(List<Size>) | all_but(List<Size>)

// Both lists are in ascending order, and `before` has all of `after`.
fn Outlook.of(before: [Size], after: [Size]) -> Outlook {
  if after.is_empty() { return :no_ending }
  if after == before { return :unchanged }
  if 2 * after.size <= before.size { return :only(copy after) }

  var lost = List<Size>(), kept = 0
  for ending in before {
    if after.get(kept) == ending { kept += 1 } else { lost.push(ending) }
  }

  if kept != after.size {
    panic("an ending open after a choice is open from its passage")
  }

  :all_but(lost)
}

// Returns the report's last line, which is what a terminal still shows after a long one.
pub fn verdict(findings: Findings) -> Text {
  if not findings.has_mistakes() { return "No mistakes found.\n" }

  unreachable = findings.unreachable.size.with_noun("unreachable passage")
  loops = findings.loops.size.with_noun("inescapable loop")
  "Found {unreachable}, {loops} and {findings.dead_ends.size.with_noun("dead end")}.\n"
}

fn add_section(edit out: Text, heading: Str, book: Book, passages: [Size]) {
  if passages.is_empty() { return }

  out.add("\n{heading}:\n")
  add_list(edit out, " ", book, passages)
}

// Adds a line such as "LABEL 3, 7-12, 40, 41", and goes on to more lines if it's too long.
fn add_list(edit out: Text, label: Str, book: Book, passages: [Size]) {
  out.add(label)
  var column = label.char_count(), at = 0, item = ""
  while at < passages.size {
    length = range_length(book, passages[at..])
    item.clear()
    item.add_int(book.numbers[passages[at]])
    at += length
    if length > 1 { item.add("-{book.numbers[passages[at - 1]]}") }
    if at < passages.size { item.push(',') }

    if column + 1 + item.size > line_width {
      out.add("\n     ")
      column = 5
    }

    out.add(" {item}")
    column += 1 + item.size
  }

  out.push('\n')
}

// Returns how many of the first passages to write as one item. A range takes three or more.
fn range_length(book: Book, passages: [Size]) -> Int {
  first = book.numbers[passages[0]]
  var length = 1
  while length < passages.size and book.numbers[passages[length]] - first == length { length += 1 }

  if length >= 3 { length } else { 1 }
}
