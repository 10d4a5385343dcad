// Puts the findings into words. A long list is shortened by ranges and wrapped, but never cut off.
import ./book { Book }
import ./findings { Findings }

const line_width = 100

// Returns the book's size, and a section for each kind of mistake that it has.
pub fn mistakes(book: Book, findings: Findings) -> Text {
  choice_count = book.passages.sum(passage => passage.choices.size)
  var out = "{book.passages.size.with_noun("passage")}, {choice_count.with_noun("choice")} and "
  out.add("{book.passages.count(passage => passage.is_ending).with_noun("ending")}. ")
  out.add("Readers start at {book.passages[book.start].number}.\n")

  add_section(edit out, "Passages that no reader can reach", book, findings.unreachable)
  if not findings.loops.is_empty() { out.add("\nLoops with no way out to an ending:\n") }
  for trap in findings.loops {
    add_list(edit out, "  Loop of", book, trap.passages)
    if not trap.entrances.is_empty() {
      add_list(edit out, "    entered from", book, trap.entrances)
    }
  }

  add_section(edit out, "Dead ends, with no choice and no @ending", book, findings.dead_ends)
  add_section(edit out, "Passages that lead only to loops and dead ends", book, findings.doomed)
  out
}

// Returns the report's last line, which is what a terminal still shows after a long one.
pub fn verdict(findings: Findings) -> Text {
  if not findings.has_mistakes() { return "No mistakes found.\n" }

  unreachable = findings.unreachable.size.with_noun("unreachable passage")
  loops = findings.loops.size.with_noun("inescapable loop")
  "Found {unreachable}, {loops} and {findings.dead_ends.size.with_noun("dead end")}.\n"
}

fn add_section(edit out: Text, heading: Str, book: Book, passages: [Size]) {
  if passages.is_empty() { return }

  out.add("\n{heading}:\n")
  add_list(edit out, " ", book, passages)
}

// Adds a line such as "LABEL 3, 7-12, 40, 41", and goes on to more lines if it's too long.
fn add_list(edit out: Text, label: Str, book: Book, passages: [Size]) {
  out.add(label)
  var column = label.char_count(), at = 0, item = ""
  while at < passages.size {
    length = range_length(book, passages[at..])
    item.clear()
    item.add_int(book.passages[passages[at]].number)
    at += length
    if length > 1 { item.add("-{book.passages[passages[at - 1]].number}") }
    if at < passages.size { item.push(',') }

    if column + 1 + item.size > line_width {
      out.add("\n     ")
      column = 5
    }

    out.add(" {item}")
    column += 1 + item.size
  }

  out.push('\n')
}

// Returns how many of the first passages to write as one item. A range takes three or more.
fn range_length(book: Book, passages: [Size]) -> Int {
  first = book.passages[passages[0]].number
  var length = 1
  while length < passages.size and book.passages[passages[length]].number - first == length {
    length += 1
  }

  if length >= 3 { length } else { 1 }
}
