import ./book { Book }
import ./draft
import ./findings { Findings }

fn key_line(kind: Str, book: Book, passages: [Size]) -> Text {
  "  {kind} {passages.map(at => "{book.numbers[at]}").join(", ")}"
}

fn expect_finds_what_was_planted(count: PassageCount, seed: Int) {
  text = generate(count, seed)
  book = draft.parse(text)
  expect book.numbers.size == count and book.numbers[book.start] == 1

  findings = Findings.of(book)
  var found = findings.loops.map(trap => key_line("Loop of", book, trap.passages))
  found.push(key_line("Unreachable", book, findings.unreachable))
  found.push(key_line("Dead end", book, findings.dead_ends))
  expect found.sorted().join("\n") == text.lines()[1..5].sorted().join("\n")
  expect findings.doomed.size == 1
}

test "the checker finds the planted mistakes, and no others" (extra: u8, seed: Int) {
  expect_finds_what_was_planted(20 + u32(extra), seed)
}

test "the smallest books, whose last chapters are short" {
  expect_finds_what_was_planted(u32(each(20..40)), 1)
}

test "the seed decides the book" {
  expect generate(50, 1) == generate(50, 1)
  expect draft.parse(generate(50, 1)).links != draft.parse(generate(50, 2)).links
}
