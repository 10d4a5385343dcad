// What it means for a book to keep all that its draft had.
part of draft

// The book has the draft's passages and no others.
spec fn Draft.is_kept_in(self, book: Book) -> Bool {
  book.numbers.size == @numbers.size
    and (every number in @numbers { book.numbers.has(number) })
    and every at, number in @numbers {
      every position, other in book.numbers {
        if other == number { @is_kept_as(at, book, position) }
      }
    }
}

// The passage has the same marks and captions, and its choices name the same numbers, in order.
spec fn Draft.is_kept_as(self, at: Int, book: Book, position: Int) -> Bool {
  require 0 <= at < @numbers.size, 0 <= position < book.numbers.size

  (first, end) = (@choice_starts[at], @choice_starts.get(at + 1) else @targets.size)
  links = book.links
  (@start is some(start) and (start.passage == at) == (book.start == position))
    and (any ending in @endings { ending == at })
      == (any ending in book.endings { ending == position })
    and @caption_places.get(at) == book.caption_places[position]
    and links.starts[position + 1] - links.starts[position] == end - first
    and every choice in links.starts[position]..links.starts[position + 1] {
      book.numbers[links.targets[choice]]
        == number_of(first + choice - links.starts[position], @targets, @large_targets)
    }
}
