// Makes a book of a text that comes a piece at a time: call `Draft.new`, then `add_lines` for each
// piece, and then `finish`. src/lines.stet says what each line is.
part draft_faults, proofs/draft

import ./book { Book, Fault, Reason, Unreadable, ascends }
import ./captions { Captions }
import ./directory { Directory }
import ./encoding
import ./lines { Kind, Line }
import ./linking { Missing, large, link, number_of }
import ./links { Links, never_falls }
import ./marks
import ./scanning { tidy_window }
import ./sorting

type Start { line: Int, passage: Size? }

// A book so far, with its passages in the text's order. A choice can name a passage that comes
// later, so `targets` has numbers in place of positions.
//
// A refused header leaves only the number that it begins with, if any. No book will be made, so its
// marks and choices are just kept for checking, with those of the passage before if there is one.
pub type Draft {
  numbers: List<Int> = [],
  caption_places: List<Size> = [],
  choice_starts: List<Size> = [],
  targets: List<u32> = [],
  large_targets: List<Int> = [],
  endings: List<u32> = [],
  start: Start? = none,
  captions: Captions,
  faults: List<Fault> = [],
  refused_headers: List<Int?> = [],
  foreign_line: Int? = none,  // the first that isn't UTF-8
  next_line: Int = 1,
}
  claim every number in @numbers { number >= 0 }
  claim @choice_starts.size == @numbers.size and never_falls(@choice_starts)
  claim every start in @choice_starts { start <= @targets.size }
  // No choice comes before the first passage, unless it's under a refused header.
  claim (@choice_starts.first() else @targets.size) == 0 or not @refused_headers.is_empty()
  claim ascends(@endings) and every ending in @endings { ending < @numbers.size }

// A list that grows leaves its old memory behind, and each page that's touched takes time, while
// room that's never used takes none. So a draft begins with room for a large book.
const expected_passages = 8192

pub fn Draft.new() -> Draft {
  var draft = Draft { captions: Captions.new(128 * expected_passages) }
  draft.numbers.reserve(expected_passages)
  draft.caption_places.reserve(expected_passages)
  draft.choice_starts.reserve(expected_passages)
  draft.targets.reserve(3 * expected_passages)
  draft
}

const passage_mark = "== \0".bytes.load_le32(0)
const choice_mark = "-> \0".bytes.load_le32(0)
const mark_size = 3
const ending_line = "@ending\n"

// Every piece of the text but the last has to end with a line feed.
pub simd fn Draft.add_lines(edit self, text: [u8]) {
  // Another encoding is noticed wherever it is, and never forgotten.
  claim (@foreign_line is none) == ((old @foreign_line) is none and not encoding.is_foreign(text))

  if @foreign_line is not none { return }

  if encoding.find_foreign(text) is some(place) {
    @foreign_line = @next_line + text[..place].count(byte => byte == '\n')
    return
  }

  var at: Size = 0, line = @next_line
  while at < text.size {
    if @add_usual_line(line, text[at..]) is some(size) {
      at += size
      line += 1
    } else if text[at] is ' ' | '\t' | '\r' {
      at += 1
    } else if scanning.skip_prose(text, at) is some((next, lines)) {
      at = next
      line += lines
    } else {
      end = at + text[at..].find_or_end('\n')
      @add_any_line(line, text[at..end])
      at = end + 1
      line += 1
    }
  }

  @next_line = line
}

// This is a shortcut for `add_any_line`. If `rest` begins with a faultless passage, choice or
// ending in the usual form, it adds that, and returns the size of the line with its line feed.
inline fn Draft.add_usual_line(edit self, line: Int, rest: [u8]) -> Size? {
  if rest.size < mark_size + tidy_window { return none }

  mark = rest.load_le32(0) & 0xff_ffff
  if mark == passage_mark or (mark == choice_mark and not @numbers.is_empty()) {
    window = rest[mark_size..mark_size + tidy_window]
    tidy = try scanning.tidy(window)
    if tidy.has_sign {
      words = window[tidy.digit_count..tidy.size].utf8() else panic("a tidy line is ASCII")
      if marks.find_stray(words) is not none { return none }
    }

    if mark == passage_mark { @begin_passage(tidy.number) } else { @targets.push(tidy.number) }
    @captions.add_tidy(line, tidy, window)
    return mark_size + tidy.next_line
  }

  if not rest.starts_with(ending_line) or @numbers.is_empty() { return none }

  @mark_ending()
  ending_line.size
}

fn Draft.add_any_line(edit self, line: Int, bytes: [u8]) {
  parsed = Line.of(bytes.utf8() else panic("the encoding was checked"))
  misplaced = @misplacement(parsed.kind)
  for reason in parsed.faults(misplaced) { @faults.push(Fault { line, reason }) }
  if misplaced is not none { return }

  // A line with any other fault still counts, so that good lines aren't blamed for it.
  match parsed.kind {
    :header(number, title) => {
      @begin_passage(number)
      @captions.add(line, number, title)
    }
    :choice(number, words) => {
      if number >= large { @large_targets.push(number) }
      @targets.push(u32(min(number, large)))
      @captions.add(line, number, words)
    }
    :start => @start = Start { line, passage: Size.of(@numbers.size - 1) }
    :ending => if not @numbers.is_empty() { @mark_ending() }
    :bad_header(number, _) | :single_equals_header(number) => @refused_headers.push(number)
    :prose | :bad_choice(_) | :unknown_mark => {}
  }
}

inline fn Draft.begin_passage(edit self, number: Int) {
  proved require number >= 0

  @numbers.push(number)
  @caption_places.push(@captions.end())
  @choice_starts.push(@targets.size)
}

inline fn Draft.mark_ending(edit self) {
  passage = u32(@numbers.size - 1)
  if @endings.last() != passage { @endings.push(passage) }
}

// Fails with all of the text's faults, in order, so that an author can mend them in one go. But
// another encoding is named alone, since it may be the cause of the rest.
pub fn Draft.finish(take self) -> Book {
  // Linking the passages and putting them in order loses and changes nothing, whatever the numbers.
  claim if succeeds { (old self).is_kept_in(result) }
  claim if succeeds { (old self).foreign_line is none }

  if @foreign_line is some(line) {
    fail Unreadable { faults: [Fault { line, reason: :not_utf8 }] }
  }

  spec draft = self
  directory = Directory.of(@numbers)
  order = directory.in_order()
  missing = link(edit @targets, @large_targets, directory)
  if order.size < @numbers.size
      or not missing.is_empty()
      or not @faults.is_empty()
      or not @refused_headers.is_empty()
      or @start is none {
    fail Unreadable { faults: @all_faults(directory, missing) }
  }

  start = @start?.passage else panic("a book with no start has a fault")
  Draft { numbers, choice_starts, targets, endings, captions, caption_places, .. } = take self
  var starts = choice_starts
  starts.push(targets.size)
  links = Links(starts, targets)
  proof sorting.has_every_index(order, numbers)
  if numbers.is_sorted() {
    return Book(numbers, links, endings, start, captions, caption_places)
  }

  moves = sorting.inverse(order)
  book = Book(
    order.map(passage => numbers[passage]),
    links.reordered(order, moves),
    sorting.moved(endings, moves),
    moves[start],
    captions,
    order.map(passage => caption_places[passage]),
  )

  prove every at, number in numbers { book.numbers[moves[at]] == number }
  prove every at, position in moves { draft.is_kept_as(at, book, position) }
  book
}
