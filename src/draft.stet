// Makes a book of a text that comes a piece at a time: call `Draft.new`, then `add_lines` for each
// piece, and then `finish`. src/lines.stet says what each line is.
import ./book { Book, Fault, Reason, Unreadable, ascends }
import ./captions { Captions }
import ./directory { Directory, puts_in_order }
import ./encoding
import ./lines { Kind, Line }
import ./links { Links, never_falls }
import ./marks
import ./scanning { tidy_window }

// In `Draft.targets`, this stands for the next of `Draft.large_targets`.
const large = u32.max_value()

type Start { line: Int, passage: Size? }

// A book so far, with its passages in the text's order. A choice can name a passage that comes
// later, so `targets` has numbers in place of positions.
//
// A refused header leaves only the number that it begins with, if any. No book will be made, so its
// marks and choices are just kept for checking, with those of the passage before if there is one.
pub type Draft {
  numbers: List<Int> = [],
  caption_places: List<Size> = [],
  choice_starts: List<Size> = [],
  targets: List<u32> = [],
  large_targets: List<Int> = [],
  endings: List<u32> = [],
  start: Start? = none,
  captions: Captions,
  faults: List<Fault> = [],
  refused_headers: List<Int?> = [],
  foreign_line: Int? = none,  // the first that isn't UTF-8
  next_line: Int = 1,
}
  claim every number in @numbers { number >= 0 }
  claim @choice_starts.size == @numbers.size and never_falls(@choice_starts)
  claim every start in @choice_starts { start <= @targets.size }
  // No choice comes before the first passage, unless it's under a refused header.
  claim (@choice_starts.first() else @targets.size) == 0 or not @refused_headers.is_empty()
  claim ascends(@endings) and every ending in @endings { ending < @numbers.size }

// A list that grows leaves its old memory behind, and each page that's touched takes time, while
// room that's never used takes none. So a draft begins with room for a large book.
const expected_passages = 8192

pub fn Draft.new() -> Draft {
  var draft = Draft { captions: Captions.new(128 * expected_passages) }
  draft.numbers.reserve(expected_passages)
  draft.caption_places.reserve(expected_passages)
  draft.choice_starts.reserve(expected_passages)
  draft.targets.reserve(3 * expected_passages)
  draft
}

const passage_mark = "== \0".bytes.load_le32(0)
const choice_mark = "-> \0".bytes.load_le32(0)
const mark_size = 3
const ending_line = "@ending\n"

// Every piece of the text but the last has to end with a line feed.
pub simd fn Draft.add_lines(edit self, text: [u8]) {
  // Another encoding is noticed wherever it is, and never forgotten.
  claim (@foreign_line is none) == ((old @foreign_line) is none and not encoding.is_foreign(text))

  if @foreign_line is not none { return }

  if encoding.find_foreign(text) is some(place) {
    @foreign_line = @next_line + text[..place].count(byte => byte == '\n')
    return
  }

  var at: Size = 0, line = @next_line
  while at < text.size {
    if @add_usual_line(line, text[at..]) is some(size) {
      at += size
      line += 1
    } else if text[at] is ' ' | '\t' | '\r' {
      at += 1
    } else if scanning.skip_prose(text, at) is some((next, lines)) {
      at = next
      line += lines
    } else {
      end = at + text[at..].find_or_end('\n')
      @add_any_line(line, text[at..end])
      at = end + 1
      line += 1
    }
  }

  @next_line = line
}

// This is a shortcut for `add_any_line`. If `rest` begins with a faultless passage, choice or
// ending in the usual form, it adds that, and returns the size of the line with its line feed.
inline fn Draft.add_usual_line(edit self, line: Int, rest: [u8]) -> Size? {
  if rest.size < mark_size + tidy_window { return none }

  mark = rest.load_le32(0) & 0xff_ffff
  if mark == passage_mark or (mark == choice_mark and not @numbers.is_empty()) {
    window = rest[mark_size..mark_size + tidy_window]
    tidy = try scanning.tidy(window)
    if tidy.has_sign {
      words = window[tidy.digit_count..tidy.size].utf8() else panic("a tidy line is ASCII")
      if marks.find_stray(words) is not none { return none }
    }

    if mark == passage_mark { @begin_passage(tidy.number) } else { @targets.push(tidy.number) }
    @captions.add_tidy(line, tidy, window)
    return mark_size + tidy.next_line
  }

  if not rest.starts_with(ending_line) or @numbers.is_empty() { return none }

  @mark_ending()
  ending_line.size
}

fn Draft.add_any_line(edit self, line: Int, bytes: [u8]) {
  parsed = Line.of(bytes.utf8() else panic("the encoding was checked"))
  misplaced = @misplacement(parsed.kind)
  for reason in parsed.faults(misplaced) { @faults.push(Fault { line, reason }) }
  if misplaced is not none { return }

  // A line with any other fault still counts, so that good lines aren't blamed for it.
  match parsed.kind {
    :header(number, title) => {
      @begin_passage(number)
      @captions.add(line, number, title)
    }
    :choice(number, words) => {
      if number >= large { @large_targets.push(number) }
      @targets.push(u32(min(number, large)))
      @captions.add(line, number, words)
    }
    :start => @start = Start { line, passage: Size.of(@numbers.size - 1) }
    :ending => if not @numbers.is_empty() { @mark_ending() }
    :bad_header(number, _) | :single_equals_header(number) => @refused_headers.push(number)
    :prose | :bad_choice(_) | :unknown_mark => {}
  }
}

// Says why a line of this kind can't come next, if it can't.
fn Draft.misplacement(self, kind: Kind) -> Reason? {
  is_in_passage = not @numbers.is_empty() or not @refused_headers.is_empty()
  if not is_in_passage and kind is :choice(_, _) | :start | :ending { return :outside_passage }
  if kind is :start and @start is some(first) { :second_start(first.line) } else { none }
}

inline fn Draft.begin_passage(edit self, number: Int) {
  proved require number >= 0

  @numbers.push(number)
  @caption_places.push(@captions.end())
  @choice_starts.push(@targets.size)
}

inline fn Draft.mark_ending(edit self) {
  passage = u32(@numbers.size - 1)
  if @endings.last() != passage { @endings.push(passage) }
}

// Fails with all of the text's faults, in order, so that an author can mend them in one go. But
// another encoding is named alone, since it may be the cause of the rest.
pub fn Draft.finish(take self) -> Book {
  // Linking the passages and putting them in order loses and changes nothing, whatever the numbers.
  claim if succeeds { (old self).is_kept_in(result) }
  claim if succeeds { (old self).foreign_line is none }

  if @foreign_line is some(line) {
    fail Unreadable { faults: [Fault { line, reason: :not_utf8 }] }
  }

  spec draft = self
  directory = Directory.of(@numbers)
  order = directory.in_order()
  missing = link(edit @targets, @large_targets, directory)
  if order.size < @numbers.size
      or not missing.is_empty()
      or not @faults.is_empty()
      or not @refused_headers.is_empty()
      or @start is none {
    fail Unreadable { faults: @all_faults(directory, missing) }
  }

  start = @start?.passage else panic("a book with no start has a fault")
  Draft { numbers, choice_starts, targets, endings, captions, caption_places, .. } = take self
  var starts = choice_starts
  starts.push(targets.size)
  links = Links(starts, targets)
  proof has_every_index(order, numbers)
  if numbers.is_sorted() {
    return Book(numbers, links, endings, start, captions, caption_places)
  }

  moves = inverse(order)
  book = Book(
    order.map(passage => numbers[passage]),
    links.reordered(order, moves),
    moved(endings, moves),
    moves[start],
    captions,
    order.map(passage => caption_places[passage]),
  )

  prove every at, number in numbers { book.numbers[moves[at]] == number }
  prove every at, position in moves { draft.is_kept_as(at, book, position) }
  book
}

// The book has the draft's passages and no others.
spec fn Draft.is_kept_in(self, book: Book) -> Bool {
  book.numbers.size == @numbers.size
    and (every number in @numbers { book.numbers.has(number) })
    and every at, number in @numbers {
      every position, other in book.numbers {
        if other == number { @is_kept_as(at, book, position) }
      }
    }
}

// The passage has the same marks and captions, and its choices name the same numbers, in order.
spec fn Draft.is_kept_as(self, at: Int, book: Book, position: Int) -> Bool {
  require 0 <= at < @numbers.size, 0 <= position < book.numbers.size

  (first, end) = (@choice_starts[at], @choice_starts.get(at + 1) else @targets.size)
  links = book.links
  (@start is some(start) and (start.passage == at) == (book.start == position))
    and (any ending in @endings { ending == at })
      == (any ending in book.endings { ending == position })
    and @caption_places.get(at) == book.caption_places[position]
    and links.starts[position + 1] - links.starts[position] == end - first
    and every choice in links.starts[position]..links.starts[position + 1] {
      book.numbers[links.targets[choice]]
        == number_of(first + choice - links.starts[position], @targets, @large_targets)
    }
}

// The number that a choice names.
spec fn number_of(choice: Int, targets: [u32], large_targets: [Int]) -> Int? {
  target = try targets.get(choice)
  if target != large { return Int(target) }
  large_targets.get(targets[..choice].count(earlier => earlier == large))
}

// An order that's as long as the numbers leaves none out, so none is repeated.
proof fn has_every_index(order: [u32], numbers: [Int]) {
  require puts_in_order(order, numbers), order.size >= numbers.size
  claim order.size == numbers.size
  claim every index in 0..numbers.size {
    any other in order { other == index }
  }

  claim every j in 0..numbers.size {
    every i in 0..j { numbers[i] != numbers[j] }
  }

  pigeonhole_in_range(order, index => index, 0, numbers.size)
}

// A choice, by its index in `Draft.targets`, to a number that no passage has.
type Missing { choice: Size, number: Int }

// Turns each choice's number into a passage's index, and returns those that have none.
fn link(edit targets: [u32], large_targets: [Int], directory: Directory) -> List<Missing> {
  claim if result.is_empty() {
    every choice, target in targets {
      target < directory.numbers.size
        and directory.numbers[target] == number_of(choice, old targets, large_targets)
    }
  }

  var missing = List<Missing>(), larges_seen = 0
  for choice, edit target in targets {
    invariant larges_seen == (old targets)[..choice].count(earlier => earlier == large)

    var number = Int(target)
    if target == large {
      number = large_targets[larges_seen]
      larges_seen += 1
    }

    if directory.get(number) is some(passage) {
      target = passage
    } else {
      missing.push(Missing { choice, number })
    }
  }

  missing
}

fn Draft.all_faults(self, directory: Directory, missing: [Missing]) -> List<Fault> {
  // Each passage and each choice has a caption, so counting them finds its line.
  caption_lines = @captions.lines()
  var faults = copy @faults
  for passage, number in @numbers {
    first = directory.get(number) else panic("the directory has every number")
    if first != passage {
      reason = Reason.repeated_number(number, caption_lines[first + @choice_starts[first]])
      faults.push(Fault { line: caption_lines[passage + @choice_starts[passage]], reason })
    }
  }

  refused_numbers = Set.of(@refused_headers.filter_map(number => number))
  for item in missing {
    if refused_numbers.has(item.number) { continue }

    passages_before = @choice_starts.partition_point(start => start <= item.choice)
    line = caption_lines[passages_before + item.choice]
    faults.push(Fault { line, reason: :missing_target(item.number) })
  }

  if @start is none { faults.push(Fault { line: none, reason: :no_start }) }
  faults.sorted_by(fault => fault.line else Int.max_value())
}

// Returns where these passages go, in ascending order.
fn moved(passages: [u32], moves: [u32]) -> List<u32> {
  proved require ascends(passages) and moves.all_distinct(position => position)
  proved require every passage in passages { passage < moves.size }
  claim ascends(result)
  claim every position in result {
    any passage in passages { moves[passage] == position }
  }

  claim every passage in passages { result.has(moves[passage]) }

  var positions = passages.map(passage => moves[passage])
  positions.sort()
  positions
}

// Returns where each index is in `order`.
fn inverse(order: [u32]) -> List<u32> {
  proved require order.all_distinct(index => index)
  proved require every index in 0..order.size {
    any other in order { other == index }
  }

  claim result.size == order.size
  claim every index, position in result { order.get(position) == index }
  claim every position, index in order { result.get(index) == position }

  var moves = List.filled(order.size, u32(0))
  for position, index in order { moves[index] = u32(position) }

  moves
}
