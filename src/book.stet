// A gamebook, and the reader for its text.
//
//     == 12 The Gate        begins a passage, with its number and an optional title
//     @start                marks the passage where readers begin
//     @ending               marks an ending
//     -> 31 Climb over      is a choice, with a passage's number and optional words
//
// Any other line is prose, and is ignored.
import unicode

// The rest of the program knows a passage by its position in `Book.passages`. Its number is only a
// label.
pub data Choice { target: Size, text: Text }

pub data Passage { number: Int, title: Text, is_ending: Bool, choices: List<Choice> }

// The passages are in order of their numbers.
pub data Book { passages: List<Passage>, start: Size }
  where start < passages.size,
    every passage in passages {
      every choice in passage.choices { choice.target < passages.size }
    }

pub type Reason =
  | bad_number
  | unknown_mark
  | outside_passage
  | repeated_number(number: Int, first_line: Int)
  | missing_target(number: Int)
  | second_start(first_line: Int)
  | no_start

// `line` is none for a fault of the book as a whole.
pub data Fault { line: Int?, reason: Reason }

pub data Unreadable { faults: List<Fault> }

pub fn Reason.message(self) -> Text {
  match self {
    :bad_number => "expected a passage's number, in digits, and then a space or the end of the line"
    :unknown_mark => "expected @start or @ending, alone on its line"
    :outside_passage => "this comes before the first passage"
    :repeated_number(number, first_line) => "passage {number} already began on line {first_line}"
    :missing_target(number) => "this choice goes to passage {number}, which isn't in the book"
    :second_start(first_line) => "the book already has a @start, on line {first_line}"
    :no_start => "no passage is marked @start"
  }
}

// Fails with all of the text's faults, in order, so that an author can mend them in one go.
pub fn Book.parse(text: Str) -> Book {
  var draft = Draft {}
  for index, line in text.trim_prefix("\u{feff}").lines() {
    draft.add_line(index + 1, unicode.trim(line)) catch reason {
      draft.faults.push(Fault { line: index + 1, reason })
    }
  }

  draft.finish()
}

pub fn Book.position_of(self, number: Int) -> Size? {
  @passages.find_where(passage => passage.number == number)
}

// Returns where each passage's choices go.
pub fn Book.targets(self) -> List<List<Size>> {
  @passages.map(passage => passage.choices.map(choice => choice.target))
}

// Returns the passages that are endings.
pub fn Book.endings(self) -> List<u32> {
  List.filled_by(@passages.size, at => u32(at)).filter(at => @passages[at].is_ending)
}

// A choice can name a passage that comes later, so a draft has numbers in place of positions.
type DraftChoice { line: Int, number: Int, text: Text }

type DraftPassage {
  line: Int,
  number: Int,
  title: Text,
  is_ending: Bool = false,
  choices: List<DraftChoice> = [],
}

type DraftStart { line: Int, number: Int }

type Draft {
  passages: List<DraftPassage> = [],
  start: DraftStart? = none,
  faults: List<Fault> = [],
}

fn Draft.add_line(edit self, line: Int, text: Str) {
  if text.strip_prefix("==") is some(rest) {
    (number, title) = numbered(rest)
    @passages.push(DraftPassage { line, number, title })
  } else if text.strip_prefix("->") is some(rest) {
    (number, words) = numbered(rest)
    @current().choices.push(DraftChoice { line, number, text: words })
  } else if text == "@ending" {
    @current().is_ending = true
  } else if text == "@start" {
    number = @current().number
    if @start is some(first) { fail Reason.second_start(first.line) }
    @start = DraftStart { line, number }
  } else if text.starts_with("@") {
    fail Reason.unknown_mark
  }
}

fn Draft.current(self) -> edit DraftPassage fails Reason {
  if @passages.is_empty() { fail Reason.outside_passage }
  @passages[@passages.size - 1]
}

const blank = ascii_set(" \t")

// Splits " 12 The Gate" into 12 and "The Gate".
fn numbered(text: Str) -> (Int, Str) {
  trimmed = text.trim_start()
  end = trimmed.find_in(blank) else trimmed.size
  number = trimmed[..end].parse_digits(10) else fail Reason.bad_number
  (number, trimmed[end..].trim_start())
}

fn Draft.finish(take self) -> Book {
  var drafts = take @passages, faults = take @faults
  drafts.sort_by_int(draft => draft.number)  // This is stable, so a repeat follows its original.

  var positions = Map<Int, Size>()
  for position, draft in drafts {
    first = positions.get_or_insert(draft.number, position)
    if first != position {
      reason = Reason.repeated_number(draft.number, drafts[first].line)
      faults.push(Fault { line: draft.line, reason })
    }
  }

  passages = drafts.map(draft => draft.linked(positions, edit faults))
  if @start is none { faults.push(Fault { line: none, reason: :no_start }) }
  if not faults.is_empty() {
    fail Unreadable { faults: faults.sorted_by(fault => fault.line else Int.max_value()) }
  }

  marked = @start else panic("a book with no start has a fault")
  start = positions.get(marked.number) else panic("@start is inside a passage")
  Book { passages, start }
}

// Turns each choice's number into a position, or adds a fault if no passage has that number.
fn DraftPassage.linked(self, positions: Map<Int, Size>, edit faults: List<Fault>) -> Passage {
  var choices = List<Choice>()
  for choice in @choices {
    if positions.get(choice.number) is some(target) {
      choices.push(Choice { target, text: choice.text })
    } else {
      faults.push(Fault { line: choice.line, reason: :missing_target(choice.number) })
    }
  }

  Passage { number: @number, title: @title, is_ending: @is_ending, choices }
}
