// A gamebook, and the faults that can keep one from being read. src/draft.stet reads its text.
import ./captions { Captions }
import ./links { Links }

// The rest of the program knows a passage by its position in these lists, which are in order of the
// passages' numbers. A number is only a label.
pub data Book {
  numbers: List<Int>,
  links: Links,
  endings: List<u32>,  // in ascending order
  start: Size,
  captions: Captions,
  caption_places: List<Size>,  // A passage's caption is followed by those of its choices.
}
  where start < numbers.size,
    links.passage_count() == numbers.size,
    caption_places.size == numbers.size

pub fn Book.position_of(self, number: Int) -> Size? {
  position = @numbers.partition_point(other => other < number)
  if @numbers.get(position) == number { position } else { none }
}

pub type Reason =
  | bad_number
  | unknown_mark
  | outside_passage
  | repeated_number(number: Int, first_line: Int)
  | missing_target(number: Int)
  | second_start(first_line: Int)
  | no_start

// `line` is none for a fault of the book as a whole.
pub data Fault { line: Int?, reason: Reason }

pub data Unreadable { faults: List<Fault> }

pub fn Reason.message(self) -> Text {
  match self {
    :bad_number => "expected a passage's number, in digits, and then a space or the end of the line"
    :unknown_mark => "expected @start or @ending, alone on its line"
    :outside_passage => "this comes before the first passage"
    :repeated_number(number, first_line) => "passage {number} already began on line {first_line}"
    :missing_target(number) => "this choice goes to passage {number}, which isn't in the book"
    :second_start(first_line) => "the book already has a @start, on line {first_line}"
    :no_start => "no passage is marked @start"
  }
}
