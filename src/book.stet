// A gamebook, and the faults that can keep one from being read. src/draft.stet reads its text.
import ./captions { Captions }
import ./links { Links }

// The rest of the program knows a passage by its position in these lists, which are in order of the
// passages' numbers. A number is only a label.
pub type Book {
  pub readonly numbers: List<Int>,
  pub readonly links: Links,
  pub readonly endings: List<u32>,
  pub readonly start: Size,
  pub readonly captions: Captions,
  pub readonly caption_places: List<Size>,  // A passage's caption is followed by its choices'.
}
  where start < numbers.size,
    links.passage_count() == numbers.size,
    caption_places.size == numbers.size
  // Every choice goes to one of the book's passages, and every ending is one.
  claim every target in @links.targets { target < @numbers.size }
  claim every ending in @endings { ending < @numbers.size }
  // The numbers and the endings are in ascending order, with none twice.
  claim ascends(@numbers) and ascends(@endings)
  // So a dash in a list is never a minus sign.
  claim every number in @numbers { number >= 0 }

pub spec fn ascends(items: [Int]) -> Bool {
  every j in 0..items.size {
    every i in 0..j { items[i] < items[j] }
  }
}

pub fn Book.new(
  take numbers: List<Int>,
  take links: Links,
  take endings: List<u32>,
  start: Size,
  take captions: Captions,
  take caption_places: List<Size>,
) -> Book {
  proved require ascends(numbers) and ascends(endings)
  proved require every number in numbers { number >= 0 }
  proved require every ending in endings { ending < numbers.size }

  Book { numbers, links, endings, start, captions, caption_places }
}

pub fn Book.position_of(self, number: Int) -> Size? {
  claim if result is some(at) { @numbers.get(at) == number } else { not @numbers.has(number) }

  position = @numbers.partition_point(other => other < number)
  if @numbers.get(position) == number { position } else { none }
}

pub type Reason =
  | not_utf8
  | bad_number
  | unusual_space
  | number_too_large
  | unknown_mark
  | garbled_mark
  | other_break
  | near_mark
  | ending_not_alone
  | outside_passage
  | repeated_number(number: Int, first_line: Int)
  | missing_target(number: Int)
  | second_start(first_line: Int)
  | no_start

// `line` is none for a fault of the book as a whole.
pub data Fault { line: Int?, reason: Reason }

pub data Unreadable { faults: List<Fault> }

pub fn Reason.message(self) -> Text {
  match self {
    :not_utf8 => "this isn't UTF-8: save the book as UTF-8"
    :bad_number => "expected a passage's number, in digits, and then a space or the end of the line"
    :unusual_space => "there's an unusual space beside this number: retype it as an ordinary space"
    :number_too_large => "this number is too large: the largest is {Int.max_value()}"
    :unknown_mark => "expected @start or @ending, alone on its line"
    :garbled_mark => "this mark has hidden characters in or before it: retype it, and save as UTF-8"
    :other_break => "a mark here follows a line break that isn't LF or CR LF: type the break again"
    :near_mark => "this looks like a choice or a passage: begin a line with -> or ==, or reword it"
    :ending_not_alone => "@ending has to be alone on its line"
    :outside_passage => "this comes before the first passage"
    :repeated_number(number, first_line) => "passage {number} already began on line {first_line}"
    :missing_target(number) => "this choice goes to passage {number}, which isn't in the book"
    :second_start(first_line) => "the book already has a @start, on line {first_line}"
    :no_start => "no passage is marked @start"
  }
}
