import unicode
import ./sketches { Count, Sketch }

// Reads a whole text at once. Other modules' tests use it too.
pub fn parse(text: [u8]) -> Book {
  var draft = Draft.new()
  draft.add_lines(text)
  draft.finish()
}

fn faults_of(text: [u8]) -> List<(Int?, Reason)> {
  var draft = Draft.new()
  draft.add_lines(text)
  faults_in(draft)
}

fn faults_in(take draft: Draft) -> List<(Int?, Reason)> {
  _ = draft.finish() catch unreadable {
    return unreadable.faults.map(fault => (fault.line, fault.reason))
  }

  []
}

// Returns a passage's caption, and then those of its choices.
fn captions_of(book: Book, passage: Size) -> List<Text> {
  var texts = List<Text>(), place = book.caption_places[passage]
  for _ in 0..=book.links.from(passage).size {
    texts.push(book.captions.at(place).text.utf8_lossy())
    place = book.captions.at(place).next
  }

  texts
}

test "every part of the format" {
  text = "A title page\n\n== 20 The Gate\n@start\nProse, with -> and == in it.\n"
    + "  ->\t7  Climb over \n->020\n\n==7\n@ending"
  book = parse(text)
  expect book.numbers == [7, 20] and book.endings == [0] and book.start == 1
  expect book.links == Links.of([[], [0, 1]])
  expect captions_of(book, 0) == ["7"]
  expect captions_of(book, 1) == ["20 \"The Gate\"", "7 \"Climb over\"", "20"]
}

test "a byte-order mark and CR LF change nothing" {
  expect parse("\u{feff}== 1 A\r\n@start\r\n-> 1\r\n") == parse("== 1 A\n@start\n-> 1\n")
}

test "a choice indented by a word processor isn't taken for prose" {
  expect parse("== 1\n@start\n\u{a0}\u{2003}-> 1") == parse("== 1\n@start\n-> 1")
}

// Returns every character that Unicode gives this property.
fn chars_with(property: Str) -> List<Char> {
  var chars = List<Char>()
  for range in (unicode.property_ranges(property) else panic("no such property")).chunks(2) {
    for code in range[0]..=range[1] { chars.push(Char.of(u32(code)) else panic("a surrogate")) }
  }

  chars
}

test "no character that an author can't see changes the line that it begins" {
  lines = ["== 1 A", "@start", "Prose", "-> 2 Go", "== 2", "@ending"]
  book = parse(lines.join("\n"))
  for unseen in chars_with(each("White_Space", "Default_Ignorable_Code_Point")) {
    if unseen == '\n' { continue }

    for indent in ["{unseen}", " {unseen}\t{unseen}{unseen}"] {
      expect parse(lines.map(line => "{indent}{line}").join("\n")) == book
    }
  }
}

test "a number that isn't plain digits is refused" {
  number = each("", "x", "-1", "+1", "1.", "1: Go")
  expect faults_of("== 1\n@start\n{each("==", "->")} {number}") == [(3, :bad_number)]
}

test "an unusual space is blamed exactly when an ordinary one would mend the number" {
  start = "== 1\n@start\n{each("==", "->")}"
  for space in sketches.unusual_spaces.chars {
    for rest in ["_2", " _ 2 Go", " 2_Go", "_2__Go_on", " 1_200", " 2_→ 3", " 2_@ending"] {
      expect faults_of(start + rest.replace("_", "{space}")) == [(3, :unusual_space)]
    }

    for rest in [
      "_",
      "_x",
      " 2._Go",
      " 2x Go_on",
      "_9223372036854775808",
      " 9223372036854775808_A",
    ] {
      expect faults_of(start + rest.replace("_", "{space}")) == [(3, :bad_number)]
    }
  }

  for other in "\u{85}\u{180e}\u{200b}\u{200f}\u{2028}\u{2029}\u{feff}".chars {
    expect faults_of("{start} 2{other}Go") == [(3, :bad_number)]
  }
}

test "a number is called too large exactly when its size alone is wrong" (excess: u64) {
  start = "== 1\n@start\n{each("==", "->")} "
  number = "{each("", "000")}{i128(Int.max_value()) + 1 + i128(excess)}{each("", "0".repeat(200))}"
  for words in ["", " Go", "\tGo\u{a0}on", " → 3", " @ending"] {
    expect faults_of("{start}{number}{words}") == [(3, :number_too_large)]
  }

  for miswritten in ["{number}.", "{number}x Go", "-{number}", "+{number}"] {
    expect faults_of(start + miswritten) == [(3, :bad_number)]
  }
}

test "the largest number is accepted, with any zeros before it, and the next isn't" {
  zeros = each("", "0".repeat(30))
  expect faults_of("== {zeros}9223372036854775807\n@start\n-> {zeros}9223372036854775807") == []
  expect faults_of("== {zeros}9223372036854775808\n@start\n-> {zeros}9223372036854775808")
    == [(1, :number_too_large), (3, :number_too_large)]
}

test "each other fault" {
  expect faults_of("") == [(none, :no_start)]
  expect faults_of("== 1\n@start\n@end") == [(3, :unknown_mark)]
  expect faults_of("== 1\n@start\n@ending now") == [(3, :unknown_mark)]
  expect faults_of("{each("-> 1", "@start", "@ending")}\n== 1\n@start") == [(1, :outside_passage)]
  expect faults_of("== 1\n@start\n== 01") == [(3, :repeated_number(1, 1))]
  expect faults_of("== 1\n@start\n-> 2") == [(3, :missing_target(2))]
  expect faults_of("== 1\n@start\n== 2\n@start") == [(4, :second_start(2))]
}

test "all faults are given, in order" {
  expect faults_of("== 9\n-> 4\n@oops\n== 1\n-> 5\n== 9") == [
    (2, :missing_target(4)),
    (3, :unknown_mark),
    (5, :missing_target(5)),
    (6, :repeated_number(9, 1)),
    (none, :no_start),
  ]
}

test "no passage, mark or choice is lost or moved" (count: Count, seed: u32, numbering: u32) {
  sketch = Sketch.new(count, seed)
  numbers = sketch.any_numbers(numbering)
  book = parse(sketch.text(numbers))
  expect book.numbers == numbers.sorted()
  expect book.numbers[book.start] == numbers[sketch.start]
  for at, number in book.numbers {
    position = numbers.find(number) else panic("the numbers were just compared")
    expect captions_of(book, at)[0] == "{number} \"{position}\""
    expect book.endings.has(u32(at)) == sketch.is_ending[position]
    expect book.links.from(at).map(target => book.numbers[target])
      == sketch.targets[position].map(target => numbers[target])
  }
}

test "a text gives the same book in any pieces" (count: Count, seed: u32, piece_size: u8) {
  text = Sketch.new(count, seed).messy_text(seed)
  whole = parse(text) catch _ { return }
  var draft = Draft.new()
  for lines in text.split_inclusive('\n').chunks(Int(piece_size) + 1) {
    draft.add_lines(concat(lines))
  }

  expect draft.finish() == whole
}

// The text is either refused, or has all that the original has, apart from captions.
fn expect_nothing_is_dropped(text: [u8], original: Str) {
  expected = parse(original)
  book = parse(text) catch _ { return }
  expect (book.numbers, book.start) == (expected.numbers, expected.start)
  expect (book.links, book.endings) == (expected.links, expected.endings)
}

// Unicode says that each of these ends a line.
const other_breaks: List<Text> = ["\r", "\u{b}", "\u{c}", "\u{85}", "\u{2028}", "\u{2029}"]

test "nothing is dropped, whatever ends a line" (count: Count, seed: u32, place: u16, pad: u8) {
  sketch = Sketch.new(count, seed)
  original = sketch.text(sketch.any_numbers(seed)).replace("prose", "e".repeat(pad))
  var lines = original.lines().map(line => "{line}\n")
  edit line = lines[place % lines.size]
  line = line.replace("\n", "{each(other_breaks)}{each("", " \u{200b}")}")
  expect_nothing_is_dropped(lines.join(""), original)
}

test "those breaks can still be used in prose, in captions and before a line" {
  other = each(other_breaks)
  text = "{other}== 1 A{other}B\n@start{other}\nC{other}D -> E{other}- F\n{other}-> 1 G{other}H"
  expect parse(text).links == Links.of([[0]])
}

const small_book = "== 1\n@start\n-> 2\n-> 1\n== 2\n@ending\n== 3\n-> 2\n"

test "nothing is dropped for a byte that can't be shown, wherever it is" {
  for code in 0..256 {
    byte = u8(code)
    if byte is '\t' | '\n' | ' '..='~' { continue }

    for at in 0..=small_book.size {
      expect_nothing_is_dropped(concat([small_book[..at], [byte], small_book[at..]]), small_book)
    }
  }
}

test "nothing is dropped for an invisible character, wherever it is" {
  unseen = each("\u{ad}", "\u{200b}", "\u{200f}", "\u{2060}", "\u{feff}", "\u{9b}", "\u{fffd}")
  for at in 0..=small_book.size {
    expect_nothing_is_dropped("{small_book[..at]}{unseen}{small_book[at..]}", small_book)
  }
}

test "nothing is dropped from lines that are in UTF-16" (count: Count, seed: u32, place: u16) {
  sketch = Sketch.new(count, seed)
  original = sketch.text(sketch.any_numbers(seed))
  lines = original.split_inclusive('\n').list()
  first = place % lines.size
  is_big_endian = each(false, true)
  wide = lines[first..].join("").bytes
    .flat_map(byte => if is_big_endian { [0, byte] } else { [byte, 0] })
  expect_nothing_is_dropped(concat([lines[..first].join(""), wide]), original)
}

test "another encoding is refused at its line, wherever it is" {
  foreign = each(sketches.foreign_bytes)
  text = "A foreword\n== 1 A title\n@start\n{"w".repeat(140)}\n -> 1 Go\n-> 1\r\n@ending\n"
    + "w".repeat(140)
  for at in 0..=text.size {
    expect faults_of(concat([text[..at], foreign, text[at..]]))
      == [(text[..at].count("\n") + 1, :not_utf8)]
  }
}

test "only the first line in another encoding is named" (
  count: Count,
  seed: u32,
  places: [u16; 2],
) {
  var text = Sketch.new(count, seed).text(List.filled_by(count, at => at)).into_bytes()
  sketches.damage(edit text, seed)
  var lines = text.split('\n').map(line => copy line)
  spoiled = places.map(place => place % lines.size)
  foreign = each(sketches.foreign_bytes)
  for at in spoiled { lines[at].extend(foreign) }

  var draft = Draft.new()
  for piece in lines.map(line => concat([line, "\n"])).chunks(each(1, 7, lines.size)) {
    draft.add_lines(piece.flatten())
  }

  expect faults_in(draft) == [(min(spoiled[0], spoiled[1]) + 1, :not_utf8)]
}

test "U+FFFD, and ESC without a $ straight after it, can be used in prose and in captions" {
  odd = each("\u{fffd}", "\u{1b}", "$\u{1b}", "\u{1b} $", "\u{1b}(B", "\u{10ffff}")
  text = "== 1 {odd}\n$\n@start\n{odd}A -> B\n{odd}@home\n-> 1 {odd}"
  expect parse(text).links == Links.of([[0]])
}

// Puts the words in prose, a title and a choice, and before the first passage.
fn expect_refused_everywhere(words: Str, prose_after: Size, reason: Reason) {
  end = "\n".repeat(prose_after)
  expect faults_of("{words}\n== 1\n@start{end}") == [(1, reason)]
  for mark in ["", "== 2 ", "-> 1 "] {
    expect faults_of("== 1\n@start\n{mark}{words}{end}") == [(3, reason)]
  }
}

test "any arrow or == before a digit is refused, with any white space" {
  for gap in ["", " ", " \t ", "\u{a0}", "\u{202f}\u{2003}"] {
    for sign in ["→", "⇒", "==", "-{gap}>", "={gap}>", "–{gap}>", "—{gap}>"] {
      for digit in 0..10 {
        expect_refused_everywhere("w{sign}{gap}{digit}", 200, :near_mark)
      }
    }
  }
}

test "a near mark is refused wherever it falls in a block" {
  sign = each("→", "⇒", "->", "==")
  for size in 1..200 {
    for prose_after in [0, 1, 200] {
      expect_refused_everywhere("{"w".repeat(size)}{sign}9", prose_after, :near_mark)
    }
  }
}

test "a line is named once for near marks, and not if its mark or number is refused" {
  expect faults_of("== 1\n@start\n= 2 → 3 == 4") == [(3, :near_mark)]
  expect faults_of("== 1\n@start\n{each("-> x → 3", "=== 3", "==> 3")}") == [(3, :bad_number)]
  expect faults_of("== 1\n@start\n@ending → 3") == [(3, :unknown_mark)]
  expect faults_of("== 1\n@start\n\0-> 3") == [(3, :garbled_mark)]
  expect faults_of("== 1\n@start\nGo\r-> 3") == [(3, :other_break)]
}

test "a hidden mark is named before a line's other faults, and in place of a near mark" {
  expect faults_of("-> 1 → 1\r@start\n== 1\n@start\n-> x\r@start\n@end\r@start\n= 2\r@start\n-> 2")
    == [
      (1, :other_break),
      (1, :outside_passage),
      (4, :other_break),
      (4, :bad_number),
      (5, :other_break),
      (5, :unknown_mark),
      (6, :other_break),
    ]
}

test "a passage or a choice with a near mark in its words still counts" {
  expect faults_of("-> 1 → 1\n== 1 → 1\n@start\n-> 1\n-> 2 → 1\n== 1 → 1") == [
    (1, :outside_passage),
    (1, :near_mark),
    (2, :near_mark),
    (5, :near_mark),
    (5, :missing_target(2)),
    (6, :near_mark),
    (6, :repeated_number(1, 2)),
  ]
}

test "an @ending among other words is refused, wherever it falls in a block" {
  (filler, after) = (each("w", "é"), each("", "s", " and @ending"))
  for size in 1..200 {
    for prose_after in [0, 200] {
      expect_refused_everywhere(
        "{filler.repeat(size)}@ending{after}",
        prose_after,
        :ending_not_alone,
      )
    }
  }
}

test "words that are only like @ending aren't refused" {
  words = each("ending", "@endin", "@ ending", "@Ending", "＠ending", "@start", "me@home")
  text = "A {words}\n== 1 {words}\n@start\nA {words}\n-> 1 {words}{"\n".repeat(each(0, 200))}"
  expect parse(text).links == Links.of([[0]]) and parse(text).endings.is_empty()
}

test "a line that's miswritten in another way isn't told about its @ending too" {
  (line, reason) = each(
    ("== 2. @ending", Reason.bad_number),
    ("-> @ending", :bad_number),
    ("@start @ending", :unknown_mark),
    ("@ending @ending", :unknown_mark),
    ("\0@ending", :garbled_mark),
    ("You die.\r@ending", :other_break),
    ("You die. @ending → 1", :near_mark),
    ("= 2 @ending", :near_mark),
  )

  expect faults_of("== 1\n@start\n{line}") == [(3, reason)]
}

test "a passage or a choice with @ending in its words still counts" {
  text = "-> 1 @ending\n== 1 @ending\n@start\n-> 1\n-> 2 @ending\n== 1 @ending"
  expect faults_of(text + "\n".repeat(each(0, 200))) == [
    (1, :outside_passage),
    (1, :ending_not_alone),
    (2, :ending_not_alone),
    (5, :ending_not_alone),
    (5, :missing_target(2)),
    (6, :ending_not_alone),
    (6, :repeated_number(1, 2)),
  ]
}

test "only a choice's first number counts, and look-alike arrows and marks are prose" {
  book = parse("== 1\n@start\n-> 1 or 9\n-> 1 200\n➔ 9\n-\\> 9\n＝＝ 3\n＠ending")
  expect book.links == Links.of([[0, 0]]) and book.endings.is_empty()
}

const decimal_digits = ascii_set("0123456789")

test "one mistyped header gets its line named, and no other" (count: Count, seed: u32, place: u8) {
  text = Sketch.new(count, seed).messy_text(seed)
  _ = parse(text) catch _ { return }
  var lines = text.split('\n').map(line => copy line)
  headers = List.filled_by(lines.size, at => at).filter(at => lines[at].contains("=="))
  at = headers[each(0, place % headers.size)]

  header = lines[at]
  mark = header.find('=') else panic("a header has a mark")
  number_end =
    header.skip(header.find_in(decimal_digits) else panic("and a number"), decimal_digits)
  for slip in [".", "a", "Z", "é"] {
    lines[at] = concat([header[..number_end], slip, header[number_end..]])
    expect faults_of(lines.join("\n".bytes)) == [(at + 1, :bad_number)]
  }

  lines[at] = concat([header[..mark], header[mark + 1..]])
  expect faults_of(lines.join("\n".bytes)) == [(at + 1, :near_mark)]
}

test "the marks and choices under a refused header are checked like any others" {
  too_large = "== 9223372036854775808"
  header = each("==", "== x", "== #2", "=== 2", too_large)
  reason = if header == too_large { Reason.number_too_large } else { :bad_number }
  expect faults_of("-> 1\n{header}\n@start\n@ending\n-> 0\n-> 2\n-> 1\n@start\n== 1\n== 1") == [
    (1, :outside_passage),
    (2, reason),
    (5, :missing_target(0)),
    (6, :missing_target(2)),
    (8, :second_start(3)),
    (10, :repeated_number(1, 9)),
  ]
}

test "a refused header stands for the digits that it begins with, and repeats no number" {
  (header, reason) = each(
    ("== 2a", Reason.bad_number),
    ("==002.5", :bad_number),
    ("==\u{a0}2", :unusual_space),
    ("=2", :near_mark),
    ("=\u{a0}2.", :near_mark),
  )

  expect faults_of("{header}\n@start\n-> 2\n-> 25") == [(1, reason), (4, :missing_target(25))]
  expect faults_of("{header}\n@start\n== 2\n{header}\n== 2")
    == [(1, reason), (4, reason), (5, :repeated_number(2, 3))]
}

test "an arrow or a bad choice doesn't begin a passage" {
  (line, reason) = each(("=> 2", Reason.near_mark), ("A == 2", :near_mark), ("-> 2.", :bad_number))
  expect faults_of("{line}\n@ending\n== 1\n@start\n-> 2")
    == [(1, reason), (2, :outside_passage), (5, :missing_target(2))]
}
