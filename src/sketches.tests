// Generated books, for the tests of other modules.
import random { Rng }

// A book as its author thinks of it. A passage keeps its position here, whatever it's numbered.
pub data Sketch { targets: List<List<Size>>, is_ending: List<Bool>, start: Size }

pub type Count = Int where 1 <= it <= 80

// The mix varies from seed to seed, so some books are sound, and some are full of mistakes.
pub fn Sketch.new(count: Count, seed: u32) -> Sketch {
  var rng = random.new(seed)
  most_choices = rng.between(1, 4)
  reach = if rng.chance(0.5) { 3 } else { count }  // Short links make many small loops.
  ending_chance = 0.4 * rng.float()

  var targets = List.filled(count, List<Size>())
  for from, edit choices in targets {
    for _ in 0..rng.between(0, most_choices) {
      choices.push(rng.between(max(from - reach, 0), min(from + reach, count - 1)))
    }
  }

  is_ending = List.filled_by(count, _ => rng.chance(ending_chance))
  Sketch { targets, is_ending, start: rng.below(count) }
}

// In this kind most passages can be reached, often by several routes that are as short.
pub fn Sketch.braided(count: Count, seed: u32) -> Sketch {
  var sketch = Sketch.new(count, seed), rng = random.new(Int(seed) + 1)
  for from, edit choices in sketch.targets {
    if rng.chance(0.05) { continue }

    for _ in 0..rng.between(1, 2) { choices.push(min(from + rng.between(1, 3), count - 1)) }
    rng.shuffle(edit choices)
  }

  Sketch { ..sketch, start: 0 }
}

pub fn Sketch.of_either_kind(count: Count, seed: u32) -> Sketch {
  if seed % 2 == 0 { Sketch.braided(count, seed) } else { Sketch.new(count, seed) }
}

// Returns the targets of every book of three passages in which no choice is repeated. There are
// nine possible choices, and each bit of `links` says whether a book has one of them.
pub fn ways_to_link_three() -> List<List<List<Size>>> {
  all: List<Size> = [0, 1, 2]
  List.filled_by(1 << 9, links => {
    all.map(from => all.filter(to => (links >> (3 * from + to)) & 1 == 1))
  })
}

// Returns up to `most` of the passages, perhaps with repeats.
pub fn Sketch.some_passages(self, most: Size, edit rng: Rng) -> List<Size> {
  List.filled_by(rng.between(0, most), _ => Size(rng.below(@targets.size)))
}

// Returns a different number for each passage, in no order and with gaps.
pub fn Sketch.any_numbers(self, seed: u32) -> List<Int> {
  var rng = random.new(seed), numbers = List.filled_by(@targets.size * 5 / 4, i => i)
  rng.shuffle(edit numbers)
  numbers.truncate(@targets.size)
  numbers
}

// Writes the book with these numbers. A passage's title is its position in the sketch.
pub fn Sketch.text(self, numbers: [Int]) -> Text {
  var text = ""
  for position, choices in @targets {
    text.add("== {numbers[position]} {position}\n")
    if position == @start { text.add("@start\n") }
    text.add("Some prose.\n")
    for target in choices { text.add("-> {numbers[target]} Go on\n") }
    if @is_ending[position] { text.add("@ending\n") }
  }

  text
}

// Writes the book as a careless author or an odd editor might. The numbers may be huge or padded,
// and the words may be long, or have odd characters. About one line in `tidiness` has each oddity.
pub fn Sketch.messy_text(self, seed: u32) -> List<u8> {
  var rng = random.new(seed), text = List<u8>()
  tidiness = [2, 10, 100][rng.below(3)]
  base = [0, 1, 990, 9_999_990, (1 << 32) - 20, Int.max_value() - 10_000_000][rng.below(6)]
  step = [1, 1, 1, 1009][rng.below(4)]
  var numbers = @any_numbers(seed).map(number => base + step * number)
  if rng.chance(0.3) { numbers = List.filled_by(numbers.size, at => base + at) }

  for _ in 0..rng.below(8) - 5 { text.extend("\u{feff}") }
  for position, choices in @targets {
    add_line(edit text, "==", numbers[position], tidiness, edit rng)
    if position == @start { add_line(edit text, "@start", none, tidiness, edit rng) }
    for _ in 0..rng.below(3) {
      text.extend(["A", "\u{201c}", " A", "-A", "=A", "\r\nA"][rng.below(6)])
      add_words(edit text, tidiness, edit rng)
      text.extend("\n".repeat(if rng.below(20 * tidiness) == 0 { 300 } else { 1 }))
    }

    for target in choices {
      add_line(edit text, "->", numbers[target], tidiness, edit rng)
    }

    for _ in 0..Int(@is_ending[position]) * rng.between(1, 2) {
      add_line(edit text, "@ending", none, tidiness, edit rng)
    }
  }

  if rng.chance(0.3) { text.pop() }
  text
}

const spaces: List<Text> = ["", " ", "  ", "\t", "\r", "\u{b}", "\u{c}", "\u{a0}", "\u{2003}"]

// Unicode's category Zs, but for the ordinary space.
pub const unusual_spaces: Text = "\u{a0}\u{1680}\u{2000}\u{2001}\u{2002}\u{2003}\u{2004}\u{2005}"
  + "\u{2006}\u{2007}\u{2008}\u{2009}\u{200a}\u{202f}\u{205f}\u{3000}"

const odd_words: List<Text> = [
  " ",
  "\t",
  "\r",
  "\u{1b}",
  "\u{7f}",
  "é",
  "\u{200e}",
  "\u{200f}",
  "\u{61c}",
  "\u{202e}",
  "\u{fffd}",
  "🙂",
  "\"",
  "1",
]

fn add_line(edit text: List<u8>, mark: Str, number: Int?, tidiness: Int, edit rng: Rng) {
  if rng.below(tidiness) == 0 {
    text.extend(["\u{feff}", "\u{200b}", "\u{200f}"][rng.below(3)])
  }

  if rng.below(tidiness) == 0 { text.extend(spaces[rng.below(spaces.size)]) }
  text.extend(mark)
  if number is some(value) {
    text.extend(if rng.below(tidiness) == 0 { ["", "  ", "\t", " 00"][rng.below(4)] } else { " " })
    text.extend("{value}")
    if rng.below(tidiness) != 0 {
      text.extend(if rng.below(tidiness) == 0 { ["  ", "\t"][rng.below(2)] } else { " " })
      add_words(edit text, tidiness, edit rng)
    }
  }

  if rng.below(tidiness) == 0 { text.extend(spaces[rng.below(spaces.size)]) }
  text.push('\n')
}

fn add_words(edit text: List<u8>, tidiness: Int, edit rng: Rng) {
  for _ in 0..2 {
    if rng.below(tidiness) == 0 { text.extend(odd_words[rng.below(odd_words.size)]) }
    if rng.below(4 * tidiness) == 0 { text.extend("{Char(u8(rng.between(128, 255)))}") }
    text.extend("w".repeat(rng.below(if rng.below(tidiness) == 0 { 160 } else { 25 })))
  }
}

const signs: List<Text> = [
  "-", "=", ">", "→", "⇒", "–", "—", "->", "==", "←", "⇐", "@", "@start", "@ending",
]

const gaps: List<Text> = [" ", " ", "\t", "\r", "\u{a0}", "\u{202f}", "\u{200b}"]
const fillers: List<Text> = ["0", "1", "2", "9", "٣", ".", "w"]

// Returns lines that are jumbles of signs, white space and digits, in prose, titles and choices.
pub fn jumbled_text(seed: u32) -> Text {
  var rng = random.new(seed), text = ""
  for _ in 0..100 {
    text.add(["", "", "", "== {rng.below(30)} ", "-> {rng.below(30)} "][rng.below(5)])
    if rng.chance(0.3) { text.add("w".repeat(rng.below(140))) }
    for _ in 0..rng.below(4) {
      for pieces in [signs, signs, fillers] {
        if rng.chance(0.7) { text.add(pieces[rng.below(pieces.size)]) }
        if rng.chance(0.3) { text.add(gaps[rng.below(gaps.size)]) }
      }
    }

    text.push('\n')
  }

  text
}

// Changes a few of a book's ASCII characters, which often makes faults. The text is still UTF-8, or
// that fault would hide the others.
pub fn damage(edit text: [u8], seed: u32) {
  var rng = random.new(seed)
  replacements = "0123456789\n\n\n\r\0@=-> x".bytes
  for _ in 0..rng.between(1, 1 + text.size / 50) {
    edit byte = text[rng.below(text.size)]
    if byte < 128 { byte = replacements[rng.below(replacements.size)] }
  }
}

// Wherever one of these is put in a UTF-8 book, its line is in another encoding.
pub const foreign_bytes: List<List<u8>> = [
  [0x96],                    // continues nothing
  [0xe9],                    // is cut short
  [0xf0, 0x9f, 0x99],        // is cut short later
  [0xc0, 0x80],              // is longer than it need be
  [0xed, 0xa0, 0x80],        // is a surrogate
  [0xf4, 0x90, 0x80, 0x80],  // is past U+10FFFF
  [0xff, 0xfe],              // is UTF-16's byte-order mark
  [0x1b, '$'],               // is ISO-2022-JP's escape
]
