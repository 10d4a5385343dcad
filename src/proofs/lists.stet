// Why the speller's walk over a row's bits writes the list that src/ranges.stet defines.
part of lists

// The text for the first `count` numbers. An unfinished range has only its first number so far.
spec fn spelled(numbers: [Int], subset: [u64], count: Int) -> [u8] {
  if count <= 0 { return [] }

  (at, before) = (count - 1, spelled(numbers, subset, count - 1))
  if not is_written(numbers, subset, at) { return before }
  if ends_range(numbers, subset, at) { return with_range_end(before, numbers[at]) }
  before + item(numbers[at])
}

spec fn with_range_end(text: [u8], last: Int) -> [u8] {
  text[..max(text.size - 1, 0)] + "-".bytes + signed_decimal(last) + ",".bytes
}

spec fn is_written(numbers: [Int], subset: [u64], at: Int) -> Bool {
  0 <= at < numbers.size and is_set(subset, at) and not is_inside(numbers, subset, at)
}

spec fn ends_range(numbers: [Int], subset: [u64], at: Int) -> Bool {
  is_inside(numbers, subset, at - 1) and not is_inside(numbers, subset, at)
}

proof fn spells_ranges(numbers: [Int], subset: [u64], count: Int) {
  require count <= numbers.size

  spec all = ranges.ranges_of(numbers, subset, count)
  claim spelled(numbers, subset, count)
    == if is_inside(numbers, subset, count - 1) and all.last() is some(open) {
      ranges.text_of(all[..all.size - 1]) + item(open.first)
    } else {
      ranges.text_of(all)
    }

  if count > 0 {
    spells_ranges(numbers, subset, count - 1)
    ranges.has_last_range(numbers, subset, count - 1)
  }
}

// The items for the first `count` bits of a word, whose lowest is for `numbers[base]`.
spec fn items(numbers: [Int], base: Int, word: u64, count: Int) -> [u8] {
  if count <= 0 { return [] }

  before = items(numbers, base, word, count - 1)
  if has_bit(word, count - 1) and numbers.get(base + count - 1) is some(number) {
    return before + item(number)
  }

  before
}

// Each of the word's bits is for one of the first `count` numbers.
spec fn fits(word: u64, base: Int, count: Int) -> Bool {
  every k in 0..64 {
    if has_bit(word, k) { base + k < count }
  }
}

proof fn skips_bits(numbers: [Int], base: Int, word: u64, from: Int, to: Int) {
  require 0 <= from <= to, every k in from..to { not has_bit(word, k) }
  claim items(numbers, base, word, to) == items(numbers, base, word, from)

  if from < to { skips_bits(numbers, base, word, from, to - 1) }
}

proof fn skips_numbers(numbers: [Int], subset: [u64], from: Int, to: Int) {
  require 0 <= from <= to, every at in from..to { at >= numbers.size or not is_set(subset, at) }
  claim spelled(numbers, subset, to) == spelled(numbers, subset, from)

  if from < to { skips_numbers(numbers, subset, from, to - 1) }
}

// `part` has the bits of `word` from `from` on, as far as `count`.
proof fn joins_items(numbers: [Int], base: Int, word: u64, from: Int, part: u64, count: Int) {
  require 0 <= from, 0 <= count, every k in 0..count { has_bit(part, k) == has_bit(word, from + k) }
  claim items(numbers, base, word, from + count)
    == items(numbers, base, word, from) + items(numbers, base + from, part, count)

  if count > 0 { joins_items(numbers, base, word, from, part, count - 1) }
}

// Where no range ends, the list is just the items of the numbers that are written.
proof fn spells_items(numbers: [Int], subset: [u64], base: Int, word: u64, from: Int, to: Int) {
  require 0 <= base, 0 <= from <= to <= 64
  require every k in 0..to {
    has_bit(word, k) == (k >= from and is_written(numbers, subset, base + k))
  }

  require every k in from..to { not ends_range(numbers, subset, base + k) }
  claim spelled(numbers, subset, base + to)
    == spelled(numbers, subset, base + from) + items(numbers, base, word, to)

  if from < to {
    spells_items(numbers, subset, base, word, from, to - 1)
  } else {
    skips_bits(numbers, base, word, 0, to)
  }
}

// The table has the text of each subset whose numbers are among the first `count`.
spec fn Fours.are_right(self, numbers: [Int], count: Int) -> Bool {
  @pieces.size == @sizes.size and every group in 0..@sizes.size {
    has_subsets(@pieces[group], @sizes[group], numbers, group, subset_count(count - 4 * group))
  }
}

spec fn subset_count(members: Int) -> Int { 1 << min(max(members, 0), 4) }

spec fn has_subsets(
  pieces: [Piece; 16],
  sizes: [PieceSize; 16],
  numbers: [Int],
  group: Int,
  count: Int,
) -> Bool {
  every subset in 0..16 {
    if subset < count {
      pieces[subset][..sizes[subset]] == items(numbers, 4 * group, u64(subset), 4)
    }
  }
}

// A subset of four is the one without its highest bit, and then that bit's item.
proof fn adds_highest(numbers: [Int], at: Int, earlier: Int) {
  require 0 <= at < numbers.size, 0 <= earlier < 1 << (at % 4)

  spec base = at / 4 * 4
  claim items(numbers, base, u64((1 << (at % 4)) + earlier), 4)
    == items(numbers, base, u64(earlier), 4) + item(numbers[at])

  (k, subset) = (at % 4, u64((1 << (at % 4)) + earlier))
  prove every i in 0..4 { has_bit(subset, i) == (i == k or has_bit(u64(earlier), i)) }
  prove every i in k..4 { not has_bit(u64(earlier), i) }
  joins_items(numbers, base, subset, 0, u64(earlier), k)
}

spec fn Speller.has_line(self, end: Int, text: [u8]) -> Bool {
  0 <= end <= @line.size and @line[..end] == text
}

// The line has the first `words` of the subset, and `inner` tells whether they end inside a range.
spec fn Speller.has_spelled(self, subset: [u64], words: Int, end: Int, inner: u64) -> Bool {
  @has_line(end, spelled(@numbers, subset, 64 * words))
    and has_bit(inner, 63) == is_inside(@numbers, subset, 64 * words - 1)
}

proof fn skips_words(speller: Speller, subset: [u64], from: Int, to: Int, end: Int, inner: u64) {
  require 0 <= from <= to <= subset.size, every at in from..to { subset[at] == 0 }
  require speller.has_spelled(subset, from, end, inner)
  claim speller.has_spelled(subset, to, end, inner)

  skips_numbers(speller.numbers, subset, 64 * from, 64 * to)
}

// From bit `from` on, `word` has the numbers to write, and `ends` those that end a range.
spec fn are_marks(numbers: [Int], subset: [u64], at: Int, word: u64, ends: u64, from: Int) -> Bool {
  (every k in 0..64 {
    has_bit(word, k) == (k >= from and is_written(numbers, subset, 64 * at + k))
  })
    and every k in 0..64 {
      has_bit(ends, k) == (k >= from and ends_range(numbers, subset, 64 * at + k))
    }
}

proof fn marks_word(numbers: [Int], subset: [u64], at: Int, previous: u64, inner: u64) {
  require 0 <= at < subset.size, is_subset(subset, numbers.size)
  require has_bit(previous, 63) == is_inside(numbers, subset, 64 * at - 1)
  require every k in 0..64 { has_bit(inner, k) == is_inside(numbers, subset, 64 * at + k) }

  spec shifted = (inner <<% 1) | (previous >> 63)
  claim are_marks(numbers, subset, at, subset[at] & ~inner, shifted & ~inner, 0)
}

proof fn spells_list(numbers: [Int], subset: [u64]) {
  require is_subset(subset, numbers.size), numbers.size <= 64 * subset.size
  claim spelled(numbers, subset, 64 * subset.size) == list_text(numbers, subset)
  claim bits.is_empty(subset) or list_text(numbers, subset).size > 0

  skips_numbers(numbers, subset, numbers.size, 64 * subset.size)
  spells_ranges(numbers, subset, numbers.size)
  ranges.has_a_range(numbers, subset, numbers.size)
}

proof fn ink_splits(text: [u8], at: Int) {
  require 0 <= at <= text.size
  claim ink(text) == ink(text[..at]) + ink(text[at..])
}
