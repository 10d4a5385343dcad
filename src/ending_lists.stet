// Writes the lists of endings in the report's entries.
import ./bits { is_set }
import ./book { Book }
import ./lists { Speller, is_list, names }
import ./open_endings { OpenEndings }
import ./reach { leads }

// A set's list is kept once it has been spelled this many times, so few are kept for nothing.
const often = 8

// With more sets than this, preparing the speller saves more than it costs.
const many_sets = 100

// A set's list has been spelled a few times so far, or is in `EndingLists.kept`.
type Use = spelled(times: u32) | kept(index: u32)

pub type EndingLists {
  pub readonly open: read OpenEndings,
  pub readonly speller: Speller,
  uses: List<Use>,            // one for each set
  kept: List<List<u8>> = [],  // the spelled lists of the sets that are used often
  lost: List<u64>,            // is scratch space, for the endings that a choice closes
}
  claim @speller.numbers.size == @open.endings.size
  // A list that's kept is its own set's.
  claim every set, use in @uses {
    if use is :kept(index) {
      @kept.get(index) is some(text) and is_list(text, @speller.numbers, @open.sets.words_of(set))
    }
  }

pub fn EndingLists.new(book: Book, open: OpenEndings) -> EndingLists {
  proved require open.endings == book.endings
  claim result.open == open
  claim result.speller.numbers == book.endings.map(ending => book.numbers[ending])

  var speller = Speller.new(book.endings.map(ending => book.numbers[ending]))
  if open.sets.sizes.size > many_sets { speller.prepare_fours() }

  uses = List.filled(open.sets.sizes.size, Use.spelled(0))
  EndingLists { open, speller, uses, lost: List.filled(open.sets.width, 0) }
}

// Ends a line that has `column` characters, with exactly the endings that the passage leads to.
pub inline fn EndingLists.add_open(edit self, edit out: List<u8>, column: Size, passage: Size) {
  proved require @open.can_end(passage)
  spec open = old @open
  spec numbers = old @speller.numbers
  claim @open == open and @speller.numbers == numbers
  claim lists.add_wrapped.calls.size == 1
  claim before lists.add_wrapped(_, _, text) {
    names(text, numbers, i => leads(open.links, passage, open.endings.get(i) else 0))
  }

  set = @open.set_of[passage]
  match @uses[set] {
    :kept(index) => lists.add_wrapped(edit out, column, @kept[index])
    :spelled(times) if times < often - 1 => {
      @speller.add(edit out, column, @open.sets.row(set))
      @uses[set] = :spelled(times + 1)
    }
    :spelled(_) => {
      list = @speller.list_of(@open.sets.row(set))
      lists.add_wrapped(edit out, column, list)
      @uses[set] = :kept(u32(@kept.size))
      @kept.push(list)
    }
  }
}

// The same, with exactly the endings that `from` leads to and `to` doesn't.
pub inline fn EndingLists.add_lost(
  edit self,
  edit out: List<u8>,
  column: Size,
  from: Size,
  to: Size,
) {
  proved require @open.loses_ending(from, to)
  spec open = old @open
  spec numbers = old @speller.numbers
  claim @open == open and @speller.numbers == numbers
  claim lists.add_wrapped.calls.size == 1
  claim before lists.add_wrapped(_, _, text) {
    names(text, numbers, i => open.is_lost(from, to, open.endings.get(i) else 0))
  }

  bits.subtract(@open.sets.row(@open.set_of[from]), @open.sets.row(@open.set_of[to]), edit @lost)
  @speller.add(edit out, column, @lost)
}
