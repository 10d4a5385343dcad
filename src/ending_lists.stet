// Writes the lists of endings in the report's entries.
import ./bits { is_set }
import ./book { Book }
import ./lists { Speller, is_list, names }
import ./open_endings { OpenEndings }
import ./reach { leads }

// A set's list is kept once it has been spelled this many times, so few are kept for nothing.
const often = 8

// With more sets than this, preparing the speller saves more than it costs.
const many_sets = 100

pub type EndingLists {
  pub readonly open: read OpenEndings,
  pub readonly speller: Speller,
  // counts each set's uses up to `often`, and then is `often` plus its index in `kept`
  use_counts: List<u32>,
  kept: List<List<u8>> = [],  // the spelled lists of the sets that are used often
  lost: List<u64>,            // is scratch space, for the endings that a choice closes
}
  claim @speller.numbers.size == @open.endings.size
  // A list that's kept is its own set's.
  claim every set, uses in @use_counts {
    uses < often
      or @kept.get(uses - often) is some(text)
        and is_list(text, @speller.numbers, @open.sets.words_of(set))
  }

pub fn EndingLists.new(book: Book, open: OpenEndings) -> EndingLists {
  proved require open.endings == book.endings
  claim result.open == open
  claim result.speller.numbers == book.endings.map(ending => book.numbers[ending])

  var speller = Speller.new(book.endings.map(ending => book.numbers[ending]))
  if open.sets.sizes.size > many_sets { speller.prepare_fours() }

  use_counts = List.filled(open.sets.sizes.size, u32(0))
  EndingLists { open, speller, use_counts, lost: List.filled(open.sets.width, 0) }
}

// Ends a line that has `column` characters, with exactly the endings that the passage leads to.
pub inline fn EndingLists.add_open(edit self, edit out: List<u8>, column: Size, passage: Size) {
  proved require @open.can_end(passage)
  spec open = old @open
  spec numbers = old @speller.numbers
  claim @open == open and @speller.numbers == numbers
  claim lists.add_wrapped.calls.size == 1
  claim before lists.add_wrapped(_, _, text) {
    names(text, numbers, i => leads(open.links, passage, open.endings.get(i) else 0))
  }

  set = @open.set_of[passage]
  if @use_counts[set] >= often {
    lists.add_wrapped(edit out, column, @kept[@use_counts[set] - often])
    return
  }

  size = @speller.spell(@open.sets.row(set))
  lists.add_wrapped(edit out, column, @speller.line[..size])
  @use_counts[set] += 1
  if @use_counts[set] == often {
    @use_counts[set] += u32(@kept.size)
    @kept.push(copy @speller.line[..size])
  }
}

// The same, with exactly the endings that `from` leads to and `to` doesn't.
pub inline fn EndingLists.add_lost(
  edit self,
  edit out: List<u8>,
  column: Size,
  from: Size,
  to: Size,
) {
  proved require @open.loses_ending(from, to)
  spec open = old @open
  spec numbers = old @speller.numbers
  claim @open == open and @speller.numbers == numbers
  claim lists.add_wrapped.calls.size == 1
  claim before lists.add_wrapped(_, _, text) {
    names(text, numbers, i => open.is_lost(from, to, open.endings.get(i) else 0))
  }

  bits.subtract(@open.sets.row(@open.set_of[from]), @open.sets.row(@open.set_of[to]), edit @lost)

  size = @speller.spell(@lost)
  lists.add_wrapped(edit out, column, @speller.line[..size])
}
