// The endings that are open from each passage. A set of them is a row, with a bit for each of the
// book's endings.
import ./bits
import ./closure { Closure, Turns, are_open_endings }
import ./links { Links }
import ./reach { leads, offers }

// Many passages may share a set, but two sets may also be equal.
pub type OpenEndings {
  pub readonly set_of: List<u32>,  // for each passage
  pub readonly sets: Sets,
  pub readonly links: ProofOnly<Links>,
  pub readonly endings: ProofOnly<List<u32>>,
}
  claim @set_of.size == @links.passage_count() and @sets.width == bits.narrow_width(@endings.size)
  // A passage's set has exactly the endings that it leads to.
  claim every at, set in @set_of {
    set < @sets.sizes.size and are_open_endings(@sets.words_of(set), @links, @endings, at)
  }

// The set of `from` has a bit for the passage `ending`.
pub spec fn OpenEndings.is_open(self, from: Int, ending: Int) -> Bool {
  @set_of.get(from) is some(set)
    and any bit, at in @endings { at == ending and bits.is_set(@sets.words_of(set), bit) }
}

pub proof fn OpenEndings.are_exact(self, from: Int, ending: Int) {
  require 0 <= from < @set_of.size
  claim @is_open(from, ending)
    == (leads(@links, from, ending) and any at in @endings { at == ending })
}

// An ending that's open after a choice is open from the passage that offers it.
pub proof fn OpenEndings.choice_opens_none(self, from: Int, to: Int, ending: Int) {
  require offers(@links, from, to), @is_open(to, ending)
  claim @is_open(from, ending)

  reach.leads_by_choice(@links, from, to)
  reach.leads_through(@links, from, to, ending)
}

// Gives every pivot its turn, and keeps its endings. Also returns the whole of the start's row.
pub simd fn OpenEndings.of(closure: Closure, start: Size) -> (OpenEndings, List<u64>) {
  require start < closure.pivots.of_passage.size
  claim result.0.links == closure.pivots.links and result.0.endings == closure.endings
  claim closure.is_row_of(result.1, start)

  var sets = Sets { width: closure.ending_words }, start_row = List<u64>()
  var set_of_pivot = List.filled(closure.pivot_count(), u32(0)), turns = Turns(closure)
  for pivot in 0..closure.pivot_count() {
    invariant turns.closure == closure and turns.count == pivot
    invariant if closure.pivot_of(start) < pivot { closure.is_row_of(start_row, start) }
    invariant every at, earlier in closure.pivots.of_passage {
      if earlier < pivot {
        set_of_pivot[earlier] < sets.sizes.size
          and are_open_endings(
            sets.words_of(set_of_pivot[earlier]),
            closure.pivots.links,
            closure.endings,
            at,
          )
      }
    }

    turns.advance()
    set_of_pivot[pivot] = sets.add(closure.endings_in(turns.row))
    if pivot == closure.pivot_of(start) { start_row = copy turns.row }
  }

  set_of = closure.pivots.of_passage.map(pivot => set_of_pivot[pivot])
  (OpenEndings { set_of, sets, links: closure.pivots.links, endings: closure.endings }, start_row)
}

pub inline fn OpenEndings.prefetch(self, passage: Size) {
  start = @set_of[passage] * @sets.width
  @sets.words.prefetch(start)
  @sets.words.prefetch(start + @sets.width - 1)
}

pub inline fn OpenEndings.count_from(self, passage: Size) -> Size {
  claim (result > 0) == @can_end(passage)

  set = @set_of[passage]
  proof bits.counts_none(@sets.words_of(set))

  @sets.sizes[set]
}

pub spec fn OpenEndings.can_end(self, passage: Int) -> Bool {
  any ending in @endings { leads(@links, passage, ending) }
}

pub spec fn OpenEndings.is_lost(self, from: Int, to: Int, ending: Int) -> Bool {
  leads(@links, from, ending) and not leads(@links, to, ending)
}

pub spec fn OpenEndings.loses_ending(self, from: Int, to: Int) -> Bool {
  any ending in @endings { @is_lost(from, to, ending) }
}

// How a choice changes the endings that are open from its passage.
pub type Outlook = no_ending | the_same | only | the_same_except

// A choice can close endings but never opens one, so two counts are enough to describe it, in
// whichever way names fewer endings.
pub inline fn OpenEndings.outlook(self, from: Size, to: Size) -> Outlook {
  proved require offers(@links, from, to)
  claim (result is :no_ending) == not @can_end(to)
  claim (result is :the_same)
    == (@can_end(to)
      and every ending in @endings { leads(@links, to, ending) == leads(@links, from, ending) })
  claim if result is :the_same_except {
    @loses_ending(from, to) and every ending in @endings {
      leads(@links, to, ending) == (leads(@links, from, ending) and not @is_lost(from, to, ending))
    }
  }

  proof counts_tell_losses(self, from, to)
  kept = @count_from(to)
  if kept == 0 { return :no_ending }

  before = @count_from(from)
  if kept == before { :the_same } else if 2 * kept <= before { :only } else { :the_same_except }
}

proof fn counts_tell_losses(open: OpenEndings, from: Size, to: Size) {
  require offers(open.links, from, to)

  spec before = open.set_of[from]
  spec after = open.set_of[to]
  claim every ending in open.endings { not open.is_lost(to, from, ending) }
  claim (open.sets.sizes[after] == open.sets.sizes[before]) == not open.loses_ending(from, to)

  reach.leads_by_choice(open.links, from, to)
  prove every ending in open.endings { not open.is_lost(to, from, ending) } by {
    reach.leads_through(open.links, from, to, ending)
  }

  (part, whole) = (open.sets.words_of(after), open.sets.words_of(before))
  bits.counts_tell(part, whole)
  if not open.loses_ending(from, to) { bits.counts_tell(whole, part) }
}

// Rows of one width, end to end.
pub type Sets {
  pub readonly width: Size,
  pub readonly sizes: List<u32> = [],  // how many endings each set has
  words: List<u64> = [],
}
  claim @words.size == @sizes.size * @width
  claim every set, size in @sizes { size == bits.count(@words_of(set)) }

pub spec fn Sets.words_of(self, set: Int) -> [u64] {
  is_there = 0 <= set * @width and set * @width + @width <= @words.size
  if is_there { @words[set * @width..set * @width + @width] } else { [] }
}

pub fn Sets.row(self, set: Size) -> [u64] {
  claim result == @words_of(set) and result.size == @width

  @words.chunk(set, @width)
}

// Returns the set for this row. Neighboring pivots often have the same endings, and share one.
inline fn Sets.add(edit self, row: [u64]) -> u32 {
  proved require row.size == @width
  claim result < @sizes.size and @words_of(result) == row
  claim @width == old @width and @sizes.size >= old @sizes.size
  claim every set in 0..old @sizes.size { @words_of(set) == (old self).words_of(set) }

  if @sizes.is_empty() or @row(@sizes.size - 1) != row {
    @words.extend(row)
    @sizes.push(u32(row.sum(word => word.count_ones())))
  }

  u32(@sizes.size - 1)
}
