// For each pivot, the passages outside it that have a choice into it. All the lists share one
// buffer, where each entrance is linked to its pivot's previous one.

type Entrance { source: u32, previous: Size }

const no_entrance = 0

pub type Entrances {
  lasts: List<Size>,    // one for each pivot
  all: List<Entrance>,  // The first is a placeholder, for `no_entrance`.
  chains: ProofOnly<List<List<u32>>>,
}
  claim are_chains(@chains, @all) and every last in @lasts { last < @all.size }

// Each entrance's chain is its source, and then those of the entrances before it.
spec fn are_chains(chains: [List<u32>], all: [Entrance]) -> Bool {
  chains.size == all.size > 0 and chains[no_entrance].is_empty() and every at in 1..all.size {
    all[at].previous < at and chains[at] == [all[at].source] + chains[all[at].previous]
  }
}

// The passages that have been added for a pivot.
pub spec fn Entrances.into(self, pivot: Int) -> [u32] {
  if 0 <= pivot < @lasts.size { @chains[@lasts[pivot]] } else { [] }
}

pub fn Entrances.new(pivot_room: Size, choice_room: Size) -> Entrances {
  claim result.pivot_count() == 0

  var lasts = List<Size>(), all = List<Entrance>()
  lasts.reserve(pivot_room)
  all.reserve(choice_room + 1)
  all.push(Entrance { source: 0, previous: no_entrance })
  Entrances { lasts, all, chains: proof_only([[]]) }
}

pub inline fn Entrances.pivot_count(self) -> Size { @lasts.size }

pub inline fn Entrances.add_pivot(edit self) {
  claim @pivot_count() == old @pivot_count() + 1
  claim every pivot in 0..@pivot_count() { @into(pivot) == (old self).into(pivot) }

  @lasts.push(no_entrance)
}

pub inline fn Entrances.add(edit self, pivot: Size, source: u32) {
  claim @pivot_count() == old @pivot_count()
  claim @into(pivot) == [source] + (old self).into(pivot)
  claim every other in 0..@pivot_count() {
    other == pivot or @into(other) == (old self).into(other)
  }

  previous = replace(edit @lasts[pivot], @all.size)
  @all.push(Entrance { source, previous })
  @chains = proof_only(@chains + [[source] + @chains[previous]])
}

pub fn Entrances.has_any(self, pivot: Size) -> Bool {
  claim result == not @into(pivot).is_empty()

  @lasts[pivot] != no_entrance
}

pub inline fn Entrances.sources(self, pivot: Size) -> Sources {
  claim result.remaining() == @into(pivot)

  Sources { all: @all, at: @lasts[pivot], chains: proof_only(@chains) }
}

pub type Sources { all: [Entrance], at: Size, chains: ProofOnly<List<List<u32>>> }
  claim are_chains(@chains, @all) and @at < @all.size

pub spec fn Sources.remaining(self) -> [u32] { @chains[@at] }

pub Sources is Iterator {
  inline fn next(edit self) -> u32? {
    claim match result {
      some(source) => (old self).remaining() == [source] + @remaining()
      none => (old self).remaining().is_empty() and @remaining().is_empty()
    }

    if @at == no_entrance { return none }

    entrance = @all[@at]
    @at = entrance.previous
    entrance.source
  }
}

test "each pivot has its own sources, with the latest first" (added: List<(Bool, u32)>) {
  var entrances = Entrances(0, 0)
  for _ in 0..2 { entrances.add_pivot() }
  for (is_second, source) in added { entrances.add(Int(is_second), source) }

  pivot = each(0, 1)
  expect entrances.sources(pivot).list()
    == added.filter(pair => Int(pair.0) == pivot).map(pair => pair.1).reversed()
}
