import random
import ./rows { max_free_rows }
import ./search
import ./sketches

// Every third passage is an ending.
fn expect_same_as_search(targets: [List<Size>]) {
  endings = List.filled_by(targets.size.ceil_div(3), i => u32(3 * i))
  closure = Closure.of(Links.of(targets), endings)
  rows = closure.rows()
  for from in 0..targets.size {
    row = rows[closure.pivot_of(from)]
    reached = search.reached_from(targets, from)
    expect List.filled_by(targets.size, to => closure.leads(row, to)) == reached
    expect List.filled_by(endings.size, bit => bits.has(closure.endings_in(row), bit))
      == endings.map(ending => reached[ending])
  }
}

fn Closure.rows(self) -> List<List<u64>> {
  var turns = Turns(self), rows = List<List<u64>>()
  for _ in 0..@pivot_count() {
    turns.advance()
    rows.push(turns.row)
  }

  rows
}

fn random_targets(count: Size, choice_count: Size, seed: u32) -> List<List<Size>> {
  var rng = random.new(seed), targets = List.filled(count, List<Size>())
  for _ in 0..choice_count {
    from = rng.below(count)
    targets[from].push(rng.below(count))
  }

  targets
}

test "no passages" { expect Closure.of(Links.of([]), []).rows().is_empty() }

test "every way to link three passages" {
  for targets in sketches.ways_to_link_three() { expect_same_as_search(targets) }
}

type Count = Int where 1 <= it <= 200
type Density = Int where 0 <= it <= 12

// Routes are longest at about one choice for each passage, so the density is counted in quarters.
test "random books agree with a plain search" (count: Count, density: Density, seed: u32) {
  expect_same_as_search(random_targets(count, count * density / 4, seed))
}

test "a random book whose rows take more than one block" {
  expect_same_as_search(random_targets(600, 800, 1))
}

// Losing any one link cuts the route, so nothing can hide a missed merge.
test "one long route, in any order, at sizes around a word and a block" {
  count = each(63, 64, 65, 129, 513)
  var order = List.filled_by(count, i => Size(i)), rng = random.new(count)
  match each("ascending", "descending", "shuffled") {
    "descending" => order.reverse()
    "shuffled" => rng.shuffle(edit order)
    else => {}
  }

  var targets = List.filled(count, List<Size>())
  for i in 1..count { targets[order[i - 1]].push(order[i]) }
  expect_same_as_search(targets)
}

test "books of several blocks, from sparse to dense" {
  expect_same_as_search(random_targets(700, each(600, 900, 2100), 2))
}

test "more rows wait at once than keep their memory" {
  count = 2 * max_free_rows
  var targets = List<List<Size>>.filled(count, [0])
  for at in 1..count - 1 { targets[at].push(at + 1) }
  expect_same_as_search(targets)
}
