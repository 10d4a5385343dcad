type Bit = Int where 0 <= it < 1536

fn wide_row(members: [Bit]) -> List<u64> { row_of(members.map(bit => Size(bit)), 1536) }

test row_width {
  0    => 0
  1    => 8
  512  => 8
  513  => 16
  5000 => 80
}

test "a merge gives the union, and clear empties it" (first: [Bit], second: [Bit]) {
  var row = wide_row(first)
  merge(edit row, wide_row(second))
  for bit in 0..1536 { expect has(row, bit) == (first.has(bit) or second.has(bit)) }

  clear(edit row)
  expect row == wide_row([])
}

test "bits at the edges of words and blocks" {
  edges: List<Bit> = [0, 63, 64, 511, 512, 1535]
  var row = wide_row([])
  merge(edit row, wide_row(edges))
  for bit in 0..1536 { expect has(row, bit) == edges.has(bit) }
}
