type Bit = Int where 0 <= it < 1536

fn row_of(members: [Bit]) -> List<u64> {
  var row = List.filled(row_width(1536), u64(0))
  for bit in members { set(edit row, bit) }
  row
}

test row_width {
  0    => 0
  1    => 8
  512  => 8
  513  => 16
  5000 => 80
}

test "a merge gives the union, and clear empties it" (first: [Bit], second: [Bit]) {
  var row = row_of(first)
  merge(edit row, row_of(second))
  for bit in 0..1536 { expect has(row, bit) == (first.has(bit) or second.has(bit)) }

  clear(edit row)
  expect row == row_of([])
}

test "bits at the edges of words and blocks" {
  edges: List<Bit> = [0, 63, 64, 511, 512, 1535]
  var row = row_of([])
  merge(edit row, row_of(edges))
  for bit in 0..1536 { expect has(row, bit) == edges.has(bit) }
}
