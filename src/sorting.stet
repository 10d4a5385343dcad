// Moves passages from the text's order to the order of their numbers.
import ./book { ascends }
import ./directory { puts_in_order }

// Returns where these passages go, in ascending order.
pub fn moved(passages: [u32], moves: [u32]) -> List<u32> {
  proved require ascends(passages) and moves.all_distinct(position => position)
  proved require every passage in passages { passage < moves.size }
  claim ascends(result)
  claim every position in result {
    any passage in passages { moves[passage] == position }
  }

  claim every passage in passages { result.has(moves[passage]) }

  var positions = passages.map(passage => moves[passage])
  positions.sort()
  positions
}

// Returns where each index is in `order`.
pub fn inverse(order: [u32]) -> List<u32> {
  proved require order.all_distinct(index => index)
  proved require every index in 0..order.size {
    any other in order { other == index }
  }

  claim result.size == order.size
  claim every index, position in result { order.get(position) == index }
  claim every position, index in order { result.get(index) == position }

  var moves = List.filled(order.size, u32(0))
  for position, index in order { moves[index] = u32(position) }

  moves
}

// An order that's as long as the numbers leaves none out, so none is repeated.
pub proof fn has_every_index(order: [u32], numbers: [Int]) {
  require puts_in_order(order, numbers), order.size >= numbers.size
  claim order.size == numbers.size
  claim every index in 0..numbers.size {
    any other in order { other == index }
  }

  claim every j in 0..numbers.size {
    every i in 0..j { numbers[i] != numbers[j] }
  }

  pigeonhole_in_range(order, index => index, 0, numbers.size)
}
