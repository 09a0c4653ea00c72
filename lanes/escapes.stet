// Collects the positions of the quotes that escape. They're found row by row, and needed in order.

import masks
import ./changes { escape }
import ./rows { Row, lane_count }

// It has a bit for each position.
pub type Escapes { pub readonly depth: Size, words: List<u64> }
  where lane_count * depth <= 64 * words.size

pub fn Escapes.new(depth: Size) -> Escapes {
  claim result.depth == depth

  Escapes { depth, words: List.filled(depth.ceil_div(64 / lane_count), u64(0)) }
}

pub inline fn Escapes.add_row(edit self, row: Size, symbols: Row<u16>) {
  require row < @depth

  var left = masks.bitmask_x32(k => symbols[k] == escape)
  while left != 0 {
    at = left.trailing_zeros() * @depth + row
    @words[at / 64] |= u64(1) << (at % 64)
    left &= left - 1
  }
}

pub spec fn rise(positions: [Size]) -> Bool {
  every j in 0..positions.size {
    every i in 0..j { positions[i] < positions[j] }
  }
}

// Returns the positions in a grid of `count` contracts, in rising order.
pub fn Escapes.positions(self, count: Size) -> List<Size> {
  claim result.all(at => at < count) and rise(result)

  var positions = List<Size>()
  for i, word in @words {
    invariant rise(positions) and positions.all(at => at < 64 * i)

    var left = word
    while left != 0 {
      invariant rise(positions) and positions.all(at => at < 64 * i + left.trailing_zeros())

      at = 64 * i + left.trailing_zeros()
      if at >= count { return positions }
      positions.push(at)
      left &= left - 1
    }
  }

  positions
}

test "positions come out in order" {
  var escapes = Escapes(6)
  for row in [5, 0] {
    escapes.add_row(row, rows.row(k => if k % 15 == 1 { escape } else { 7 }))
  }

  expect escapes.positions(192) == [6, 11, 96, 101, 186, 191]
}
