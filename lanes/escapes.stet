// Collects the positions of the quotes that escape. They're found row by row, and needed in order.

import masks
import ./changes { escape }
import ./rows { Row, lane_count }

// It has a bit for each position.
pub type Escapes { pub readonly depth: Size, words: List<u64> }
  where lane_count * depth <= 64 * words.size

pub spec fn Escapes.has(self, at: Int) -> Bool {
  0 <= at < 64 * @words.size and has_bit(@words[at / 64], at % 64)
}

pub fn Escapes.new(depth: Size) -> Escapes {
  claim result.depth == depth and every at in 0..lane_count * depth { not result.has(at) }

  Escapes { depth, words: List.filled(depth.ceil_div(64 / lane_count), u64(0)) }
}

pub inline fn Escapes.add_row(edit self, row: Size, symbols: Row<u16>) {
  require row < @depth

  claim every at in 0..lane_count * @depth {
    @has(at) == ((old self).has(at) or at % @depth == row and symbols[at / @depth] == escape)
  }

  var left = masks.bitmask_x32(k => symbols[k] == escape)
  while left != 0 {
    invariant every k in 0..lane_count {
      if has_bit32(left, k) { symbols[k] == escape }
    }

    invariant every i in 0..lane_count * @depth {
      k = i / @depth
      @has(i)
        == ((old self).has(i)
          or i % @depth == row and symbols[k] == escape and not has_bit32(left, k))
    }

    at = left.trailing_zeros() * @depth + row
    @words[at / 64] |= u64(1) << (at % 64)
    left &= left - 1
  }
}

pub spec fn rise(positions: [Size]) -> Bool {
  every j in 0..positions.size {
    every i in 0..j { positions[i] < positions[j] }
  }
}

// Returns the positions in a grid of `count` contracts, in rising order.
pub fn Escapes.positions(self, count: Size) -> List<Size> {
  claim result.all(at => at < count) and rise(result)
  claim every at in 0..count { result.has(at) == @has(at) }

  var positions = List<Size>()
  for i, word in @words {
    invariant rise(positions) and positions.all(at => at < 64 * i)
    invariant every at in 0..64 * i { positions.has(at) == @has(at) }

    var left = word
    while left != 0 {
      invariant rise(positions) and positions.all(at => at < 64 * i + left.trailing_zeros())
      invariant every bit in 0..64 {
        has_bit(left, bit) == (bit >= left.trailing_zeros() and has_bit(word, bit))
      }

      invariant every at in 0..64 * i + left.trailing_zeros() { positions.has(at) == @has(at) }

      at = 64 * i + left.trailing_zeros()
      if at >= count { return positions }
      positions.push(at)
      left &= left - 1
    }
  }

  positions
}

test "positions come out in order" {
  var escapes = Escapes(6)
  for row in [5, 0] {
    escapes.add_row(row, rows.row(k => if k % 15 == 1 { escape } else { 7 }))
  }

  expect escapes.positions(192) == [6, 11, 96, 101, 186, 191]
}
