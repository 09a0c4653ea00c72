// Learns how likely each symbol is in each context. A row holds one number for every context, so
// looking up all the lanes' contexts is one shuffle.

part proofs/odds

import ./changes { symbol_count }
import ./rows { Lane, LaneCount, Row, lane_count, row }
import ./streams { Slot, slot_count }

pub const context_count = lane_count

pub type Context = u16 where it < context_count

// Counting a row costs about as much as decoding it. So once this many symbols have been counted,
// ever more rows are passed over. The period is odd, so that calls and puts take turns.
const counted_per_period = 1024
const max_period = 63

// The slots are shared out again each time the count has grown by an eighth, or by this many.
const max_batch = 2048

// A context's counts are halved when they pass this, so that old ones fade.
const max_total = 2000

// What a symbol weighs before it has been seen. Each time that it's counted adds 4.
const first_weights: [u8; symbol_count] = [8, 2, 1, 2, 4, 4, 4, 2, 1, 1, 1, 1, 1, 1]
const first_total = first_weights.sum()

type Counted = Int where 0 <= it <= counted_per_period * max_period
type Countdown = Int where -lane_count <= it <= max_batch

pub type Odds {
  // A symbol's first slot is in the top 12 bits, and 15 less the symbol is in the rest.
  bounds: [Row<u16>; symbol_count] = first_bounds,
  counts: [Row<u16>; symbol_count] = [[0; context_count]; symbol_count],
  counted: Counted = 0,
  rows_to_pass: u8 = 0,
  batch_left: Countdown = 0,
}
  // In every context, each symbol has some slots, and each slot has one symbol.
  claim every context in 0..context_count { share_the_slots(@bounds, context) }

  // The counts are halved before their total could overflow.
  claim @batch_left >= 0 and are_at_most(@counts, max_count - @batch_left)

const first_bounds = bounds_for([[0; context_count]; symbol_count])

pub fn Odds.new() -> Odds { Odds {} }

// Each lane's symbol, its number of slots, and which of those the lane is on.
pub data Found { symbols: Row<u16>, sizes: Row<Slot>, offsets: Row<Slot> }

// The slots are in the top 12 bits.
pub inline fn Odds.find(self, contexts: Row<Context>, slots: Row<u16>) -> Found {
  claim every k in 0..lane_count {
    symbol = result.symbols[k]
    symbol < symbol_count
      and result.offsets[k] < result.sizes[k]
      and start_of(@bounds, contexts[k], symbol) + result.offsets[k] == slots[k] / 16
      and start_of(@bounds, contexts[k], symbol) + result.sizes[k]
        == start_of(@bounds, contexts[k], symbol + 1)
  }

  // The distance past each bound wraps around. So it's least for the lane's own symbol, which is
  // left in its low bits, and greatest for the next symbol.
  keys = row(k => slots[k] | 15)

  prove every k in 0..lane_count { keys[k] == slots[k] / 16 * 16 + 15 }

  // Four searches run side by side, so that each step waits for fewer others.
  var lows = [keys; 4], highs = [keys; 4]
  for symbol in 0..symbol_count {
    // Each search holds the least and the greatest of the distances that it has seen.
    invariant every k in 0..lane_count {
      every part in 0..min(symbol, 4) {
        is_distance(@bounds, contexts[k], keys[k], lows[part][k])
          and is_distance(@bounds, contexts[k], keys[k], highs[part][k])
      }
    }

    invariant every k in 0..lane_count {
      every done in 0..symbol {
        lows[done % 4][k] <= keys[k] -% @bounds[done][contexts[k]] <= highs[done % 4][k]
      }
    }

    bounds = @bounds[symbol]
    distances = row(k => keys[k] -% if symbol == 0 { 15 } else { bounds[contexts[k]] })
    prove every k in 0..lane_count {
      distances[k] == keys[k] -% @bounds[symbol][contexts[k]]
        and is_distance(@bounds, contexts[k], keys[k], distances[k])
    }

    part = symbol % 4
    lows[part] = row(k => if symbol < 4 { distances[k] } else { min(lows[part][k], distances[k]) })
    highs[part] =
      row(k => if symbol < 4 { distances[k] } else { max(highs[part][k], distances[k]) })
  }

  least = row(k => min(min(lows[2][k], lows[3][k]), min(lows[0][k], lows[1][k])))
  greatest = row(k => max(max(highs[2][k], highs[3][k]), max(highs[0][k], highs[1][k])))
  prove every k in 0..lane_count {
    is_found(@bounds, contexts[k], keys[k], least[k], greatest[k])
  } by {
    extremes_find_symbol(@bounds, contexts[k], keys[k], least[k], greatest[k])
  }

  Found {
    symbols: row(k => least[k] % 16),
    sizes: row(k => ((least[k] | 15) -% greatest[k]) / 16),
    offsets: row(k => least[k] / 16),
  }
}

// Returns each lane's first slot, and how many more its symbol has.
pub inline fn Odds.spans(
  self,
  contexts: Row<Context>,
  symbols: Row<u16>,
) -> (Row<Slot>, Row<Slot>) {
  claim every k in 0..lane_count {
    if symbols[k] < symbol_count {
      result.0[k] == start_of(@bounds, contexts[k], symbols[k])
        and result.0[k] + result.1[k] + 1 == start_of(@bounds, contexts[k], symbols[k] + 1)
    }
  }

  // The entropy coder needs a symbol to have some of the slots, but not all.
  claim every k in 0..lane_count {
    if symbols[k] < symbol_count {
      result.0[k] + result.1[k] < slot_count and result.1[k] + 1 < slot_count
    }
  } by {
    has_some_slots(@bounds, contexts[k], symbols[k])
  }

  var starts = [u16(0); lane_count], ends = [u16(0); lane_count]
  for symbol in reverse 1..symbol_count {
    invariant every k in 0..lane_count {
      starts[k]
          == (if symbol <= symbols[k] < symbol_count {
            @bounds[symbols[k]][contexts[k]]
          } else {
            0
          })
        and ends[k]
          == (if symbol <= symbols[k] + 1 < symbol_count {
            @bounds[symbols[k] + 1][contexts[k]]
          } else {
            0
          })
    }

    bounds = @bounds[symbol]
    found = row(k => bounds[contexts[k]])
    starts = row(k => if symbols[k] == u16(symbol) { found[k] } else { starts[k] })
    ends = row(k => if symbols[k] == u16(symbol - 1) { found[k] } else { ends[k] })
  }

  // The last symbol ends at slot_count, which is 0 modulo slot_count.
  (row(k => starts[k] / 16), row(k => (ends[k] / 16 -% starts[k] / 16 -% 1) % slot_count))
}

pub inline fn Odds.learn(edit self, contexts: Row<Context>, symbols: Row<u16>, lanes: LaneCount) {
  if @rows_to_pass > 0 {
    @rows_to_pass -= 1
  } else {
    @count(row(k => symbols[k] % 16 * context_count + contexts[k]), lanes)
  }
}

simd fn Odds.count(edit self, cells: Row<u16>, lanes: LaneCount) {
  for done, cell in cells[..lanes] {
    invariant are_at_most(@counts, max_count - @batch_left + done)

    if edit @counts.get(cell / context_count) is some(counts) {
      counts[cell % context_count] = counts[cell % context_count].saturating_add(1)
    }
  }

  @counted = min(@counted + lanes, counted_per_period * max_period)
  @rows_to_pass = u8(@counted / counted_per_period) & ~1
  if @batch_left > lanes {
    @batch_left -= lanes
    return
  }

  @batch_left = min(lane_count + @counted / 8, max_batch)
  @bounds = bounds_for(@counts)
  totals = totals_of(@counts)
  for edit counts in @counts {
    counts = row(k => if totals[k] > max_total { counts[k] / 2 } else { counts[k] })
  }
}

inline fn totals_of(counts: [Row<u16>; symbol_count]) -> Row<u16> {
  claim every k in 0..context_count {
    result[k] == min(total_below(counts, k, symbol_count), u16.max_value())
  }

  claim every s in 0..symbol_count {
    every k in 0..context_count { counts[s][k] <= result[k] }
  }

  var totals = [u16(0); context_count]
  for seen in counts { totals = row(k => totals[k].saturating_add(seen[k])) }

  totals
}

// Gives each symbol one slot, and shares the rest by weight. The shares are in 2^-16ths of a slot.
inline fn bounds_for(counts: [Row<u16>; symbol_count]) -> [Row<u16>; symbol_count] {
  claim if are_at_most(counts, max_count + lane_count) {
    every context in 0..context_count { share_the_slots(result, context) }
  }

  totals = totals_of(counts)
  shares =
    row(k => u32((slot_count - symbol_count) << 16) / (4 * u32(totals[k]) + u32(first_total)))

  var bounds = [[u16(0); context_count]; symbol_count], before = [u32(0); context_count]
  for symbol in 0..symbol_count {
    invariant if are_at_most(counts, max_count + lane_count) {
      every k in 0..context_count { before[k] == portion(counts, k, symbol) }
    }

    invariant if are_at_most(counts, max_count + lane_count) {
      every k in 0..context_count {
        every s in 0..symbol {
          bounds[s][k] == 16 * (portion(counts, k, s) / 65536 + s) + 15 - s
        }
      }
    }

    // So `before` never wraps, and the last symbol starts below slot_count.
    prove every k in 0..context_count { adds_portion(counts, k, symbol) } by {
      portions_rise(counts, k, symbol)
    }

    slots = row(k => u16(before[k] >> 16))
    bounds[symbol] = row(k => slots[k] *% 16 +% u16(16 * symbol + 15 - symbol))
    weights = row(k => 4 * u32(counts[symbol][k]) + first_weights[symbol])
    before = row(k => before[k] +% weights[k] *% shares[k])
  }

  prove every k in 0..context_count {
    every s in 0..symbol_count { adds_portion(counts, k, s) }
  }

  bounds
}
