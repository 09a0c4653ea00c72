// Proves that the decoder finds the symbol whose slots the encoder used, whatever has been learned.

part of odds

pub proof fn symbols_are_found(
  odds: Odds,
  contexts: Row<Context>,
  symbols: Row<u16>,
  slots: Row<u16>,
  k: Lane,
) {
  spec start = odds.spans(contexts, symbols).0[k]
  spec spare = odds.spans(contexts, symbols).1[k]
  spec found = odds.find(contexts, slots)

  require symbols[k] < symbol_count

  claim if start <= slots[k] / 16 <= start + spare {
    found.symbols[k] == symbols[k]
      and found.sizes[k] == spare + 1
      and start + found.offsets[k] == slots[k] / 16
  }
}

// No count passes this by more than a row, so 14 of them add up to less than 2^16.
const max_count = 4200

spec fn are_at_most(counts: [Row<u16>; symbol_count], limit: Int) -> Bool {
  every s in 0..symbol_count {
    every k in 0..context_count { counts[s][k] <= limit }
  }
}

spec fn start_of(bounds: [Row<u16>; symbol_count], context: Int, symbol: Int) -> Int {
  require 0 <= context < context_count, 0 <= symbol

  if symbol < symbol_count { bounds[symbol][context] / 16 } else { slot_count }
}

// Whether each symbol has at least one slot, and its own tag in its bound's low bits.
spec fn share_the_slots(bounds: [Row<u16>; symbol_count], context: Int) -> Bool {
  require 0 <= context < context_count

  bounds[0][context] == 15
    and (every s in 0..symbol_count { bounds[s][context] % 16 == 15 - s })
    and every later in 0..symbol_count {
      every s in 0..later { bounds[s][context] / 16 < bounds[later][context] / 16 }
    }
}

proof fn has_some_slots(bounds: [Row<u16>; symbol_count], context: Context, symbol: u16) {
  require share_the_slots(bounds, context)

  spec start = start_of(bounds, context, symbol)
  spec end = start_of(bounds, context, symbol + 1)

  claim if symbol < symbol_count { start < end <= slot_count and end - start < slot_count }
}

// Whether this is the key's distance past the bound of the symbol in its low bits.
spec fn is_distance(
  bounds: [Row<u16>; symbol_count],
  context: Context,
  key: u16,
  distance: u16,
) -> Bool {
  opaque
  distance % 16 < symbol_count and distance == key -% bounds[distance % 16][context]
}

// Whether the least and the greatest distance tell the key's symbol, its size and the key's offset.
spec fn is_found(
  bounds: [Row<u16>; symbol_count],
  context: Context,
  key: u16,
  least: u16,
  greatest: u16,
) -> Bool {
  symbol = least % 16
  size = ((least | 15) -% greatest) / 16
  symbol < symbol_count
    and least / 16 < size
    and start_of(bounds, context, symbol) + least / 16 == key / 16
    and start_of(bounds, context, symbol) + size == start_of(bounds, context, symbol + 1)
}

proof fn extremes_find_symbol(
  bounds: [Row<u16>; symbol_count],
  context: Context,
  key: u16,
  least: u16,
  greatest: u16,
) {
  require share_the_slots(bounds, context), key % 16 == 15
  require is_distance(bounds, context, key, least), is_distance(bounds, context, key, greatest)
  require every s in 0..symbol_count { least <= key -% bounds[s][context] <= greatest }

  claim is_found(bounds, context, key, least, greatest)

  symbol = least % 16
  next = if symbol + 1 < symbol_count { symbol + 1 } else { 0 }
  prove least | 15 == least / 16 * 16 + 15 by bits
  prove least <= key -% bounds[next][context] <= greatest
}

spec fn total_below(counts: [Row<u16>; symbol_count], context: Int, symbol: Int) -> Int {
  require 0 <= context < context_count, 0 <= symbol <= symbol_count

  claim result >= 0
  claim if are_at_most(counts, max_count + lane_count) {
    result <= symbol * (max_count + lane_count)
  }

  if symbol == 0 {
    0
  } else {
    total_below(counts, context, symbol - 1) + counts[symbol - 1][context]
  }
}

spec fn weight_below(counts: [Row<u16>; symbol_count], context: Int, symbol: Int) -> Int {
  require 0 <= context < context_count, 0 <= symbol <= symbol_count

  4 * total_below(counts, context, symbol) + first_weights[..symbol].sum()
}

spec fn share_in(counts: [Row<u16>; symbol_count], context: Int) -> Int {
  require 0 <= context < context_count

  ((slot_count - symbol_count) << 16)
    / (4 * total_below(counts, context, symbol_count) + first_total)
}

// The 2^-16ths of a slot that are shared out to the symbols below this one.
spec fn portion(counts: [Row<u16>; symbol_count], context: Int, symbol: Int) -> Int {
  opaque

  require 0 <= context < context_count, 0 <= symbol <= symbol_count

  weight_below(counts, context, symbol) * share_in(counts, context)
}

// Whether a symbol adds its own weight's share, and the shares so far fit in the spare slots.
spec fn adds_portion(counts: [Row<u16>; symbol_count], context: Int, symbol: Int) -> Bool {
  require 0 <= context < context_count, 0 <= symbol < symbol_count

  (before, after) = (portion(counts, context, symbol), portion(counts, context, symbol + 1))
  weight = 4 * counts[symbol][context] + first_weights[symbol]
  after == before + weight * share_in(counts, context)
    and 0 <= before <= after <= (slot_count - symbol_count) << 16
}

proof fn portions_rise(counts: [Row<u16>; symbol_count], context: Int, symbol: Int) {
  require 0 <= context < context_count, 0 <= symbol < symbol_count

  claim adds_portion(counts, context, symbol)

  prove every s in reverse 0..symbol_count + 1 {
    total_below(counts, context, s) <= total_below(counts, context, symbol_count)
  }

  prove first_weights[..symbol + 1].sum() <= first_total
}
