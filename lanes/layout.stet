// Deals a list of contracts out to the lanes. The first lane has the first `depth` of them, the
// next lane has the next, and so on. So a contract's neighbors and its pair are in the rows just
// before.

import masks
import ../coder/quotes { Quote }
import ./changes { Changes, out_of_range }
import ./rows { Group, Lane, LaneCount, lane_count }

// Each lane adds two bytes to a frame, so a small grid uses fewer of them. But a row takes as long
// however few it has, so their number falls more slowly for the smallest.
const contracts_per_lane = 64

// Quotes are compared lane by lane, within bands of rows that fit in the fastest cache.
const band_depth = 128

// The depth is even, so that where contracts come in pairs, a row is all calls or all puts.
pub fn depth_for(count: Size) -> Size {
  claim count <= lane_count * result

  lanes = max(count.ceil_div(contracts_per_lane), (count / 6).isqrt()).clamp(1, lane_count)
  count.ceil_div(lanes).round_up(2)
}

// Returns how many lanes have contracts, and how many rows the last of them fills.
pub fn shape(depth: Size, count: Size) -> (LaneCount, Size) {
  require count <= lane_count * depth

  if count == 0 { return (0, depth) }
  (count.ceil_div(depth), (count - 1) % depth + 1)
}

pub spec fn has_same_contracts(before: [Quote], after: [Quote]) -> Bool {
  before.size == after.size
    and every i in 0..before.size { before[i].contract == after[i].contract }
}

// Each side that a quote has moves by its change.
pub spec fn moved(quote: Quote, bid: i16, ask: i16) -> Quote {
  Quote {
    contract: quote.contract,
    bid: if quote.bid is some(price) { price +% Int(bid) } else { none },
    ask: if quote.ask is some(price) { price +% Int(ask) } else { none },
  }
}

// Whether a lane's change turns one of a contract's quotes into the other, or else asks to escape.
pub spec fn leads_to(before: Quote, changes: Changes, k: Lane, after: Quote) -> Bool {
  before.contract == after.contract
    and (changes.bid[k] == out_of_range or moved(before, changes.bid[k], changes.ask[k]) == after)
}

// Returns how each quote has changed, or none unless both lists have the same contracts.
pub simd fn changes_between(before: [Quote], after: [Quote], depth: Size) -> List<Changes>? {
  proved require before.size <= lane_count * depth

  claim (result is not none) == has_same_contracts(before, after)
  claim if result is some(changes) { changes.size == depth and before.size == after.size }
  claim if result is some(changes) {
    every at in 0..before.size {
      leads_to(before[at], changes[at % depth], at / depth, after[at])
    }
  }

  if before.size != after.size { return none }

  var changes = List.filled(depth, Changes {})
  for top in 0..depth by band_depth {
    invariant every at in 0..before.size {
      if at % depth < top {
        leads_to(before[at], changes[at % depth], at / depth, after[at])
      }
    }

    edit band = changes[top..min(top + band_depth, depth)]
    for k in 0..lane_count {
      invariant every lane in 0..k {
        every i in 0..band.size {
          at = lane * depth + top + i
          at >= before.size or leads_to(before[at], band[i], lane, after[at])
        }
      }

      (start, end) = part_of_lane(k, top, band.size, depth, before.size)
      (was, now) = (before[start..end], after[start..end])
      for i in 0..was.size {
        invariant every j in 0..i { leads_to(was[j], band[j], k, now[j]) }

        if was[i].contract != now[i].contract { return none }
        (band[i].bid[k], band[i].ask[k]) = change_between(was[i], now[i])
      }
    }
  }

  changes
}

// The positions of a lane's contracts in `size` rows from `top`.
inline fn part_of_lane(k: Lane, top: Size, size: Size, depth: Size, count: Size) -> (Size, Size) {
  start = min(k * depth + top, count)
  (start, min(start + size, count))
}

// A missing side moves with the other one, and a side that comes or goes has to escape. Differences
// wrap, so any two prices have one.
inline fn change_between(before: Quote, after: Quote) -> (i16, i16) {
  claim result.0 == out_of_range
    or moved(before, result.0, result.1) == Quote { ..after, contract: before.contract }
  claim if before == after { result == (0, 0) }

  if before.ask is some(was_ask) and after.ask is some(ask) {
    if before.bid is some(was_bid) and after.bid is some(bid) {
      return narrowed(bid -% was_bid, ask -% was_ask)
    }

    if before.bid is none and after.bid is none { return narrowed(ask -% was_ask, ask -% was_ask) }
  } else if before.ask is none and after.ask is none {
    if before.bid is some(was_bid) and after.bid is some(bid) {
      return narrowed(bid -% was_bid, bid -% was_bid)
    }

    if before.bid is none and after.bid is none { return (0, 0) }
  }

  (out_of_range, 0)
}

inline fn narrowed(bid: Int, ask: Int) -> (i16, i16) {
  claim if -0x8000 <= bid < 0x8000 and -0x8000 <= ask < 0x8000 {
    result.0 == bid and result.1 == ask
  } else {
    result.0 == out_of_range
  } by bits

  if u64.wrap((bid +% 0x8000) | (ask +% 0x8000)) > 0xffff { return (out_of_range, 0) }
  (i16.wrap(bid), i16.wrap(ask))
}

pub simd fn changed_count(changes: [Changes]) -> Int {
  var count = 0
  for row in changes { count += changed_lanes(row).count_ones() }
  count
}

inline fn changed_lanes(changes: Changes) -> u64 {
  masks.bitmask_x32(k => changes.bid[k] | changes.ask[k] != 0)
}

// Adds a row's changes to the quotes in one group of its lanes.
pub inline fn apply_group(
  changes: Changes,
  group: Group,
  row: Size,
  depth: Size,
  edit quotes: [Quote],
) {
  claim has_same_contracts(old quotes, quotes)
  claim if row < depth {
    every at, was in old quotes {
      k = at / depth
      is_changed = at % depth == row and 8 * group <= k < 8 * group + 8
      quotes[at] == if is_changed { moved(was, changes.bid[k], changes.ask[k]) } else { was }
    }
  }

  first = 8 * group
  start = first * depth + row
  if start + 7 * depth >= quotes.size {
    for i in 0..8 {
      if edit quotes.get(start + i * depth) is some(quote) { apply(changes, first + i, edit quote) }
    }

    return
  }

  // The compiler wouldn't unroll a loop of these.
  apply(changes, first, edit quotes[start])
  apply(changes, first + 1, edit quotes[start + depth])
  apply(changes, first + 2, edit quotes[start + 2 * depth])
  apply(changes, first + 3, edit quotes[start + 3 * depth])
  apply(changes, first + 4, edit quotes[start + 4 * depth])
  apply(changes, first + 5, edit quotes[start + 5 * depth])
  apply(changes, first + 6, edit quotes[start + 6 * depth])
  apply(changes, first + 7, edit quotes[start + 7 * depth])
}

inline fn apply(changes: Changes, k: Lane, edit quote: Quote) {
  claim quote == moved(old quote, changes.bid[k], changes.ask[k])

  (bid_change, ask_change) = (changes.bid[k], changes.ask[k])
  if edit quote.bid is some(bid) { bid +%= Int(bid_change) }
  if edit quote.ask is some(ask) { ask +%= Int(ask_change) }
}
