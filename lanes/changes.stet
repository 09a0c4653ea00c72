// Codes a row of changes to quotes against their forecasts, as one symbol each and some plain bits:
//
//   0         no change
//   1         an escape: the change is coded elsewhere
//   2 to 9    the midpoint is in one of the four cells nearest to its forecast
//   10 to 13  it's within a wider range, and so is the spread
//
// From 2 on, an odd symbol says that the spread changed by an odd number, so the midpoint moved by
// half a step. The plain bits say where the midpoint is in its cell or range, and then the spread.
//
// The arithmetic wraps at both ends alike, so a change is restored however wrong its forecast is.

part proofs/changes

import ./rows { Lane, Row, lane_count, row }
import ./streams { BitCount, low_bits }

pub const unchanged: u16 = 0
pub const escape: u16 = 1
const first_cell: u16 = 2
const near: u16 = 10
const far: u16 = 12
pub const symbol_count = 14

// How many more plain bits the two ranges take than a cell does.
const near_error_bits = 3
const near_spread_bits = 1
const far_error_bits = 6
const far_spread_bits = 2

const max_error_bits = 10
const max_spread_bits = 5

pub type ErrorBits = u16 where it <= 6
pub type SpreadBits = u16 where it <= max_spread_bits

// In place of the bid's change, this asks for an escape.
pub const out_of_range = i16.min_value()

// How far each quote's bid and ask have moved, in price steps.
pub data Changes { bid: Row<i16> = [0; lane_count], ask: Row<i16> = [0; lane_count] }

pub data Forecasts {
  steps: Row<i16>,     // The midpoint should move by this much, and less than a step more.
  widening: Row<i16>,  // The spread should change by this, or by one more.

  // A cell is 2^error_bits steps wide, and allows 2^spread_bits times those two spreads.
  error_bits: Row<ErrorBits>,
  spread_bits: Row<SpreadBits>,
}

// What a row turned out to hold. The last two fields mean nothing for a symbol below 2.
pub data Outcomes {
  symbols: Row<u16>,
  errors: Row<i16>,  // The midpoint's change, rounded down, less the forecast's steps.
  widening: Row<i16>,
}

pub inline fn Outcomes.has_moved(self, k: Lane) -> Bool { @symbols[k] >= first_cell }

// How a row's plain bits are divided.
pub data Widths { error: Row<ErrorWidth>, spread: Row<SpreadBits> }

type ErrorWidth = u16 where it <= max_error_bits

pub inline fn Widths.totals(self) -> Row<BitCount> { row(k => @error[k] + @spread[k]) }

const extra_error_bits = by_symbol(near_error_bits, far_error_bits)
const extra_spread_bits = by_symbol(near_spread_bits, far_spread_bits)

fn by_symbol(for_near: ErrorBits, for_far: ErrorBits) -> Row<ErrorBits> {
  row(symbol => if symbol < near { 0 } else if symbol < far { for_near } else { for_far })
}

// Where a symbol's cell or range starts, in halves of its own width.
const lowest_errors: Row<i16> =
  row(symbol => if symbol < near { i16(symbol / 2 * 2 - 6) } else { -1 })

pub inline fn Forecasts.widths(self, symbols: Row<u16>) -> Widths {
  Widths {
    error: row(k => {
      width = min(@error_bits[k] + extra_error_bits[symbols[k] % lane_count], max_error_bits)
      if symbols[k] >= first_cell { width } else { 0 }
    }),
    spread: row(k => {
      width = min(@spread_bits[k] + extra_spread_bits[symbols[k] % lane_count], max_spread_bits)
      if symbols[k] >= first_cell { width } else { 0 }
    }),
  }
}

// Returns the outcomes and their plain bits. lanes/proofs/changes.stet defines the claims' terms,
// and proves from them that `from_codes` undoes this.
pub inline fn Forecasts.to_codes(self, changes: Changes) -> (Outcomes, Widths, Row<u16>) {
  claim result.1 == @widths(result.0.symbols)
  claim every k in 0..lane_count {
    result.0.symbols[k] < symbol_count
      and result.2[k] >> (result.1.error[k] + result.1.spread[k]) == 0
  } by {
    lane_is_restored(@lane(k), changes.bid[k], changes.ask[k])
  }

  claim every k in 0..lane_count {
    code_in(result.0.symbols, result.1, result.2, k)
      == encoded(@lane(k), changes.bid[k], changes.ask[k])
  }

  claim every k in 0..lane_count {
    change_in(changes, result.0, k) == change_of(@lane(k), changes.bid[k], changes.ask[k])
  }

  widening = row(k => changes.ask[k] -% changes.bid[k])
  odd = row(k => widening[k] & 1)
  errors = row(k => changes.bid[k] +% (widening[k] >> 1) -% @steps[k])
  folded = row(k => (errors[k] -% @fold_offset(k, odd[k])) ^ @direction(k))
  halves = row(k => widening[k] >> 1)

  is_in_cell = @fit(folded, halves, odd, 2, 0)
  is_near = @fit(folded, halves, odd, near_error_bits, near_spread_bits)
  is_far = @fit(folded, halves, odd, far_error_bits, far_spread_bits)
  symbols = row(k => {
    cell = u16.wrap(folded[k] >> @error_bits[k]) *% 2 +% (first_cell + 4)
    even = if is_in_cell[k] != 0 { cell } else if is_near[k] != 0 { near } else { far }
    if changes.bid[k] | changes.ask[k] == 0 {
      unchanged
    } else if (changes.bid[k] == out_of_range) | (is_far[k] == 0) {
      escape
    } else {
      even | u16(odd[k])
    }
  })

  widths = @widths(symbols)
  plain = row(k => {
    error = u16.wrap(folded[k] -% lowest_error(symbols[k], widths.error[k]))
    spread = u16.wrap(halves[k] -% @lowest_half(k, odd[k], widths.spread[k]))
    if symbols[k] >= first_cell { error | spread <<% widths.error[k] } else { 0 }
  })

  // These follow `encoded` a stage at a time.
  prove every k in 0..lane_count {
    folded[k] == (errors[k] -% @lane(k).fold_offset(odd[k])) ^ (@steps[k] >> 15)
  }

  prove every k in 0..lane_count {
    symbols[k] == symbol_of(@lane(k), changes.bid[k], changes.ask[k], folded[k], halves[k], odd[k])
  }

  prove every k in 0..lane_count {
    code_in(symbols, widths, plain, k)
      == code_for(@lane(k), symbols[k], folded[k], halves[k], odd[k])
  }

  (Outcomes { symbols, errors, widening }, widths, plain)
}

// Says which lanes fit in a range with this many more bits than a cell.
inline fn Forecasts.fit(
  self,
  folded: Row<i16>,
  halves: Row<i16>,
  odd: Row<i16>,
  more_error_bits: ErrorBits,
  more_spread_bits: SpreadBits,
) -> Row<u16> {
  claim every k in 0..lane_count {
    (result[k] != 0)
      == fits(@lane(k), folded[k], halves[k], odd[k], more_error_bits, more_spread_bits)
  }

  row(k => {
    error_width = min(@error_bits[k] + more_error_bits, max_error_bits)
    spread_width = min(@spread_bits[k] + more_spread_bits, max_spread_bits)
    error = u16.wrap(folded[k]) +% (u16(1) << error_width) / 2
    spread = u16.wrap(halves[k] -% @lowest_half(k, odd[k], spread_width))
    u16((error >> error_width | spread >> spread_width) == 0)
  })
}

pub inline fn Forecasts.from_codes(
  self,
  symbols: Row<u16>,
  widths: Widths,
  plain: Row<u16>,
) -> (Outcomes, Changes) {
  claim result.0.symbols == symbols
  claim every k in 0..lane_count {
    if result.0.has_moved(k) {
      change_in(result.1, result.0, k) == decoded(@lane(k), code_in(symbols, widths, plain, k))
    } else {
      result.1.bid[k] == 0 and result.1.ask[k] == 0
    }
  }

  odd = row(k => i16(symbols[k] % 2))
  errors = row(k => {
    within = i16.wrap(low_bits(plain[k], widths.error[k]))
    folded = lowest_error(symbols[k], widths.error[k]) +% within
    (folded ^ @direction(k)) +% @fold_offset(k, odd[k])
  })

  halves =
    row(k => @lowest_half(k, odd[k], widths.spread[k]) +% i16.wrap(plain[k] >> widths.error[k]))
  widening = row(k => halves[k] +% halves[k] +% odd[k])
  outcomes = Outcomes { symbols, errors, widening }
  bid = row(k => if outcomes.has_moved(k) { errors[k] +% @steps[k] -% halves[k] } else { 0 })
  ask = row(k => if outcomes.has_moved(k) { bid[k] +% widening[k] } else { 0 })
  (outcomes, Changes { bid, ask })
}

// A fall is coded as the mirror image of a rise, so that the two share their odds. This has every
// bit set for a fall.
inline fn Forecasts.direction(self, k: Lane) -> i16 { @steps[k] >> 15 }

inline fn Forecasts.fold_offset(self, k: Lane, odd: i16) -> i16 { 1 - (odd & @direction(k) & 1) }

inline fn lowest_error(symbol: u16, width: ErrorWidth) -> i16 {
  (lowest_errors[symbol % lane_count] <<% width) >> 1
}

// Half of the least change in the spread that this many bits allow, rounded down.
inline fn Forecasts.lowest_half(self, k: Lane, odd: i16, width: SpreadBits) -> i16 {
  (@widening[k] +% 2 -% odd -% (i16(1) << width)) >> 1
}
