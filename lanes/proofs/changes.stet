// Proves that `from_codes` undoes `to_codes`. Each of them claims that in every lane it does what a
// function here does to plain numbers, and the rest is about those.

part of changes

// Whatever the forecasts, the decoder gets back each change that doesn't escape.
pub proof fn changes_are_restored(forecasts: Forecasts, changes: Changes, k: Lane) {
  spec codes = forecasts.to_codes(changes)
  spec written = codes.0
  spec widths = forecasts.widths(written.symbols)
  spec read = forecasts.from_codes(written.symbols, widths, codes.2).0
  spec restored = forecasts.from_codes(written.symbols, widths, codes.2).1

  // The symbol is one that has odds, and the plain bits that it calls for are enough.
  claim written.symbols[k] < symbol_count
  claim codes.2[k] >> (widths.error[k] + widths.spread[k]) == 0

  // A quote that escapes is left alone, and one that asks to escape does.
  claim if written.symbols[k] == escape {
    restored.bid[k] == 0 and restored.ask[k] == 0
  } else {
    restored.bid[k] == changes.bid[k]
      and restored.ask[k] == changes.ask[k]
      and changes.bid[k] != out_of_range
  }

  // Both ends see the same errors.
  claim if written.has_moved(k) {
    read.errors[k] == written.errors[k] and read.widening[k] == written.widening[k]
  }

  lane_is_restored(forecasts.lane(k), changes.bid[k], changes.ask[k])
}

// These are one lane of the rows.
spec data Forecast { steps: i16, widening: i16, error_bits: ErrorBits, spread_bits: SpreadBits }
spec data Change { bid: i16, ask: i16, error: i16, widening: i16 }
spec data Code { symbol: u16, error_width: ErrorWidth, spread_width: SpreadBits, plain: u16 }

spec fn Forecasts.lane(self, k: Lane) -> Forecast {
  Forecast {
    steps: @steps[k],
    widening: @widening[k],
    error_bits: @error_bits[k],
    spread_bits: @spread_bits[k],
  }
}

spec fn change_in(changes: Changes, outcomes: Outcomes, k: Lane) -> Change {
  Change {
    bid: changes.bid[k],
    ask: changes.ask[k],
    error: outcomes.errors[k],
    widening: outcomes.widening[k],
  }
}

spec fn code_in(symbols: Row<u16>, widths: Widths, plain: Row<u16>, k: Lane) -> Code {
  Code {
    symbol: symbols[k],
    error_width: widths.error[k],
    spread_width: widths.spread[k],
    plain: plain[k],
  }
}

spec fn change_of(forecast: Forecast, bid: i16, ask: i16) -> Change {
  widening = ask -% bid
  Change { bid, ask, error: bid +% (widening >> 1) -% forecast.steps, widening }
}

spec fn encoded(forecast: Forecast, bid: i16, ask: i16) -> Code {
  change = change_of(forecast, bid, ask)
  (half, odd) = (change.widening >> 1, change.widening & 1)
  folded = (change.error -% forecast.fold_offset(odd)) ^ (forecast.steps >> 15)
  code_for(forecast, symbol_of(forecast, bid, ask, folded, half, odd), folded, half, odd)
}

spec fn symbol_of(forecast: Forecast, bid: i16, ask: i16, folded: i16, half: i16, odd: i16) -> u16 {
  opaque
  if bid | ask == 0 {
    unchanged
  } else if bid == out_of_range
      or not fits(forecast, folded, half, odd, far_error_bits, far_spread_bits) {
    escape
  } else {
    even_symbol(forecast, folded, half, odd) | u16.wrap(odd)
  }
}

spec fn even_symbol(forecast: Forecast, folded: i16, half: i16, odd: i16) -> u16 {
  if fits(forecast, folded, half, odd, 2, 0) {
    u16.wrap(folded >> forecast.error_bits) *% 2 +% (first_cell + 4)
  } else if fits(forecast, folded, half, odd, near_error_bits, near_spread_bits) {
    near
  } else {
    far
  }
}

spec fn code_for(forecast: Forecast, symbol: u16, folded: i16, half: i16, odd: i16) -> Code {
  opaque
  if symbol < first_cell {
    return Code { symbol, error_width: 0, spread_width: 0, plain: 0 }
  }

  error_width =
    u16(min(forecast.error_bits + extra_error_bits[symbol % lane_count], max_error_bits))
  spread_width =
    u16(min(forecast.spread_bits + extra_spread_bits[symbol % lane_count], max_spread_bits))
  error = u16.wrap(folded -% lowest_error(symbol, error_width))
  spread = u16.wrap(half -% forecast.lowest_half(odd, spread_width))
  Code { symbol, error_width, spread_width, plain: error | spread <<% error_width }
}

spec fn decoded(forecast: Forecast, code: Code) -> Change {
  opaque
  odd = i16(code.symbol % 2)
  folded =
    lowest_error(code.symbol, code.error_width) +% i16.wrap(low_bits(code.plain, code.error_width))
  error = (folded ^ (forecast.steps >> 15)) +% forecast.fold_offset(odd)
  half = forecast.lowest_half(odd, code.spread_width) +% i16.wrap(code.plain >> code.error_width)
  widening = half +% half +% odd
  bid = error +% forecast.steps -% half
  Change { bid, ask: bid +% widening, error, widening }
}

spec fn fits(
  forecast: Forecast,
  folded: i16,
  half: i16,
  odd: i16,
  more_error_bits: ErrorBits,
  more_spread_bits: SpreadBits,
) -> Bool {
  opaque
  error_width = u16(min(forecast.error_bits + more_error_bits, max_error_bits))
  spread_width = u16(min(forecast.spread_bits + more_spread_bits, max_spread_bits))
  is_within(folded, error_width)
    and u16.wrap(half -% forecast.lowest_half(odd, spread_width)) >> spread_width == 0
}

spec fn Forecast.fold_offset(self, odd: i16) -> i16 { i16.wrap(1 - (odd & (@steps >> 15) & 1)) }

spec fn Forecast.lowest_half(self, odd: i16, width: SpreadBits) -> i16 {
  (@widening +% 2 -% odd -% (i16(1) <<% width)) >> 1
}

proof fn lane_is_restored(forecast: Forecast, bid: i16, ask: i16) {
  spec code = encoded(forecast, bid, ask)

  claim code.symbol < symbol_count and code.plain >> (code.error_width + code.spread_width) == 0
  claim if code.symbol == unchanged { bid == 0 and ask == 0 }
  claim if bid == out_of_range { code.symbol == escape }
  claim if code.symbol >= first_cell { decoded(forecast, code) == change_of(forecast, bid, ask) }

  change = change_of(forecast, bid, ask)
  (half, odd) = (change.widening >> 1, change.widening & 1)
  folded = (change.error -% forecast.fold_offset(odd)) ^ (forecast.steps >> 15)
  if bid | ask != 0
      and bid != out_of_range
      and fits(forecast, folded, half, odd, far_error_bits, far_spread_bits) {
    symbol_has_room(forecast, folded, half, odd)
    fields_come_apart(
      folded,
      lowest_error(code.symbol, code.error_width),
      code.error_width,
      half,
      forecast.lowest_half(odd, code.spread_width),
      code.spread_width,
    )
    prove (folded ^ (forecast.steps >> 15)) +% forecast.fold_offset(odd) == change.error by bits
    prove half +% half +% odd == change.widening by bits
    prove change.error +% forecast.steps -% half == bid and bid +% change.widening == ask by bits
  }
}

// The cell or range that's chosen has the error and the spread in it.
proof fn symbol_has_room(forecast: Forecast, folded: i16, half: i16, odd: i16) {
  require 0 <= odd <= 1, fits(forecast, folded, half, odd, far_error_bits, far_spread_bits)

  spec symbol = even_symbol(forecast, folded, half, odd) | u16(odd)
  spec code = code_for(forecast, symbol, folded, half, odd)

  claim first_cell <= symbol < symbol_count and symbol % 2 == odd
  claim u16.wrap(folded -% lowest_error(symbol, code.error_width)) >> code.error_width == 0
  claim u16.wrap(half -% forecast.lowest_half(odd, code.spread_width)) >> code.spread_width == 0

  if fits(forecast, folded, half, odd, 2, 0) {
    cell_has_error(folded, odd, forecast.error_bits)
  } else if fits(forecast, folded, half, odd, near_error_bits, near_spread_bits) {
    range_has_error(
      near,
      folded,
      odd,
      u16(min(forecast.error_bits + near_error_bits, max_error_bits)),
    )
  } else {
    range_has_error(
      far,
      folded,
      odd,
      u16(min(forecast.error_bits + far_error_bits, max_error_bits)),
    )
  }
}

// Whether an error is in the range of 2^width steps around the forecast.
spec fn is_within(error: i16, width: ErrorWidth) -> Bool {
  (u16.wrap(error) +% (u16(1) << width) / 2) >> width == 0
}

// Whether a symbol says if the spread's change is odd, and has this error in its cell or range.
spec fn is_range_of(symbol: u16, error: i16, odd: i16, width: ErrorWidth) -> Bool {
  first_cell <= symbol < symbol_count
    and symbol % 2 == odd
    and u16.wrap(error -% lowest_error(symbol, width)) >> width == 0
}

proof fn cell_has_error(error: i16, odd: i16, bits: ErrorBits) {
  require 0 <= odd <= 1, is_within(error, bits + 2)

  spec symbol = (u16.wrap(error >> bits) *% 2 +% (first_cell + 4)) | u16(odd)

  claim symbol < near and is_range_of(symbol, error, odd, bits)
}

proof fn range_has_error(even: u16, error: i16, odd: i16, width: ErrorWidth) {
  require even == near or even == far, 0 <= odd <= 1, width >= 1, is_within(error, width)

  claim even | u16(odd) == even + odd
  claim is_range_of(even | u16(odd), error, odd, width)
}

// Two numbers are packed side by side, each as its distance above the lowest that it could be.
proof fn fields_come_apart(
  low: i16,
  low_base: i16,
  low_width: ErrorWidth,
  high: i16,
  high_base: i16,
  high_width: SpreadBits,
) {
  require u16.wrap(low -% low_base) >> low_width == 0,
    u16.wrap(high -% high_base) >> high_width == 0

  spec packed = u16.wrap(low -% low_base) | u16.wrap(high -% high_base) <<% low_width

  claim packed >> (low_width + high_width) == 0 by bits
  claim low_base +% i16.wrap(low_bits(packed, low_width)) == low by bits
  claim high_base +% i16.wrap(packed >> low_width) == high by bits
}
