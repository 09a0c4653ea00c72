fn forecasts_of(
  steps: i16,
  widening: i16,
  error_bits: ErrorBits,
  spread_bits: SpreadBits,
) -> Forecasts {
  Forecasts {
    steps: [steps; lane_count],
    widening: [widening; lane_count],
    error_bits: [error_bits; lane_count],
    spread_bits: [spread_bits; lane_count],
  }
}

// Returns the symbols, once it has checked that all but the escapes are restored.
fn checked_symbols(forecasts: Forecasts, changes: Changes) -> Row<u16> {
  (written, widths, plain) = forecasts.to_codes(changes)
  (read, restored) = forecasts.from_codes(written.symbols, forecasts.widths(written.symbols), plain)
  counts = widths.totals()
  for k in 0..lane_count {
    expect written.symbols[k] < symbol_count and plain[k] >> counts[k] == 0
    expected = if written.symbols[k] == escape {
      (i16(0), i16(0))
    } else {
      (changes.bid[k], changes.ask[k])
    }

    expect (restored.bid[k], restored.ask[k]) == expected
    if written.has_moved(k) {
      expect (read.errors[k], read.widening[k]) == (written.errors[k], written.widening[k])
    }
  }

  written.symbols
}

fn symbol_for(forecasts: Forecasts, bid: i16, ask: i16) -> u16 {
  checked_symbols(forecasts, Changes { bid: [bid; lane_count], ask: [ask; lane_count] })[0]
}

test "any change is restored or escapes, whatever its forecast" (
  forecasts: Forecasts,
  changes: Changes,
) {
  _ = checked_symbols(forecasts, changes)
}

test "changes near their forecasts are restored" (
  forecasts: Forecasts,
  errors: Row<i8>,
  widening: Row<i8>,
) {
  shift = each(0, 3, 5)
  spreads = row(k => forecasts.widening[k] +% i16(widening[k] >> shift))
  bid = row(k => forecasts.steps[k] +% i16(errors[k] >> shift) -% (spreads[k] >> 1))
  _ = checked_symbols(forecasts, Changes { bid, ask: row(k => bid[k] +% spreads[k]) })
}

test "every change up to the widest range's limits is restored" {
  (error_bits, spread_bits) = each((0, 0), (2, 1), (6, 5))
  forecasts = forecasts_of(each(-9, 0, 32_700), -1, u16(error_bits), u16(spread_bits))
  for error in -530..530 by 3 {
    bid = forecasts.steps[0] +% i16(error)
    ask = row(k => bid +% i16(if error % 2 == 0 { k - 16 } else { 3 * k - 48 }))
    _ = checked_symbols(forecasts, Changes { bid: [bid; lane_count], ask })
  }
}

test "the symbols, worked by hand" {
  rise = forecasts_of(3, 0, 0, 0)
  expect [2, 3, 4, 5].map(change => symbol_for(rise, i16(change), i16(change))) == [2, 4, 6, 8]
  expect symbol_for(rise, 3, 4) == 5
  expect symbol_for(rise, 0, 0) == unchanged
  expect symbol_for(rise, 6, 6) == near and symbol_for(rise, 4, 3) == near + 1
  expect symbol_for(rise, 30, 30) == far
  expect symbol_for(rise, 40, 40) == escape and symbol_for(rise, 3, 13) == escape
  expect symbol_for(forecasts_of(out_of_range, 0, 0, 0), out_of_range, out_of_range) == escape

  // A fall of 3 to 4 steps has the same symbols as a rise.
  fall = forecasts_of(-4, 0, 0, 0)
  expect [-2, -3, -4, -5].map(change => symbol_for(fall, i16(change), i16(change))) == [2, 4, 6, 8]
  expect symbol_for(fall, -4, -3) == 5
}
