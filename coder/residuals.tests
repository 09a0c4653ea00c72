import ../recordings/pins { Pin }
import ./quotes { Contract }

fn quote(bid: Int?, ask: Int?) -> Quote {
  Quote { contract: Contract { expiry: 1, strike: 100, right: :call }, bid, ask }
}

fn forecast_from(last: Prices, drift: Drift = 0, scale: Scale = 0) -> Forecast {
  Forecast { last, drift, scale, context: 0, is_new: false }
}

// Checks that the quotes are read back, and returns how many bytes they took.
fn coded_size(cases: [(Forecast, Quote)]) -> Size {
  var writer = Writer(), odds = Odds(), stream = List<u8>()
  for (forecast, quote) in cases {
    odds.write(edit writer, forecast, forecast.last.after(quote))
  }

  writer.finish(edit stream)

  var reader = Reader(stream)
  odds = Odds()
  for (forecast, quote) in cases {
    prices = odds.read(edit reader, forecast)
    expect prices == forecast.last.after(quote)
    expect prices.quoted_bid() == quote.bid and prices.quoted_ask() == quote.ask
  }

  expect reader.is_finished()
  stream.size
}

test "any quote is read back, whatever its forecast" (cases: List<(Forecast, Quote)>) {
  _ = coded_size(cases)
}

test "every change near the symbols' limits is read back" {
  last = Prices { sides: :both, bid: 100, spread: 10 }
  forecast = forecast_from(last, each(-300, 0, 128), each(0, 511, 512, 5000))
  var cases = List<(Forecast, Quote)>()
  for bid in 80..=120 {
    for spread in 2..=18 { cases.push((forecast, quote(bid, bid + spread))) }
  }

  _ = coded_size(cases)
}

test "extreme and missing prices are read back, after any others" {
  extremes: List<Int?> = [none, Int.min_value(), -1, 0, Int.max_value()]
  all = extremes.flat_map(bid => extremes.map(ask => quote(bid, ask)))
  scale = each(0, 1 << 32)
  _ = coded_size(all.flat_map(before => {
    all.map(after => (forecast_from(Prices {}.after(before), 1 << 40, scale), after))
  }))
}

test "the likeliest bid follows the midpoint, to the nearest step" {
  last = Prices { sides: :both, bid: 100, spread: 4 }
  expect forecast_from(last, 127).target(4).bid == 100
  expect forecast_from(last, 128).target(4).bid == 101
  expect forecast_from(last, -129).target(4).bid == 99
  expect forecast_from(last, 512).target(8).bid == 100
  expect forecast_from(last, 128).target(3).bid == 101
}

test "quotes that match their forecasts cost almost nothing" {
  forecast = forecast_from(Prices { sides: :both, bid: 100, spread: 4 }, 50 * one_step)
  expect coded_size(List.filled(1000, (forecast, quote(150, 154)))) < 20
}

test "the bytes for any forecasts haven't changed, since they're part of all three formats" {
  var pin = Pin(), writer = Writer(), odds = Odds(), stream = List<u8>()
  for _ in 0..20_000 {
    last = Prices { sides: Sides.all[pin.below(4)], bid: pin.draw(63), spread: pin.draw(63) }
    forecast = Forecast {
      last,
      drift: pin.draw(if pin.below(4) == 0 { 40 } else { 10 }),
      scale: pin.draw(if pin.below(4) == 0 { 32 } else { 10 }).abs(),
      context: pin.below(4) * 85,
      is_new: pin.below(2) == 0,
    }

    prices = Prices {
      sides: if pin.below(4) == 0 { Sides.all[pin.below(4)] } else { last.sides },
      bid: last.bid +% pin.draw(if pin.below(4) == 0 { 63 } else { 5 }),
      spread: last.spread +% pin.draw(5),
    }

    odds.write(edit writer, forecast, last.after(quote(prices.quoted_bid(), prices.quoted_ask())))
  }

  writer.finish(edit stream)
  for byte in stream { pin.add([byte]) }
  expect pin.checksum == 3_651_029_287
}
