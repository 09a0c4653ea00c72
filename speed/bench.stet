// Prints the size and speed of recordings of several made-up markets, and checks every snapshot.

import optiongrid { Decoder, Encoder }
import ../demo/market { Market, Settings }

fn main() {
  measure("busy", Settings {}, 2500)
  measure(
    "quiet",
    Settings { price_shock: 1.0, volatility_shock: 0.00002, refresh_chance: 0.1 },
    2500,
  )
  measure("patchy", Settings { refresh_chance: 0.6 }, 2500)
  measure("wild", Settings { price_shock: 40.0, volatility_shock: 0.0008, quote_noise: 1.0 }, 2500)
  measure("daily", Settings { price_shock: 500.0 }, 300)
  measure("small", Settings { expiries: 2, strikes: 10 }, 2500)
  measure("tiny", Settings { expiries: 1, strikes: 1 }, 25_000)
  measure("huge", Settings { expiries: 2500, strikes: 200 }, 10)
}

fn measure(name: Str, settings: Settings, snapshot_count: Size) {
  var market = Market(settings), encoder = Encoder(), decoder = Decoder()
  var quote_count = 0, byte_count = 0, encoding = 0s, decoding = 0s
  for _ in 0..snapshot_count {
    snapshot = market.next_snapshot()
    start = Clock.monotonic()
    frame = encoder.encode(snapshot)
    middle = Clock.monotonic()
    restored = decoder.decode(frame)
    decoding += Clock.monotonic() - middle
    encoding += middle - start

    if restored != snapshot { panic("a snapshot wasn't restored") }
    quote_count += snapshot.quotes.size
    byte_count += frame.size
  }

  bits = (8.0 * F64(byte_count) / F64(quote_count)).to_fixed(3)
  Console.print("{name}: {quote_count.with_commas()} quotes at {bits} bits each")
  Console.print("  encoded {rate(quote_count, encoding)}, decoded {rate(quote_count, decoding)}")
}

fn rate(count: Int, time: Duration) -> Text {
  "{(F64(count) / time.float_seconds() / 1e6).to_fixed(0)} million a second"
}
