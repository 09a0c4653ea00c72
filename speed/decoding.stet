// Fails if a recording decodes too slowly, or if encoding with a limit is too slow.
// test/decoding.sh runs it in an optimized build.

import optiongrid { Decoder, Encoder, Snapshot, TooLarge }
import ../demo/market { Market, Settings }
import ../samples/junk { with_junk_prices }
import ../samples/recorder { Recorder, record }
import ./timing { reaches_rate }

// The spec asks for millions of quotes a second.
const required_rate = 2e6

// An ordinary market is several times faster than this on any processor with AVX2. So one that's
// slower has lost its vector code, though it may still meet the spec.
const ordinary_rate = 20e6

const in_first_format: [u8] = embed "../recordings/first/391.frames"
const in_second_format: [u8] = embed "../recordings/second/391.frames"

fn main() -> u8 {
  busy = snapshots_of(Settings {})
  wild = snapshots_of(Settings { price_shock: 40.0, volatility_shock: 0.0008, quote_noise: 1.0 })
  absurd = List.filled_by(30, i => with_junk_prices(busy[i], seed: i))
  results = [
    is_fast("a busy market", record(busy), ordinary_rate),
    is_fast("a quiet one", record(snapshots_of(Settings { refresh_chance: 0.1 })), ordinary_rate),
    is_fast("a wild one", record(wild)),
    is_fast("moves of 1%", record(snapshots_of(Settings { price_shock: 500.0 }))),
    is_fast("40 contracts", record(snapshots_of(Settings { expiries: 2, strikes: 10 }, 2000))),
    is_fast(
      "400,000 contracts",
      record(snapshots_of(Settings { expiries: 1000, strikes: 200 }, 3)),
    ),
    is_fast("a new expiry each time", record(snapshots_of(Settings { roll_period: 1 }, 30))),
    is_fast("only key frames", record(busy[..30], Recorder(restart_every: 1))),
    is_fast("only absurd prices", record(absurd)),
    is_fast("the first format", in_first_format),
    is_fast("the second format", in_second_format),
    reaches_rate("encoding with a limit", required_rate, () => offer(busy, 30_000)),
    reaches_rate("refusing absurd prices", required_rate, () => offer(absurd, 30_000)),
  ]

  if results.has(false) { 1 } else { 0 }
}

fn snapshots_of(settings: Settings, count: Size = 200) -> List<Snapshot> {
  var market = Market(settings)
  market.snapshots(count)
}

fn is_fast(name: Str, recording: [u8], floor: F64 = required_rate) -> Bool {
  reaches_rate(name, floor, () => {
    var decoder = Decoder(), count: Size = 0
    for frame in optiongrid.split_frames(recording) { count += decoder.decode(frame).quotes.size }
    count
  })
}

// It counts the quotes that are offered, whether or not they fit.
fn offer(snapshots: [Snapshot], limit: Int) -> Size {
  var encoder = Encoder(), count: Size = 0
  for snapshot in snapshots {
    _ = encoder.encode_within(snapshot, limit) catch TooLarge(_) {}
    count += snapshot.quotes.size
  }

  count
}
