// Fails if a recording decodes too slowly, or if encoding with a limit is too slow.
// test/decoding.sh runs it in an optimized build.

import optiongrid { Decoder, Encoder, Snapshot, TooLarge }
import random
import ../demo/market { Market, Settings }

// The spec asks for millions of quotes a second.
const required_rate = 2e6

// An ordinary market is several times faster than this on any processor with AVX2. So one that's
// slower has lost its vector code, though it may still meet the spec.
const ordinary_rate = 20e6

// The machine may be busy, so each job is tried again until one run is fast enough.
const patience = 20s

const in_first_format: [u8] = embed "../recordings/first/391.frames"
const in_second_format: [u8] = embed "../recordings/second/391.frames"

fn main() -> u8 {
  busy = snapshots_of(Settings {})
  wild = snapshots_of(Settings { price_shock: 40.0, volatility_shock: 0.0008, quote_noise: 1.0 })
  junk = with_noise(busy[..30])
  results = [
    is_fast("a busy market", record(busy), ordinary_rate),
    is_fast("a quiet one", record(snapshots_of(Settings { refresh_chance: 0.1 })), ordinary_rate),
    is_fast("a wild one", record(wild)),
    is_fast("moves of 1%", record(snapshots_of(Settings { price_shock: 500.0 }))),
    is_fast("40 contracts", record(snapshots_of(Settings { expiries: 2, strikes: 10 }, 2000))),
    is_fast(
      "400,000 contracts",
      record(snapshots_of(Settings { expiries: 1000, strikes: 200 }, 3)),
    ),
    is_fast("a new expiry each time", record(snapshots_of(Settings { roll_period: 1 }, 30))),
    is_fast("only key frames", busy[..30].flat_map(snapshot => record([snapshot]))),
    is_fast("only absurd prices", record(junk)),
    is_fast("the first format", in_first_format),
    is_fast("the second format", in_second_format),
    reaches("encoding with a limit", required_rate, () => offer_rate(busy, 30_000)),
    reaches("refusing absurd prices", required_rate, () => offer_rate(junk, 30_000)),
  ]

  if results.has(false) { 1 } else { 0 }
}

fn snapshots_of(settings: Settings, count: Size = 200) -> List<Snapshot> {
  var market = Market(settings)
  market.snapshots(count)
}

fn with_noise(take snapshots: List<Snapshot>) -> List<Snapshot> {
  var rng = random.new(1)
  for edit snapshot in snapshots {
    for edit quote in snapshot.quotes {
      (quote.bid, quote.ask) = (Int.wrap(rng.next()), Int.wrap(rng.next()))
    }
  }

  snapshots
}

fn record(snapshots: [Snapshot]) -> List<u8> {
  var encoder = Encoder(), recording = List<u8>()
  for snapshot in snapshots { recording.extend(encoder.encode(snapshot)) }
  recording
}

fn is_fast(name: Str, recording: [u8], floor: F64 = required_rate) -> Bool {
  reaches(name, floor, () => replay_rate(recording))
}

fn reaches<E>(name: Str, floor: F64, measure: fn() -> F64 fails E) -> Bool fails E {
  start = Clock.monotonic()
  var best = 0.0
  while best < floor and Clock.monotonic() - start < patience { best = max(best, measure()) }

  Console.print("{name}: {millions(best)} million quotes a second, and needs {millions(floor)}")
  best >= floor
}

fn replay_rate(recording: [u8]) -> F64 {
  start = Clock.monotonic()
  var decoder = Decoder(), count = 0
  for frame in optiongrid.split_frames(recording) { count += decoder.decode(frame).quotes.size }
  F64(count) / (Clock.monotonic() - start).float_seconds()
}

// It counts the quotes that are offered, whether or not they fit.
fn offer_rate(snapshots: [Snapshot], limit: Int) -> F64 {
  start = Clock.monotonic()
  var encoder = Encoder(), count = 0
  for snapshot in snapshots {
    _ = encoder.encode_within(snapshot, limit) catch TooLarge(_) {}
    count += snapshot.quotes.size
  }

  F64(count) / (Clock.monotonic() - start).float_seconds()
}

fn millions(rate: F64) -> Text { (rate / 1e6).to_fixed(1) }
