// Times a day's work: an index's option chain is recorded once, and then replayed five times by a
// caller that reads every bid and ask. Making up the market isn't timed.

import optiongrid { Decoder, Encoder, Snapshot }
import ./market { Market, Settings }

const snapshot_count = 10_000
const key_frame_period = 1000
const replay_count = 5

// Busy stretches alternate with quieter ones.
const stretch_size = 400
const refresh_chances = [1.0, 0.6, 1.0, 0.1]

fn main() {
  var market = Market(Settings { roll_period: 1500 }), encoder = Encoder()
  var recording = List<u8>(), expected = 0, encoding = 0s
  for i in 0..snapshot_count {
    market.settings.refresh_chance = refresh_chances[i / stretch_size % refresh_chances.size]
    snapshot = market.next_snapshot()
    expected += price_total(snapshot)

    start = Clock.monotonic()
    if i % key_frame_period == 0 { encoder.restart() }
    recording.extend(encoder.encode(snapshot))
    encoding += Clock.monotonic() - start
  }

  start = Clock.monotonic()
  for _ in 0..replay_count {
    if replay(recording) != expected { panic("the prices weren't restored") }
  }

  replaying = Clock.monotonic() - start
  Console.print("{recording.size.with_commas()} bytes")
  Console.print("encoded in {encoding.ms()} ms, and replayed in {replaying.ms()} ms")
}

fn replay(recording: [u8]) -> Int {
  var decoder = Decoder(), total = 0
  for frame in optiongrid.split_frames(recording) { total += price_total(decoder.decode(frame)) }
  total
}

fn price_total(snapshot: Snapshot) -> Int {
  var total = 0
  for quote in snapshot.quotes { total += (quote.bid else 0) + (quote.ask else 0) }
  total
}
