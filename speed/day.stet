// A day's work: 10,000 snapshots of an index's option chain, and a caller that reads every price.

import optiongrid { BadFrame, Decoder, Snapshot }
import ../demo/market { Market, Settings }
import ./timing { is_ratio_under, seconds_for }

pub const snapshot_count = 10_000

// Busy stretches alternate with quieter ones.
const stretch_size = 400
const refresh_chances = [1.0, 0.6, 1.0, 0.1]

pub fn each_snapshot<E>(visit: fn(Size, take Snapshot) fails E) fails E {
  var market = Market(Settings { roll_period: 1500 })
  for i in 0..snapshot_count {
    market.settings.refresh_chance = refresh_chances[i / stretch_size % refresh_chances.size]
    visit(i, market.next_snapshot())
  }
}

pub fn replay(recording: [u8]) -> Int {
  var decoder = Decoder(), total = 0
  for frame in optiongrid.split_frames(recording) { total += price_total(decoder.decode(frame)) }
  total
}

// Whether the job takes less than this many replays of the recording.
pub fn is_within_replays(name: Str, recording: [u8], limit: F64, job: fn() fails BadFrame) -> Bool {
  is_ratio_under(
    "{name}, in replays",
    limit,
    () => seconds_for(() => _ = replay(recording)),
    () => seconds_for(job),
  )
}

pub fn price_total(snapshot: Snapshot) -> Int {
  var total = 0
  for quote in snapshot.quotes { total += (quote.bid else 0) + (quote.ask else 0) }
  total
}
