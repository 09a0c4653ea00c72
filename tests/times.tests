// Snapshots with times, and what those cost.

import optiongrid { Decoder, Encoder, Snapshot }
import random
import ../coder/framing
import ../demo/market { Market }
import ../demo/straight
import ../recordings/drawn

fn with_times(take snapshots: List<Snapshot>, times: [Int?]) -> List<Snapshot> {
  for i, edit snapshot in snapshots { snapshot.time = times[i] }
  snapshots
}

// Returns the snapshots' frames, once it has checked that they decode.
fn round_trip(snapshots: [Snapshot], take encoder: Encoder = Encoder()) -> List<List<u8>> {
  frames = snapshots.map(snapshot => encoder.encode(snapshot))
  var decoder = Decoder()
  expect frames.map(frame => decoder.decode(frame)) == snapshots
  frames
}

fn size_of(snapshots: [Snapshot]) -> Int { round_trip(snapshots).sum(frame => frame.size) }

test "extreme, repeated and missing times come back exactly" {
  times: List<Int?> = [0, none, Int.max_value(), Int.min_value(), -1, -1, none]
  _ = round_trip(with_times(straight.snapshots(1, 7), times))
}

fn body_of(frame: [u8]) -> [u8] { (framing.read(frame) else panic("it's a whole frame")).body }

test "any times come back, and change no byte of the rest" (seed: Int, times: List<Int?>) {
  snapshots = drawn.snapshots(seed, 3, times.size)
  untimed = round_trip(snapshots)
  for i, frame in round_trip(with_times(snapshots, times)) {
    expect body_of(frame).ends_with(body_of(untimed[i]))
    expect (frame.size == untimed[i].size) == (times[i] is none)
  }
}

test "a steady clock costs at most 3 bytes a frame, and one that's up to 1 ms late at most 6" {
  set_time_limit(120s)
  (lateness, allowed) = each((1, 900), (1_000_000, 1800))
  var market = Market(), rng = random.new(1)
  snapshots = market.snapshots(300)
  times = List<Int?>.filled_by(300, i => (1_800_000_000 + i) * 1_000_000_000 + rng.below(lateness))
  expect size_of(with_times(snapshots, times)) <= size_of(snapshots) + allowed
}
