// Snapshots with times, what those cost, and key frames by the clock.

import optiongrid { BadPeriod, Encoder, OutOfOrder, Snapshot }
import random
import ../demo/market { Market, Settings }
import ../recordings/drawn
import ../samples/straight
import ./helpers { key_positions, parts_of, round_trip }

fn with_times(take snapshots: List<Snapshot>, times: [Int?]) -> List<Snapshot> {
  for i, edit snapshot in snapshots { snapshot.time = times[i] }
  snapshots
}

fn size_of(snapshots: [Snapshot]) -> Int { round_trip(snapshots).sum(frame => frame.size) }

test "extreme, repeated and missing times come back exactly" {
  times: List<Int?> = [0, none, Int.max_value(), Int.min_value(), -1, -1, none]
  encoder = each(Encoder(), Encoder.with_period(1), Encoder.with_period(Int.max_value()))
  _ = round_trip(with_times(straight.snapshots(1, 7), times), encoder)
}

test "any times come back, and change no byte of the rest" (seed: Int, times: List<Int?>) {
  snapshots = drawn.snapshots(seed, 3, times.size)
  untimed = round_trip(snapshots)
  for i, frame in round_trip(with_times(snapshots, times)) {
    expect parts_of(frame).body.ends_with(parts_of(untimed[i]).body)
    expect (frame.size == untimed[i].size) == (times[i] is none)
  }
}

test "a steady clock costs at most 3 bytes a frame, and one that's up to 1 ms late at most 6" {
  set_time_limit(120s)
  (lateness, allowed) = each((1, 900), (1_000_000, 1800))
  var market = Market(), rng = random.new(1)
  snapshots = market.snapshots(300)
  times = List<Int?>.filled_by(300, i => (1_800_000_000 + i) * 1_000_000_000 + rng.below(lateness))
  expect size_of(with_times(snapshots, times)) <= size_of(snapshots) + allowed
}

fn eight_snapshots() -> List<Snapshot> {
  var market = Market(Settings { expiries: 2, strikes: 10 })
  with_times(market.snapshots(8), [-1, 0, 99, none, 100, 350, 299, 250])
}

test "a snapshot in another interval gets a key frame" {
  expect key_positions(round_trip(eight_snapshots(), Encoder.with_period(100))) == [0, 1, 4, 5, 6]
}

test "without a period, times make no key frames" {
  expect key_positions(round_trip(eight_snapshots())) == [0]
}

test "a restart makes a key frame, and forgets neither the period nor the interval" {
  var encoder = Encoder.with_period(100), frames = List<List<u8>>()
  for i, snapshot in eight_snapshots() {
    if i == 3 { encoder.restart() }
    frames.push(encoder.encode(snapshot))
  }

  expect key_positions(frames) == [0, 1, 3, 4, 5, 6]
}

test "a snapshot that's refused changes no byte, whatever its interval" {
  (snapshots, before) = (eight_snapshots(), each(0..8))
  quote = snapshots[0].quotes[0]
  repeated = Snapshot { quotes: [quote, quote], time: each(900, 50) }
  var encoder = Encoder.with_period(100)
  for i, frame in round_trip(snapshots, encoder) {
    if i == before {
      expect encoder.encode(repeated) fails OutOfOrder { position: 1 }
    }

    expect encoder.encode(snapshots[i]) == frame
  }
}

test "a period below 1 is refused" {
  expect Encoder.with_period(each(0, -5, Int.min_value())) fails BadPeriod { .. }
}

test "the first time makes no key frame, even after snapshots without one" {
  snapshots = with_times(straight.snapshots(1, 4), [none, 500, none, 600])
  expect key_positions(round_trip(snapshots, Encoder.with_period(100))) == [0, 3]
}

test "a key frame by the clock is just a restart, in a plainly worked out interval" (seed: Int) {
  period = each(1, 7, 100, 3_000_000_000, Int.max_value())
  var clocked = Encoder.with_period(period), by_hand = Encoder(), last_start: i128? = none
  for snapshot in drawn.with_times(seed, drawn.snapshots(seed, 1, 30)) {
    if snapshot.time is some(time) {
      start = i128(time) - (i128(time) % period + period) % period
      if last_start is some(last) and last != start { by_hand.restart() }
      last_start = start
    }

    expect clocked.encode(snapshot) == by_hand.encode(snapshot)
  }
}
