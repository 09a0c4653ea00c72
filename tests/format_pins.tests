// Pins the bytes of the two older formats. recordings/store.tests pins the third's.

import optiongrid { Quote, Snapshot }
import random
import ../recordings/first_writer { first_frames }
import ../recordings/second_writer { second_frames }
import ../samples/recorder { joined }
import ./each_format { call, expect_restored, put, snapshot_of }

fn pinned_snapshots() -> List<Snapshot> {
  var rng = random.new(7), price = 10_000, snapshots = List<Snapshot>()
  for round in 0..200 {
    price += rng.between(-20, 20)
    shift = rng.between(-2, 2)
    var given = List<Quote>()
    for k in round / 50..12 {
      value = k * (price - 9000) / 8 + shift + if rng.chance(0.01) { 1 << 40 } else { 0 }
      if not rng.chance(0.02) { given.push(call(5 * k, value - rng.below(2), value + 2)) }
      given.push(put(5 * k, if rng.chance(0.1) { none } else { 3000 - value }, 3020 - value))
    }

    snapshots.push(snapshot_of(if round % 30 == 29 { none } else { price }, given))
  }

  snapshots
}

// The last checksum covers every frame.
fn fingerprint(frames: [List<u8>]) -> (Int, u32?) {
  recording = joined(frames)
  (recording.size, recording.le32(recording.size - 4))
}

// Every detail of the forecasts is part of the format. If one of these fails, old recordings would
// decode wrongly, so the change needs a new format.
test "the first format hasn't changed, and is still read" {
  expect fingerprint(first_frames(pinned_snapshots())) == (4978, 3_510_812_203)
  expect_restored(pinned_snapshots())
}

// This fills every lane, has every pace, and runs until the odds only count some rows.
fn pinned_wide_snapshots() -> List<Snapshot> {
  var rng = random.new(8), price = 5_000_000, listed = List<Quote>(), snapshots = List<Snapshot>()
  for k in 0..1040 { listed += [call(k, none, none), put(k, none, none)] }
  for round in 0..20 {
    price += rng.between(-3000, 3000)
    for i, edit quote in listed {
      if rng.chance([1.0, 0.5, 0.25, 0.1, 0.0][round % 5]) {
        value = (i - 1000) * (price - 4_000_000) / 100_000 + rng.below(1 + i % 3 * i / 100)
        (quote.bid, quote.ask) = (if value < -9000 { none } else { value }, value + rng.below(3))
      }
    }

    snapshots.push(snapshot_of(price, listed[round / 8 * 3..]))
  }

  snapshots
}

test "the second format hasn't changed, and is still read" {
  expect fingerprint(second_frames(pinned_snapshots())) == (5272, 2_205_122_247)
  expect fingerprint(second_frames(pinned_wide_snapshots())) == (20_765, 1_945_793_124)
  expect_restored(pinned_wide_snapshots())
}
