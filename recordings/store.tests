import crc
import optiongrid { Decoder }
import ../samples/recorder { joined }
import ./second_writer { second_frames }

// Each folder was written by the package as it was when that format was its newest. Only the last
// has times.
const first_format = embed "first/"
const second_format = embed "second/"
const third_format = embed "third/"
const third_format_with_times = embed "timed/"

fn stored(files: [(Str, [u8])], market: Market) -> List<u8> {
  file = files.first_where(((name, _)) => name == market.file_name()) else panic("it was stored")
  file.1
}

// If this fails, users' recordings would be refused or give wrong prices. Don't store these again.
// Undo the change, or make it a new format.
test "recordings that were stored in any format are still read" {
  market = each(markets)
  recording = match each(1..=3) {
    1 => stored(first_format, market)
    2 => stored(second_format, market)
    else => stored(third_format, market)
  }

  var decoder = Decoder()
  frames = optiongrid.split_frames(recording)
  expect frames.map(frame => decoder.decode(frame)) == market.snapshots()
}

test "recordings that were stored with times are still read" {
  market = each(markets)
  var decoder = Decoder()
  recording = stored(third_format_with_times, market)
  frames = optiongrid.split_frames(recording)
  expect frames.map(frame => decoder.decode(frame)) == market.timed_snapshots()
}

fn record_in_second_format(snapshots: [Snapshot]) -> List<u8> { joined(second_frames(snapshots)) }

test "the second format's forecasts still give the recordings that were stored in it" {
  market = each(markets)
  expect record_in_second_format(market.snapshots()) == stored(second_format, market)
}

// Writing makes the same forecasts as reading, so this stands in for 300 more recordings.
test "the second format's forecasts still give the same bytes for many other markets" {
  set_time_limit(120s)
  var checksum: u32 = 0
  for seed in 1000..1300 {
    checksum =
      crc.crc32c(checksum, record_in_second_format(drawn.snapshots(seed, 1 + seed % 8, 50)))
  }

  expect checksum == 52_612_132
}

// A change to lanes/audit.stet or lanes/watch.stet also changes these bytes, but not the format. So
// after a change to just those, this checksum may be replaced.
test "the encoder still writes the same bytes in the third format" {
  set_time_limit(120s)
  var checksum: u32 = 0
  for market in markets { checksum = crc.crc32c(checksum, record(market.snapshots())) }
  for seed in 1000..1300 {
    checksum = crc.crc32c(checksum, record(drawn.snapshots(seed, 1 + seed % 8, 50)))
  }

  expect checksum == 2_383_497_674
}
