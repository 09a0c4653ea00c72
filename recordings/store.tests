import crc
import optiongrid { Decoder }
import ./second { second_frames }

// Each folder was written by the package as it was when that format was its newest.
const first_format = embed "first/"
const second_format = embed "lanes/"

fn stored(files: [(Str, [u8])], market: Market) -> List<u8> {
  file = files.first_where(((name, _)) => name == market.file_name()) else panic("it was stored")
  file.1
}

// If this fails, users' recordings would be refused or give wrong prices. Don't store these again.
// Undo the change, or give it a new flag in the frame.
test "recordings that were stored in either format are still read" {
  market = each(markets)
  recording = if each(false, true) {
    stored(first_format, market)
  } else {
    stored(second_format, market)
  }

  var decoder = Decoder()
  frames = optiongrid.split_frames(recording)
  expect frames.map(frame => decoder.decode(frame)) == market.snapshots()
}

fn record_in_second_format(snapshots: [Snapshot]) -> List<u8> {
  second_frames(snapshots).flat_map(frame => frame)
}

test "the second format's forecasts still give the recordings that were stored in it" {
  market = each(markets)
  expect record_in_second_format(market.snapshots()) == stored(second_format, market)
}

// Writing makes the same forecasts as reading, so this stands in for 300 more recordings.
test "the second format's forecasts still give the same bytes for many other markets" {
  set_time_limit(120s)
  var checksum: u32 = 0
  for seed in 1000..1300 {
    checksum =
      crc.crc32c(checksum, record_in_second_format(drawn.snapshots(seed, 1 + seed % 8, 50)))
  }

  expect checksum == 52_612_132
}
