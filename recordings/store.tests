import crc
import optiongrid { Decoder }

// Each folder was written by the package as it was when that format was its newest.
const first_format = embed "first/"
const in_lanes = embed "lanes/"

fn stored(files: [(Str, [u8])], market: Market) -> List<u8> {
  file = files.first_where(((name, _)) => name == market.file_name()) else panic("it was stored")
  file.1
}

// If this fails, users' recordings would be refused or give wrong prices. Don't store these again.
// Undo the change, or give it a new flag in the frame.
test "recordings that were stored in either format are still read" {
  market = each(markets)
  recording = if each(false, true) {
    stored(first_format, market)
  } else {
    stored(in_lanes, market)
  }

  var decoder = Decoder()
  frames = optiongrid.split_frames(recording)
  expect frames.map(frame => decoder.decode(frame)) == market.snapshots()
}

test "the encoder still writes the recordings that were stored in lanes" {
  market = each(markets)
  expect record(market.snapshots()) == stored(in_lanes, market)
}

// The encoder makes the same forecasts as the decoder, so this stands in for 300 more recordings.
test "the encoder still writes the same bytes for many other markets" {
  set_time_limit(120s)
  var checksum: u32 = 0
  for seed in 1000..1300 {
    checksum = crc.crc32c(checksum, record(drawn.snapshots(seed, 1 + seed % 8, 50)))
  }

  expect checksum == 52_612_132
}
