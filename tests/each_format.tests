// Snapshots and frames in all three formats, for the other tests in this folder.

import optiongrid { Contract, Decoder, Quote, Snapshot }
import ../recordings/first_writer { first_frames }
import ../recordings/second_writer { second_frames }
import ../samples/recorder { frames_of }

pub fn call(strike: Int, bid: Int?, ask: Int?) -> Quote {
  Quote { contract: Contract { expiry: 20270319, strike, right: :call }, bid, ask }
}

pub fn put(strike: Int, bid: Int?, ask: Int?) -> Quote {
  Quote { contract: Contract { expiry: 20270319, strike, right: :put }, bid, ask }
}

pub fn snapshot_of(underlying: Int?, take given: List<Quote>) -> Snapshot {
  Snapshot { underlying, quotes: given }
}

pub fn in_each_format(snapshots: [Snapshot]) -> List<List<List<u8>>> {
  [frames_of(snapshots), first_frames(snapshots), second_frames(snapshots)]
}

// Checks that one decoder gives the snapshots back from each format in turn.
pub fn expect_restored(snapshots: [Snapshot]) {
  var decoder = Decoder()
  for frames in in_each_format(snapshots) {
    expect frames.map(frame => decoder.decode(frame)) == snapshots
  }
}

// Tests of the decoder run on every format.
pub fn sample_frames() -> List<List<u8>> { in_each_format(sample())[each(0..3)] }

// This has a crossed quote, missing sides, a missing underlying, and contracts that come and go.
pub fn sample() -> List<Snapshot> {
  [
    snapshot_of(5000, [call(50, 210, 214), put(50, 190, 194), call(55, none, 3)]),
    snapshot_of(5010, [call(50, 215, 220), put(50, 185, 189), call(55, 1, 4)]),
    snapshot_of(5004, [call(50, 213, 211), put(50, none, none), call(55, 1, 4), put(55, 520, 530)]),
    snapshot_of(none, [call(45, 560, 570), put(50, 188, 192), put(55, -7, 1 << 60)]),
    snapshot_of(4990, []),
  ]
}
