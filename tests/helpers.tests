// What the tests in this folder share. All of them count snapshots and frames from 0.

import optiongrid { Decoder, Encoder, Snapshot, is_key_frame }
import ../coder/framing { Frame }
import ../samples/recorder { Recorder, frames_of, joined }
import ../samples/straight

// Each has different quotes.
pub fn snapshots_at(times: [Int?]) -> List<Snapshot> {
  List.filled_by(times.size, i => Snapshot { ..straight.snapshots(i + 1, 2)[1], time: times[i] })
}

// Their times are 0, 10 and so on to 290.
pub fn thirty_snapshots() -> List<Snapshot> { snapshots_at(List<Int?>.filled_by(30, i => 10 * i)) }

// The key frames are at 0, 10 and 20.
pub fn thirty_frames() -> List<List<u8>> {
  frames_of(thirty_snapshots(), Recorder(Encoder.with_period(100)))
}

// Where a frame begins, once they're all joined.
pub fn start_of(frames: [List<u8>], at: Size) -> Size { joined(frames[..at]).size }

pub fn key_positions(frames: [List<u8>]) -> List<Int> {
  List.filled_by(frames.size, i => i).filter(i => is_key_frame(frames[i]))
}

// Decodes the frames in order, with a new decoder.
pub fn decode_all(frames: [List<u8>]) -> List<Snapshot> {
  var decoder = Decoder()
  frames.map(frame => decoder.decode(frame))
}

// Returns the snapshots' frames, once it has checked that they decode.
pub fn round_trip(snapshots: [Snapshot], take encoder: Encoder = Encoder()) -> List<List<u8>> {
  frames = frames_of(snapshots, Recorder(encoder))
  expect decode_all(frames) == snapshots
  frames
}

pub fn parts_of(frame: [u8]) -> Frame { framing.read(frame) else panic("it's a whole frame") }
