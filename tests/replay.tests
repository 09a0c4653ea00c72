// Opening a recording, and asking it questions. Snapshots and frames are counted from 1.

import optiongrid { Encoder, Recording, Snapshot, Stretch }
import ../demo/straight
import ../recordings/drawn

// Each has different quotes.
fn snapshots_at(times: [Int?]) -> List<Snapshot> {
  List.filled_by(times.size, i => Snapshot { ..straight.snapshots(i + 1, 2)[1], time: times[i] })
}

fn frames_of(snapshots: [Snapshot], take encoder: Encoder = Encoder()) -> List<List<u8>> {
  snapshots.map(snapshot => encoder.encode(snapshot))
}

fn joined(frames: [List<u8>]) -> List<u8> { frames.flat_map(frame => frame) }

fn summary(recording: Recording) -> (Size, Int?, Int?) {
  (recording.snapshot_count(), recording.earliest(), recording.latest())
}

fn six_snapshots() -> List<Snapshot> { snapshots_at([100, 200, 200, none, 150, 300]) }

test "a whole recording opens with nothing skipped" {
  bytes = joined(frames_of(six_snapshots()))
  recording = Recording.open(bytes)
  expect summary(recording) == (6, 100, 300) and recording.skipped == []
}

fn thirty_snapshots() -> List<Snapshot> { snapshots_at(List<Int?>.filled_by(30, i => 10 * i)) }

fn thirty_frames() -> List<List<u8>> { frames_of(thirty_snapshots(), Encoder.with_period(100)) }

fn start_of(number: Int) -> Size { joined(thirty_frames()[..number - 1]).size }

fn with_frame_14_damaged() -> List<u8> {
  var bytes = joined(thirty_frames())
  bytes[start_of(14)] ^= u8(1) << each(0..8)
  bytes
}

test "a damaged recording opens without the frames up to the next key frame" {
  bytes = with_frame_14_damaged()
  recording = Recording.open(bytes)
  expect summary(recording) == (23, 0, 290)
  expect recording.skipped == [Stretch { start: start_of(14), end: start_of(21) }]
}

test "one that has lost its last byte opens without its last snapshot" {
  bytes = joined(thirty_frames())
  expect summary(Recording.open(bytes[..bytes.size - 1])) == (29, 0, 280)
}

const stored_in_first_format: [u8] = embed "../recordings/first/16.frames"

fn three_in_first_format() -> List<u8> {
  optiongrid.split_frames(stored_in_first_format)[..3].flat_map(frame => frame)
}

fn seven_snapshots() -> List<Snapshot> {
  drawn.snapshots(16, 2, 3) + snapshots_at([500, 600, 400, 600])
}

fn three_recordings() -> List<u8> {
  timed = seven_snapshots()[3..]
  three_in_first_format() + joined(frames_of(timed[..2]) + frames_of(timed[2..]))
}

test "recordings that are joined open as one" {
  bytes = three_recordings()
  expect summary(Recording.open(bytes)) == (7, 400, 600)
}

test "a recording without times has no earliest or latest" {
  (bytes, count) = each((three_in_first_format(), 3), (List<u8>(), 0))
  expect summary(Recording.open(bytes)) == (count, none, none)
}

test "any bytes open with what salvage_frames gives" (noise: List<u8>) {
  bytes = concat([noise, three_in_first_format(), noise])
  (recording, saved) = (Recording.open(bytes), optiongrid.salvage_frames(bytes))
  expect recording.snapshot_count() == saved.frames.size and recording.skipped == saved.skipped
}
