// Makes recordings for the tests and the speed checks.

import optiongrid { Encoder, Snapshot }

// With `restart_every`, it restarts its encoder each time that it has had that many snapshots.
pub type Recorder {
  encoder: Encoder,
  restart_every: Size?,
  pub readonly count: Size = 0,
  pub readonly bytes: List<u8> = [],
}

pub fn Recorder.new(take encoder: Encoder = Encoder(), restart_every: Size? = none) -> Recorder {
  Recorder { encoder, restart_every }
}

// Appends the snapshot's frame to the bytes, and returns it too.
pub fn Recorder.add(edit self, snapshot: Snapshot) -> List<u8> {
  if @restart_every is some(length) and @count % length == 0 { @encoder.restart() }
  frame = @encoder.encode(snapshot)
  @bytes.extend(frame)
  @count += 1
  frame
}

pub fn frames_of(snapshots: [Snapshot], take recorder: Recorder = Recorder()) -> List<List<u8>> {
  snapshots.map(snapshot => recorder.add(snapshot))
}

pub fn joined(frames: [List<u8>]) -> List<u8> { frames.flat_map(frame => frame) }

pub fn record(snapshots: [Snapshot], take recorder: Recorder = Recorder()) -> List<u8> {
  joined(frames_of(snapshots, recorder))
}

// This suits a long recording, since it holds only one snapshot at a time.
pub fn record_by(
  count: Size,
  take recorder: Recorder,
  snapshot_at: fn(Size) -> Snapshot,
) -> List<u8> {
  for i in 0..count { _ = recorder.add(snapshot_at(i)) }
  recorder.bytes
}
