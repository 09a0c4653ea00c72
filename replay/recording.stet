// Opens a recording, and replays it by time.

part of optiongrid

// It borrows the bytes that it was opened from.
pub type Recording { frames: List<[u8]>, pub readonly skipped: List<Stretch>, timeline: Timeline }
  where timeline.times.size == frames.size

// Opens any bytes, without decoding their quotes. It has the frames that `salvage_frames` keeps.
pub fn Recording.open(bytes: [u8]) -> Recording {
  Salvage { frames, skipped } = take salvage_frames(bytes)
  Recording { frames, skipped, timeline: Timeline(times_of(frames)) }
}

// A stamp that can't be read was forged, and any question that needs its frame will fail.
fn times_of(frames: [[u8]]) -> List<Int?> {
  var reader = Stamps()
  frames.map(bytes => {
    body = (try framing.read(bytes)).body
    if has_key_flag(body) { reader = Stamps() }
    var input = cursor.new(body)
    reader.read(edit input) catch _ { none }
  })
}

// This counts those without a time too.
pub fn Recording.snapshot_count(self) -> Size { @frames.size }

// It's none if no snapshot has a time, as `latest` is.
pub fn Recording.earliest(self) -> Int? { @timeline.earliest() }

pub fn Recording.latest(self) -> Int? { @timeline.latest() }
