// Fails unless a recording is soon found after 10 MB of the worst bytes, both by saving and by
// opening. test/salvage.sh runs it in an optimized build. A search that worked out each checksum in
// full would take hours.

import crc
import optiongrid { Encoder, Recording, Snapshot, Stretch }
import random
import ../coder/framing
import ../samples/straight

const junk_size = 10_000_000
const time_limit = 10s

fn main() -> u8 {
  var rng = random.new(1)
  small_key_frame = record([Snapshot {}])[0]
  results = [
    is_saved("random bytes", List.filled_by(junk_size, _ => u8.wrap(rng.next()))),
    is_saved("zeros", repeated([0])),
    is_saved("sizes that never end", repeated([0xff])),
    is_saved("a key frame of 255 or 1 bytes at each byte", repeated([0xff, 1])),
    is_saved("a key frame of up to 2 MB at each byte", repeated([0xff, 0xff, 0x7f])),
    is_saved("a key frame of up to 4 MB at each byte", repeated([0xff, 0xff, 0xff, 1])),
    is_saved_between(small_key_frame),
    are_small_frames_opened(edit rng),
    is_one_frame_kept("a frame of false sizes, before damage", one_large_frame()),
    is_one_frame_kept("key frames that each cut the last one short", crossing_key_frames()),
  ]

  if results.has(false) { 1 } else { 0 }
}

fn repeated(pattern: [u8]) -> List<u8> { List.filled_by(junk_size, i => pattern[i % pattern.size]) }

fn record(snapshots: [Snapshot]) -> List<List<u8>> {
  var encoder = Encoder(), frames = List<List<u8>>()
  for i, snapshot in snapshots {
    if i % 10 == 0 { encoder.restart() }
    frames.push(encoder.encode(snapshot))
  }

  frames
}

fn is_saved(name: Str, junk: [u8]) -> Bool {
  frames = record(straight.snapshots(1, 30))
  recording = concat([junk, frames.flat_map(frame => frame)])
  start = Clock.monotonic()
  saved = optiongrid.salvage_frames(recording)
  is_in_time(name, Clock.monotonic() - start)
    and saved.frames.map(frame => copy frame) == frames
    and saved.skipped == [Stretch { start: 0, end: junk_size }]
    and is_opened(recording, frames.size)
}

// Each key frame is followed by the start of a frame of 2 MB, which might have followed on from it.
fn is_saved_between(key_frame: [u8]) -> Bool {
  pattern = concat([key_frame, [0xff, 0xff, 0x7f, 0]])
  count = junk_size / pattern.size
  recording = copy repeated(pattern)[..count * pattern.size]
  start = Clock.monotonic()
  saved = optiongrid.salvage_frames(recording)
  is_in_time("small key frames between false sizes", Clock.monotonic() - start)
    and saved.frames.size == count
    and saved.skipped.size == count
    and is_opened(recording, count)
}

fn one_large_frame() -> List<u8> {
  var recording = List<u8>()
  _ = framing.write(repeated([0xff, 0xff, 0xff, 1]), 0, edit recording)
  recording + [0]
}

// Each 9 bytes have the start of a key frame, the checksum of one that began 9,000 bytes earlier,
// and a stray byte.
fn crossing_key_frames() -> List<u8> {
  body_size = 9002
  var recording = List<u8>()
  while recording.size < junk_size {
    recording.extend([u8(0x80 + body_size % 128), u8(body_size / 128), 1, 0])
    recording.put_le32(crc.crc32c(0, recording.last_items(body_size)))
    recording.push(0)
  }

  recording
}

fn is_one_frame_kept(name: Str, recording: [u8]) -> Bool {
  start = Clock.monotonic()
  saved = optiongrid.salvage_frames(recording)
  is_in_time(name, Clock.monotonic() - start)
    and saved.frames.size == 1
    and saved.skipped.last()?.start == recording.size - 1
    and is_opened(recording, 1)
}

// Opening has to sort these by their times.
fn are_small_frames_opened(edit rng: random.Rng) -> Bool {
  var encoder = Encoder(), recording = List<u8>(), count: Size = 0
  while recording.size < junk_size {
    recording.extend(encoder.encode(Snapshot { time: rng.below(4000) }))
    count += 1
  }

  Console.print("{count.with_commas()} empty snapshots with drawn times:")
  is_opened(recording, count)
}

fn is_opened(recording: [u8], snapshot_count: Size) -> Bool {
  start = Clock.monotonic()
  opened = Recording.open(recording)
  is_in_time("  opening", Clock.monotonic() - start) and opened.snapshot_count() == snapshot_count
}

fn is_in_time(name: Str, time: Duration) -> Bool {
  Console.print("{name}: took {time.ms()} ms, and has {time_limit}")
  time <= time_limit
}
