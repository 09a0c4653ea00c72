// Fails unless a recording is soon found after 10 MB of the worst bytes, both by saving and by
// opening. test/salvage.sh runs it in an optimized build. A search that worked out each checksum in
// full would take hours.

import crc
import optiongrid { Recording, Salvage, Snapshot, Stretch }
import random
import ../coder/framing
import ../samples/recorder { Recorder, frames_of, joined, record }
import ../samples/straight
import ./timing { seconds_for }

const junk_size = 10_000_000
const max_seconds = 10.0

fn main() -> u8 {
  var rng = random.new(1)
  results = [
    is_found_after("random bytes", List.filled_by(junk_size, _ => u8.wrap(rng.next()))),
    is_found_after("zeros", repeated([0])),
    is_found_after("sizes that never end", repeated([0xff])),
    is_found_after("a key frame of 255 or 1 bytes at each byte", repeated([0xff, 1])),
    is_found_after("a key frame of up to 2 MB at each byte", repeated([0xff, 0xff, 0x7f])),
    is_found_after("a key frame of up to 4 MB at each byte", repeated([0xff, 0xff, 0xff, 1])),
    are_key_frames_found_between_false_sizes(),
    are_small_frames_opened(edit rng),
    is_one_frame_kept("a frame of false sizes, before damage", one_large_frame()),
    is_one_frame_kept("key frames that each cut the last one short", crossing_key_frames()),
  ]

  if results.has(false) { 1 } else { 0 }
}

fn repeated(pattern: [u8]) -> List<u8> { List.filled_by(junk_size, i => pattern[i % pattern.size]) }

// Whether saving and opening are both in time, and keep `frame_count` frames that are right.
fn is_saved(name: Str, recording: [u8], frame_count: Size, is_right: fn(Salvage) -> Bool) -> Bool {
  var saved = Salvage { frames: [], skipped: [] }
  is_in_time(name, () => { saved = optiongrid.salvage_frames(recording) })
    and saved.frames.size == frame_count
    and is_right(saved)
    and is_opened(recording, frame_count)
}

fn is_found_after(name: Str, junk: [u8]) -> Bool {
  frames = frames_of(straight.snapshots(1, 30), Recorder(restart_every: 10))
  is_saved(name, concat([junk, joined(frames)]), frames.size, saved => {
    saved.frames.map(frame => copy frame) == frames
      and saved.skipped == [Stretch { start: 0, end: junk_size }]
  })
}

// Each key frame is followed by the start of a frame of 2 MB, which might have followed on from it.
fn are_key_frames_found_between_false_sizes() -> Bool {
  pattern = concat([record([Snapshot {}]), [0xff, 0xff, 0x7f, 0]])
  count = junk_size / pattern.size
  recording = copy repeated(pattern)[..count * pattern.size]
  is_saved("small key frames between false sizes", recording, count, saved => {
    saved.skipped.size == count
  })
}

fn one_large_frame() -> List<u8> {
  var recording = List<u8>()
  _ = framing.write(repeated([0xff, 0xff, 0xff, 1]), 0, edit recording)
  recording + [0]
}

// Each 9 bytes have the start of a key frame, the checksum of one that began 9,000 bytes earlier,
// and a stray byte.
fn crossing_key_frames() -> List<u8> {
  body_size = 9002
  var recording = List<u8>()
  while recording.size < junk_size {
    recording.extend([u8(0x80 + body_size % 128), u8(body_size / 128), 1, 0])
    recording.put_le32(crc.crc32c(0, recording.last_items(body_size)))
    recording.push(0)
  }

  recording
}

fn is_one_frame_kept(name: Str, recording: [u8]) -> Bool {
  is_saved(name, recording, 1, saved => saved.skipped.last()?.start == recording.size - 1)
}

// Opening has to sort these by their times.
fn are_small_frames_opened(edit rng: random.Rng) -> Bool {
  var recorder = Recorder()
  while recorder.bytes.size < junk_size { _ = recorder.add(Snapshot { time: rng.below(4000) }) }

  Console.print("{recorder.count.with_commas()} empty snapshots with drawn times:")
  is_opened(recorder.bytes, recorder.count)
}

fn is_opened(recording: [u8], snapshot_count: Size) -> Bool {
  var count: Size = 0
  is_in_time("  opening", () => { count = Recording.open(recording).snapshot_count() })
    and count == snapshot_count
}

// The limit is far more than a busy machine needs, so there's no second try.
fn is_in_time(name: Str, job: fn()) -> Bool {
  seconds = seconds_for(job)
  Console.print("{name}: took {seconds.to_fixed(2)} s, and has {max_seconds} s")
  seconds <= max_seconds
}
