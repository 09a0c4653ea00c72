// Saving what can be saved of a damaged recording.

import crc
import leb128
import optiongrid { Recording, Snapshot, Stretch, salvage_frames }
import random
import ../coder/framing
import ../demo/market { Market }
import ../recordings/drawn
import ../samples/recorder { Recorder, frames_of, joined, record }
import ../samples/straight
import ./each_format { in_each_format, sample }
import ./helpers { decode_all, start_of, thirty_frames, thirty_snapshots }

// Frames with times and without begin differently, so both are tried.
fn timed_or_not() -> (List<Snapshot>, List<List<u8>>) {
  untimed = straight.snapshots(1, 30)
  if each(true, false) { return (thirty_snapshots(), thirty_frames()) }
  (untimed, frames_of(untimed, Recorder(restart_every: 10)))
}

type Saved = (List<List<u8>>, List<(Int, Int)>)

fn saved(recording: [u8]) -> Saved {
  salvage = salvage_frames(recording)
  (salvage.frames.map(frame => copy frame), salvage.skipped.map(gap => (gap.start, gap.end)))
}

test "a whole recording gives all its frames" {
  (_, frames) = timed_or_not()
  expect saved(joined(frames)) == (frames, [])
}

test "a recording in any format can be saved, even if it changes format" {
  frames = in_each_format(sample()).flat_map(recording => recording)
  expect saved(concat([[0xff], joined(frames)])) == (frames, [(0, 1)])
}

test "no bytes give nothing" { expect saved([]) == ([], []) }

test "a recording that has lost its last byte loses only its last frame" {
  (_, frames) = timed_or_not()
  end = start_of(frames, 30) - 1
  expect saved(joined(frames)[..end]) == (copy frames[..29], [(start_of(frames, 29), end)])
}

test "a flipped bit in a frame's size loses the frames up to the next key frame" {
  (snapshots, frames) = timed_or_not()
  var recording = joined(frames)
  recording[start_of(frames, 13)] ^= u8(1) << each(0..8)
  (kept, skipped) = saved(recording)
  expect kept == frames[..13] + frames[20..]
  expect skipped == [(start_of(frames, 13), start_of(frames, 20))]
  expect decode_all(kept) == snapshots[..13] + snapshots[20..]
}

test "a recording that has lost its first bytes starts at its second key frame" {
  (_, frames) = timed_or_not()
  expect saved(joined(frames)[3..]) == (copy frames[10..], [(0, start_of(frames, 10) - 3)])
}

test "a repeated frame is skipped, with all up to the next key frame" {
  (_, frames) = timed_or_not()
  stored = frames[..5] + frames[4..]
  expect saved(joined(stored))
    == (frames[..5] + frames[10..], [(start_of(stored, 5), start_of(stored, 11))])
}

test "a repeated or late key frame is kept" {
  (_, frames) = timed_or_not()
  stored = frames[10..11] + frames[10..15] + frames[..3]
  expect saved(joined(stored)) == (stored, [])
}

test "after stray bytes, even the frame that would have come next is skipped" {
  (_, frames) = timed_or_not()
  recording = concat([joined(frames[..5]), [0], joined(frames[5..])])
  expect saved(recording)
    == (frames[..5] + frames[10..], [(start_of(frames, 5), start_of(frames, 10) + 1)])
}

test "a zero and a repeat of the last checksum don't pass for a frame" {
  first = timed_or_not().1[0]
  recording = concat([first, [0], first.last_items(4)])
  expect saved(recording) == ([first], [(first.size, first.size + 5)])
}

test "nor does a 4 that's followed by erased bytes, though its checksum is good" {
  first = timed_or_not().1[0]
  recording = concat([first, [4], List.filled(8, u8(0xff))])
  expect optiongrid.is_key_frame(recording[first.size..])
  expect saved(recording) == ([first], [(first.size, first.size + 9)])
}

// One recorder writes the market's first snapshots, and another writes the next hundred.
fn two_recorders(count: Size) -> (List<Snapshot>, List<List<u8>>) {
  var market = Market()
  snapshots = market.snapshots(count + 100)
  (snapshots, frames_of(snapshots, Recorder(restart_every: count)))
}

// The byte that's lost is the one that the second recorder begins with.
test "a recorder that's killed one byte short loses nothing that the next one appends" {
  set_time_limit(120s)
  (count, stretch) = each((278, (276_261, 277_088)), (524, (497_386, 498_205)))
  (snapshots, frames) = two_recorders(count)
  var recording = joined(frames)
  _ = recording.remove(start_of(frames, count) - 1)
  (kept, skipped) = saved(recording)
  expect skipped == [stretch]
  expect kept == frames[..count - 1] + frames[count..]
  expect decode_all(kept) == snapshots[..count - 1] + snapshots[count..]
  expect Recording.open(recording).snapshot_count() == count + 99
}

test "two recorders in a row that are killed one byte short leave one stretch" {
  frames = [327, 425, 1000].map(underlying => record([Snapshot { underlying }]))
  expect frames.map(frame => frame.size) == [8, 8, 8]
  expect saved(concat([frames[0][..7], frames[1][..7], frames[2]])) == ([frames[2]], [(0, 14)])
}

test "a whole frame is kept, though it ends with the byte that a key frame begins with" {
  set_time_limit(120s)
  (_, frames) = two_recorders(278)
  expect saved(joined(frames)) == (frames, [])

  first = joined(frames[..278])
  expect saved(first + List.filled(10, u8(0)))
    == (copy frames[..278], [(first.size, first.size + 10)])
}

// The plain version follows the rule's words, and works out each checksum in full.
fn plainly_saved(recording: [u8]) -> Saved {
  var frames = List<List<u8>>(), skipped = List<(Int, Int)>(), at = 0
  while at < recording.size {
    start = at
    while at < recording.size and plain_frame(recording[at..], none) is none { at += 1 }
    skip(edit skipped, start, at)

    var last: u32? = none
    while plain_frame(recording[at..], last) is some(frame) {
      end = at + frame.size
      last = frame.le32(frame.size - 4)
      is_before_damage = end < recording.size and plain_frame(recording[end..], last) is none
      if is_before_damage and plain_keys_across(recording, at, end).first() is some(key) {
        skip(edit skipped, at, key)
        at = key
      } else {
        frames.push(frame)
        at = end
      }
    }
  }

  (frames, skipped)
}

fn skip(edit skipped: List<(Int, Int)>, start: Int, end: Int) {
  if edit skipped.last() is some(before) and before.1 == start {
    before.1 = end
  } else if start < end {
    skipped.push((start, end))
  }
}

// The sound key frames that begin inside these bytes, and end after them.
fn plain_keys_across(recording: [u8], start: Int, end: Int) -> List<Int> {
  List
    .filled_by(end - start, i => start + i)
    .filter(at => plain_frame(recording[at..], none) is some(key) and at + key.size > end)
}

fn plain_frame(bytes: [u8], last: u32?) -> List<u8>? {
  var start = 0
  size = try leb128.read(bytes, edit start)
  if size == 0 or size > u64(bytes.size) { return none }
  end = start + Int(size)
  checksum = try bytes.le32(end)
  if bytes[start..end].starts_with([0xff, 0xff, 0xff, 0xff]) { return none }
  previous = if bytes[start] % 2 == 1 { 0 } else { try last }
  if crc.crc32c(previous, bytes[start..end]) == checksum { copy bytes[..end + 4] } else { none }
}

type Damage = flip | erase | cut_out | insert_noise | repeat | cut_short

// Half of the places are between frames, as they were before any damage.
fn draw_place(edit rng: random.Rng, frames: [List<u8>], size: Size) -> Size {
  min(
    if rng.chance(0.5) { start_of(frames, rng.below(frames.size)) } else { rng.below(size + 1) },
    size,
  )
}

test "any damage gives what the plain version does, and frames that decode to their own snapshots" (
  seed: Int,
  damage: List<Damage>,
) {
  var rng = random.new(seed)
  snapshots = drawn.snapshots(seed, rng.between(1, 40), 12)
  frames = frames_of(snapshots, Recorder(restart_every: rng.between(1, 5)))
  var recording = joined(frames)
  for kind in damage.first_items(6) {
    a = draw_place(edit rng, frames, recording.size)
    b = draw_place(edit rng, frames, recording.size)
    (start, end) = (min(a, b), max(a, b))
    noise = List.filled_by(rng.below(20), _ => u8.wrap(rng.next()))
    match kind {
      :flip => if a < recording.size { recording[a] ^= u8(1) << rng.below(8) }
      :erase => recording[start..end].fill(if rng.chance(0.5) { 0 } else { 0xff })
      :cut_out => recording.remove_range(start, end)
      :insert_noise => recording = concat([recording[..a], noise, recording[a..]])
      :repeat => recording = concat([recording[..end], recording[start..]])
      :cut_short => recording.truncate(end)
    }
  }

  (kept, skipped) = saved(recording)
  expect (kept, skipped) == plainly_saved(recording)
  originals = List.filled_by(frames.size, i => (frames[i], snapshots[i]))
  for i, snapshot in decode_all(kept) { expect originals.has((kept[i], snapshot)) }
}

test "any bytes give what the plain version does" (bytes: List<u8>) {
  expect saved(bytes) == plainly_saved(bytes)
}

// A frame that has been begun, and still needs its checksum.
data Unfinished { body_start: Size, body_end: Size, previous: u32 }

// Sound frames that begin anywhere, so they hold, cross and follow each other in every way. Their
// bodies are no snapshots.
fn overlapping_frames(edit rng: random.Rng) -> List<u8> {
  var bytes = List<u8>(), unfinished = List<Unfinished>(), is_after_frame = false
  for _ in 0..rng.below(300) {
    if unfinished.first_where(frame => frame.body_end == bytes.size) is some(frame) {
      bytes.put_le32(crc.crc32c(frame.previous, bytes[frame.body_start..]))
      is_after_frame = true
      continue
    }

    if rng.chance(if is_after_frame { 0.6 } else { 0.1 }) {
      (size, body_start) = (rng.between(2, 30), bytes.size + 1)
      is_key = not is_after_frame or rng.chance(0.3)
      previous = if is_key { 0 } else { bytes.load_le32(bytes.size - 4) }
      unfinished.push(Unfinished { body_start, body_end: body_start + size, previous })
      bytes.extend([u8(size), u8(is_key)])
    } else {
      bytes.push(u8.wrap(rng.next()))
    }

    is_after_frame = false
  }

  bytes
}

test "frames that overlap in any way give what the plain version does" (seed: Int) {
  var rng = random.new(seed)
  for _ in 0..10 {
    recording = overlapping_frames(edit rng)
    expect saved(recording) == plainly_saved(recording)
  }
}

test "an undamaged recording is kept whole, though sound key frames cross its own" (seed: Int) {
  var rng = random.new(seed), recording = List<u8>()
  inner_body = concat([[1], List.filled_by(rng.below(20), _ => u8.wrap(rng.next()))])

  // The inner frame begins in one frame's body, and ends in the next one's.
  (inner_size, second_size) = (inner_body.size + 6, 5 + rng.below(20))
  checksum = framing.write(concat([[1, u8(inner_size)], inner_body]), 0, edit recording)
  first = copy recording
  inner_checksum = crc.crc32c(0, concat([recording[3..], [u8(second_size), 0]]))
  second_body = concat([[0], inner_checksum.le_bytes(), List.filled(second_size - 5, u8(0))])
  _ = framing.write(second_body, checksum, edit recording)
  expect plain_keys_across(recording, 0, first.size).has(2)
  expect saved(recording) == ([first, copy recording[first.size..]], [])
}
