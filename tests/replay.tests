// Opening a recording, and asking it questions.

import optiongrid { Answer, Decoder, Encoder, Recording, Snapshot, Stretch, Window }
import random
import ../coder/framing
import ../recordings/drawn
import ../samples/recorder { Recorder, frames_of, joined, record }
import ./helpers { parts_of, snapshots_at, start_of, thirty_frames, thirty_snapshots }

fn summary(recording: Recording) -> (Size, Int?, Int?) {
  (recording.snapshot_count(), recording.earliest(), recording.latest())
}

fn between(edit recording: Recording, from: Int, to: Int) -> List<Answer> {
  var window = Window(from, to), answers = List<Answer>()
  while recording.next_in(edit window) is some(answer) { answers.push(answer) }
  answers
}

fn unmarked(snapshots: [Snapshot], at: Size) -> Answer {
  Answer { snapshot: snapshots[at], has_gap_after: false }
}

fn marked(snapshots: [Snapshot], at: Size) -> Answer {
  Answer { snapshot: snapshots[at], has_gap_after: true }
}

fn six_snapshots() -> List<Snapshot> { snapshots_at([100, 200, 200, none, 150, 300]) }

test "a whole recording opens with nothing skipped" {
  bytes = record(six_snapshots())
  recording = Recording.open(bytes)
  expect summary(recording) == (6, 100, 300) and recording.skipped == []
}

test "as of a time gives the last snapshot with the greatest time that isn't after it" {
  six = six_snapshots()
  bytes = record(six)
  var recording = Recording.open(bytes)
  expect recording.as_of(300) == unmarked(six, 5)
  expect recording.as_of(99) is none
  for (time, at) in [(160, 4), (299, 2), (100, 0), (200, 2)] {
    expect recording.as_of(time) == unmarked(six, at)
  }
}

test "a window gives the snapshots between its times, in stored order" {
  six = six_snapshots()
  bytes = record(six)
  var recording = Recording.open(bytes)
  expect between(edit recording, 150, 200) == [1, 2, 4].map(at => unmarked(six, at))
  expect between(edit recording, 201, 299) == [] and between(edit recording, 300, 100) == []
}

// Flips a bit in one frame's first byte.
fn with_a_frame_damaged(take frames: List<List<u8>>, at: Size) -> List<u8> {
  frames[at][0] ^= u8(1) << each(0..8)
  joined(frames)
}

fn with_frame_13_damaged() -> List<u8> { with_a_frame_damaged(thirty_frames(), 13) }

test "a damaged recording opens without the frames up to the next key frame" {
  (bytes, frames) = (with_frame_13_damaged(), thirty_frames())
  recording = Recording.open(bytes)
  expect summary(recording) == (23, 0, 290)
  expect recording.skipped == [Stretch { start: start_of(frames, 13), end: start_of(frames, 20) }]
}

test "just the snapshot before the damage is marked" {
  (bytes, thirty) = (with_frame_13_damaged(), thirty_snapshots())
  var recording = Recording.open(bytes)
  expect recording.as_of(119) == unmarked(thirty, 11)
  expect recording.as_of(120) == marked(thirty, 12) and recording.as_of(199) == marked(thirty, 12)
  expect recording.as_of(200) == unmarked(thirty, 20)
  expect between(edit recording, 110, 210)
    == [unmarked(thirty, 11), marked(thirty, 12), unmarked(thirty, 20), unmarked(thirty, 21)]
}

test "a recording that has lost its last byte ends with a marked snapshot" {
  bytes = joined(thirty_frames())
  var recording = Recording.open(bytes[..bytes.size - 1])
  expect summary(recording) == (29, 0, 280)
  expect recording.as_of(1000) == marked(thirty_snapshots(), 28)
}

test "a recording that has lost its first bytes has no answers before its second key frame" {
  (bytes, thirty) = (joined(thirty_frames()), thirty_snapshots())
  var recording = Recording.open(bytes[3..])
  expect summary(recording) == (20, 100, 290)
  expect recording.as_of(99) is none
  expect between(edit recording, 0, 110) == [unmarked(thirty, 10), unmarked(thirty, 11)]
}

test "a window doesn't show that its start was lost, but asking as of its first time does" {
  (bytes, thirty) = (with_frame_13_damaged(), thirty_snapshots())
  var recording = Recording.open(bytes)
  expect between(edit recording, 150, 210) == [unmarked(thirty, 20), unmarked(thirty, 21)]
  expect recording.as_of(150) == marked(thirty, 12)
}

test "whole frames that are missing just before a key frame leave no stretch and no mark" {
  frames = thirty_frames()
  bytes = joined(frames[..7] + frames[10..])
  var recording = Recording.open(bytes)
  expect recording.snapshot_count() == 27 and recording.skipped == []
  expect recording.as_of(99) == unmarked(thirty_snapshots(), 6)
}

test "a whole frame that's missing any earlier loses those up to the key frame, and leaves a mark" {
  frames = thirty_frames()
  bytes = joined(frames[..6] + frames[7..])
  var recording = Recording.open(bytes)
  start = start_of(frames, 6)
  expect recording.snapshot_count() == 26
  expect recording.skipped == [Stretch { start, end: start + joined(frames[7..10]).size }]
  expect recording.as_of(99) == marked(thirty_snapshots(), 5)
}

test "two windows can be read in turn" {
  bytes = joined(thirty_frames())
  var recording = Recording.open(bytes), windows = [Window(0, 20), Window(190, 200)]
  times = List<Int?>.filled_by(8, i => recording.next_in(edit windows[i % 2])?.snapshot.time)
  expect times == [0, 190, 10, 200, 20, none, none, none]
}

test "the least and the greatest times are answered and marked as any others are" {
  (least, greatest) = (Int.min_value(), Int.max_value())
  four = snapshots_at([least, greatest, 0, 5])
  bytes = record(four)
  var recording = Recording.open(bytes[..bytes.size - 1])
  expect between(edit recording, least, greatest)
    == [unmarked(four, 0), marked(four, 1), marked(four, 2)]
  expect recording.as_of(least) == unmarked(four, 0)
  expect recording.as_of(greatest) == marked(four, 1)
}

test "an answer is marked if a snapshot without a time comes between it and the damage" {
  four = snapshots_at([10, none, 20, 30])
  bytes = with_a_frame_damaged(frames_of(four), 2)
  var recording = Recording.open(bytes)
  expect recording.as_of(30) == marked(four, 0)
  expect between(edit recording, 0, 30) == [marked(four, 0)]
}

test "so is it if one with an earlier time or the same time does" {
  (third, latest) = each((15, 1), (20, 2))
  five = snapshots_at([10, 20, third, 30, 40])
  bytes = with_a_frame_damaged(frames_of(five), 3)
  var recording = Recording.open(bytes)
  expect recording.as_of(40) == marked(five, latest)
  expect between(edit recording, 0, 40) == [unmarked(five, 0), marked(five, 1), marked(five, 2)]
}

test "with no damage nothing is marked, whatever the times are" {
  five = snapshots_at([10, 20, each(15, 20), 30, 40])
  bytes = record(five)
  var recording = Recording.open(bytes)
  expect recording.as_of(40) == unmarked(five, 4)
  expect between(edit recording, 0, 40) == [0, 1, 2, 3, 4].map(at => unmarked(five, at))
}

const stored_in_first_format: [u8] = embed "../recordings/first/16.frames"

fn three_in_first_format() -> List<u8> {
  optiongrid.split_frames(stored_in_first_format)[..3].flat_map(frame => frame)
}

fn seven_snapshots() -> List<Snapshot> {
  drawn.snapshots(16, 2, 3) + snapshots_at([500, 600, 400, 600])
}

fn three_recordings() -> List<u8> {
  timed = seven_snapshots()[3..]
  three_in_first_format() + record(timed[..2]) + record(timed[2..])
}

test "recordings that are joined open as one" {
  (bytes, seven) = (three_recordings(), seven_snapshots())
  var recording = Recording.open(bytes)
  expect summary(recording) == (7, 400, 600)
  for (time, at) in [(450, 5), (599, 3), (600, 6)] {
    expect recording.as_of(time) == unmarked(seven, at)
  }

  expect between(edit recording, 0, 1000) == [3, 4, 5, 6].map(at => unmarked(seven, at))
}

test "a recording without times has no earliest or latest, and no answers" {
  (bytes, count) = each((three_in_first_format(), 3), (List<u8>(), 0))
  var recording = Recording.open(bytes)
  expect summary(recording) == (count, none, none)
  expect recording.as_of(Int.max_value()) is none
  expect between(edit recording, Int.min_value(), Int.max_value()) == []
}

test "any bytes open with what salvage_frames gives" (noise: List<u8>) {
  bytes = concat([noise, three_in_first_format(), noise])
  (recording, saved) = (Recording.open(bytes), optiongrid.salvage_frames(bytes))
  expect recording.snapshot_count() == saved.frames.size and recording.skipped == saved.skipped
}

// Replaces one frame's body, and gives it and the frames that build on it good checksums.
fn forged(frames: [List<u8>], at: Size, forge: fn([u8]) -> List<u8>) -> List<u8> {
  var bytes = List<u8>(), checksum: u32 = 0
  for i, frame in frames {
    body = parts_of(frame).body
    if optiongrid.is_key_frame(frame) { checksum = 0 }
    checksum = framing.write(if i == at { forge(body) } else { body }, checksum, edit bytes)
  }

  bytes
}

test "a question that needs a malformed frame fails, and spoils no other" {
  thirty = thirty_snapshots()

  // These have too many bytes, an unknown pace, and a stamp that's cut short.
  bytes = forged(thirty_frames(), 13, body => each(concat([body, [0, 0]]), [0xe8], [0xde, 0x80]))
  var recording = Recording.open(bytes)
  expect summary(recording) == (30, 0, 290) and recording.skipped == []
  for _ in 0..2 {
    for time in [130, 199, 140] { expect recording.as_of(time) fails :malformed }
    expect recording.as_of(120) == unmarked(thirty, 12)
    expect between(edit recording, 110, 210) fails :malformed
    expect recording.as_of(210) == unmarked(thirty, 21)
  }
}

test "a window can go on after a snapshot that fails" {
  bytes = forged(thirty_frames(), 18, body => concat([body, [0, 0]]))
  var recording = Recording.open(bytes), window = Window(180, 200)
  for _ in 0..2 { expect recording.next_in(edit window) fails :malformed }
  expect recording.next_in(edit window) == unmarked(thirty_snapshots(), 20)
  expect recording.next_in(edit window) is none
}

// The plain version decodes every kept frame in order, and picks by the words of the rules.
fn every_answer(bytes: [u8]) -> List<Answer> {
  saved = optiongrid.salvage_frames(bytes)
  var decoder = Decoder(), at = 0
  stored = saved.frames.map(frame => {
    if saved.skipped.first_where(stretch => stretch.start == at) is some(gap) { at = gap.end }
    at += frame.size
    Stored { snapshot: decoder.decode(frame), end: at }
  })

  List.filled_by(stored.size, i => {
    Stored { snapshot, end } = stored[i]
    next = stored[i + 1..].first_where(other => is_later(other.snapshot, snapshot))
    limit = next?.end else bytes.size
    Answer { snapshot, has_gap_after: saved.skipped.any(gap => end <= gap.start < limit) }
  })
}

data Stored { snapshot: Snapshot, end: Size }

fn is_later(snapshot: Snapshot, other: Snapshot) -> Bool {
  snapshot.time is some(time) and other.time is some(earlier) and time > earlier
}

fn plainly_between(all: [Answer], from: Int, to: Int) -> List<Answer> {
  all.filter(answer => answer.snapshot.time is some(time) and from <= time <= to)
}

fn plainly_as_of(all: [Answer], time: Int) -> Answer? {
  earlier = plainly_between(all, Int.min_value(), time)
  greatest = try earlier.filter_map(answer => answer.snapshot.time).max()
  plainly_between(all, greatest, greatest).last()
}

// Joins a few recordings, and damages them.
fn drawn_bytes(edit rng: random.Rng) -> List<u8> {
  var bytes = List<u8>()
  for _ in 0..rng.between(1, 3) {
    seed = rng.below(1_000_000)
    period = [3, 100, 5_000_000_000, Int.max_value()][rng.below(4)]
    encoder = if rng.chance(0.5) { Encoder() } else { Encoder.with_period(period) }
    bytes += record(drawn.with_times(seed, drawn.snapshots(seed, 2, 50)), Recorder(encoder))
    if rng.chance(0.2) { bytes += three_in_first_format() }
  }

  for _ in 0..rng.below(4) {
    at = [0, bytes.size - 1, rng.below(bytes.size), rng.below(bytes.size)][rng.below(4)]
    if rng.chance(0.5) { bytes[at] ^= 0x10 } else { _ = bytes.remove(at) }
  }

  bytes
}

test "each answer is the plain version's, whatever was asked before" (seed: Int) {
  set_time_limit(120s)
  var rng = random.new(seed)
  bytes = drawn_bytes(edit rng)
  all = every_answer(bytes)
  known = all.filter_map(answer => answer.snapshot.time)
  var recording = Recording.open(bytes)
  expect summary(recording) == (all.size, known.min(), known.max())

  // A window stays open while other questions are asked, and may be dropped before its end.
  times = known + [0]
  var window = Window(1, 0), expected = List<Answer>()
  for _ in 0..60 {
    time = times[rng.below(times.size)] +% rng.between(-1, 1)
    if rng.chance(0.5) { expect recording.as_of(time) == plainly_as_of(all, time) }
    if rng.chance(0.15) {
      to = times[rng.below(times.size)]
      (window, expected) = (Window(time, to), plainly_between(all, time, to).reversed())
    }

    expect recording.next_in(edit window) == expected.pop()
  }
}
