import random

// Returns the positions of the bookmarks, once each of the times has been asked for.
fn bookmarks_after(times: [Int], asked: [Int], quote_count: Size = 1) -> List<Size> {
  given = List.filled_by(quote_count, strike => {
    Quote { contract: Contract { expiry: 20270319, strike, right: :call }, bid: 1, ask: 2 }
  })

  var encoder = Encoder()
  bytes = times.flat_map(time => encoder.encode(Snapshot { quotes: given, time }))
  var recording = Recording.open(bytes)
  for time in asked { expect recording.as_of(time)?.snapshot.time == time }
  recording.player.bookmarks.kept.map(bookmark => bookmark.at)
}

test "rising times move one bookmark, and one more where the clock was set back" {
  expect bookmarks_after([10, 20, 20, 30, 40, 50], [10, 20, 20, 40]) == [4]
  expect bookmarks_after([10, 20, 30, 11, 21, 31], [10, 11, 20, 21]) == [1, 4]
}

test "bookmarks can't fill the memory" {
  set_time_limit(120s)
  falling = List.filled_by(40, i => 40 - i)
  expect bookmarks_after(falling, falling.reversed()).size == max_bookmarks
  expect bookmarks_after([4, 3, 2, 1], [1, 2, 3, 4], quote_count: 130_000) == [1, 0]
}

// How many frames a question about this position has to decode.
fn Recording.distance_to(self, target: Size) -> Int {
  ready = @player.bookmarks.kept.map(bookmark => bookmark.at).filter(at => at <= target).max()
  target - max(ready else -1, @player.keys[target] - 1)
}

// Reads windows that begin `step` apart, and counts their answers and the frames that are decoded.
fn stepping_cost(edit recording: Recording, width: Int, step: Int) -> (Int, Int) {
  var answers = 0, decodings = 0, from = 0
  while from <= (recording.latest() else -1) {
    var window = Window(from, from + width - 1)
    while recording.timeline.first_between(window.from, window.to, window.next) is some(at) {
      decodings += recording.distance_to(at)
      answers += 1
      expect recording.next_in(edit window)?.snapshot.underlying == at
    }

    expect recording.next_in(edit window) is none
    from += step
  }

  (answers, decodings)
}

// Each recording's clock starts near 0, and stays at each time for `repeats` snapshots. A
// snapshot's underlying price is its position.
fn joined_recordings(edit rng: random.Rng, count: Size, repeats: Int) -> List<u8> {
  var bytes = List<u8>(), position = 0
  for _ in 0..count {
    var encoder = Encoder.with_period(if rng.chance(0.2) { 70 } else { 1000 })
    first_time = rng.below(5)
    for i in 0..rng.between(150, 200) {
      bytes += encoder.encode(Snapshot { underlying: position, time: first_time + i / repeats })
      position += 1
    }
  }

  bytes
}

test "windows that don't overlap decode each frame once, if each recording has a bookmark" (
  seed: Int,
) {
  set_time_limit(120s)
  var rng = random.new(seed)
  count = if rng.chance(0.3) { max_bookmarks } else { rng.between(1, max_bookmarks) }
  (repeats, width) = (rng.between(1, 3), rng.between(1, 40))
  bytes = joined_recordings(edit rng, count, repeats)
  var recording = Recording.open(bytes)

  // One that begins at the last one's end needs no more, if that time is just one snapshot's.
  step = if repeats == 1 and width > 1 { width - rng.below(2) } else { width }
  (_, decodings) = stepping_cost(edit recording, width, step)
  expect decodings == recording.snapshot_count()
}

test "windows that overlap decode about once for each answer, if there's a bookmark to spare" (
  seed: Int,
) {
  set_time_limit(120s)
  var rng = random.new(seed)
  count = if rng.chance(0.3) { max_bookmarks - 1 } else { rng.between(1, max_bookmarks - 1) }
  (repeats, step) = (rng.between(1, 3), rng.between(1, 8))
  bytes = joined_recordings(edit rng, count, repeats)
  var recording = Recording.open(bytes)
  (answers, decodings) = stepping_cost(edit recording, step + rng.between(1, 3 * step), step)
  expect decodings <= answers + 2 * recording.snapshot_count()
}

test "the first window that goes back needn't decode from the key frame" {
  var rng = random.new(1)
  bytes = joined_recordings(edit rng, 1, repeats: 1)
  var recording = Recording.open(bytes), window = Window(100, 110)
  while recording.next_in(edit window) is not none {}
  expect recording.distance_to(105) <= 10
}

test "on one clock, a window that begins after an earlier one's end carries on from there" {
  var encoder = Encoder(), bytes = List<u8>()
  for time in 0..2000 { bytes += encoder.encode(Snapshot { underlying: time, time }) }
  var recording = Recording.open(bytes)
  (answers, decodings) = stepping_cost(edit recording, width: each(20, 60), step: 10)
  expect decodings <= answers + 100
}
