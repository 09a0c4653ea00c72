// Opens a recording, and replays it by time.

part of optiongrid

// It borrows the bytes that it was opened from.
pub type Recording {
  pub readonly skipped: List<Stretch>,
  timeline: Timeline,
  marks: List<Bool>,  // Each frame's `has_gap_after`.
  player: Player,
} where timeline.times.size == player.frames.size and marks.size == player.frames.size
  claim every method {
    if (old @player).is_right() { @player.is_right() }
  }

// It has a gap after it if bytes were skipped between its frame and the next stored snapshot with a
// greater time, or the end if there's none. Later quotes may have been lost there.
pub data Answer { snapshot: Snapshot, has_gap_after: Bool }

// The times from one to another, both included, and how far `Recording.next_in` has got with them.
pub type Window { from: Int, to: Int, next: Size = 0, runs: Runs = Runs {} }

pub fn Window.new(from: Int, to: Int) -> Window { Window { from, to } }

// Opens any bytes, without decoding their quotes. It has the frames that `salvage_frames` keeps.
pub fn Recording.open(bytes: [u8]) -> Recording {
  claim result.player.frames == salvage_frames(bytes).frames
  claim result.skipped == salvage_frames(bytes).skipped
  claim result.player.is_right()

  // Each snapshot that has a time is marked just if it may be stale.
  claim every at, time in result.timeline.times {
    time is none
      or result.marks[at]
        == may_be_stale(result.timeline.times, gaps_after(result.player.frames, result.skipped), at)
  }

  Salvage { frames, skipped } = take salvage_frames(bytes)
  timeline = Timeline(times_of(frames))
  marks = marks_for(timeline.times, gaps_after(frames, skipped))
  Recording { skipped, timeline, marks, player: Player(frames) }
}

// A stamp that can't be read was forged, and any question that needs its frame will fail.
fn times_of(frames: [[u8]]) -> List<Int?> {
  var reader = Stamps()
  frames.map(bytes => {
    body = (try framing.read(bytes)).body
    if has_key_flag(body) { reader = Stamps() }
    var input = cursor.new(body)
    reader.read(edit input) catch _ { none }
  })
}

// Whether bytes were skipped directly after each frame. The frames fill all the room between the
// stretches.
fn gaps_after(frames: [[u8]], skipped: [Stretch]) -> List<Bool> {
  var gaps = List.filled(frames.size, false), count: Size = 0, at = 0
  for stretch in skipped {
    while at < stretch.start and count < frames.size {
      at += frames[count].size
      count += 1
    }

    if count > 0 { gaps[count - 1] = true }
    at = stretch.end
  }

  gaps
}

fn marks_for(times: [Int?], gaps: [Bool]) -> List<Bool> {
  require gaps.size == times.size

  claim result.size == times.size
  claim every at, time in times { time is none or result[at] == may_be_stale(times, gaps, at) }

  // `latest` is the greatest time from here up to the next gap, or none if there's no gap. It
  // starts from the least time, since the frame just before a gap is marked whatever its time is.
  var marks = List.filled(times.size, false), latest: Int? = none
  spec var gap = times.size  // The position of the frame before that gap.
  for at in reverse 0..times.size {
    invariant at <= gap <= times.size and (latest is none) == (gap == times.size)
    invariant every before in at..gap { not gaps[before] }
    invariant if latest is some(greatest) {
      gaps[gap]
        and (every other in at..gap + 1 {
          if times[other] is some(time) { time <= greatest }
        })
        and (greatest == Int.min_value() or any other in at..gap + 1 { times[other] == greatest })
    }

    if gaps[at] {
      latest = Int.min_value()
      spec gap = at
    }

    if times[at] is some(time) and latest is some(greatest) and time >= greatest {
      marks[at] = true
      latest = time
    }
  }

  marks
}

// This counts those without a time too.
pub fn Recording.snapshot_count(self) -> Size { @player.frames.size }

// It's none if no snapshot has a time, as `latest` is.
pub fn Recording.earliest(self) -> Int? { @timeline.earliest() }

pub fn Recording.latest(self) -> Int? { @timeline.latest() }

// Returns the snapshot with the greatest time that isn't after this one, or the one stored last if
// several have that time. It fails if it needs a frame that's `:malformed`.
pub fn Recording.as_of(edit self, time: Int) -> Answer? fails BadFrame {
  spec picked = old @timeline.as_of(time)

  claim @has_same_contents(old self)
  claim if (old @player).is_right() {
    succeeds == @can_answer(picked) and if succeeds { result == @answer_for(picked) }
  }

  @answer_at(try @timeline.as_of(time))
}

// Returns the window's next snapshot in stored order, or none if it has no more. If that needs a
// frame that's `:malformed` it fails, and the window still moves on.
pub fn Recording.next_in(edit self, edit window: Window) -> Answer? fails BadFrame {
  spec picked = old @timeline.first_between(window.from, window.to, window.next)

  claim @has_same_contents(old self)
  claim if (old @player).is_right() {
    succeeds == @can_answer(picked) and if succeeds { result == @answer_for(picked) }
  }

  claim window.from == old window.from and window.to == old window.to
  claim window.next == if picked is some(at) { at + 1 } else { old window.next }

  at = @timeline.first_between(window.from, window.to, window.next) else {
    _ = @player.bookmarks.end_run(edit window.runs)
    return none
  }

  if window.next == 0 {
    window.runs = @player.bookmarks.start_window(window.from, window.to)
  }

  window.next = at + 1
  key = @player.keys[at]
  run = @player.bookmarks.follow(edit window.runs, key, at, @timeline)
  @answer_at(at, run)
}

fn Recording.answer_at(edit self, at: Size, run: Run? = none) -> Answer fails BadFrame {
  require at < @marks.size

  Answer { snapshot: @player.snapshot_at(at, @timeline, run), has_gap_after: @marks[at] }
}
