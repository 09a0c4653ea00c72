// Defines the terms in the claims of an opened recording.

part of optiongrid

// The last key frame that isn't after this one.
spec fn key_for(frames: [[u8]], at: Int) -> Int {
  claim 0 <= result <= max(at, 0) and (result == 0 or starts_over_at(frames, result))
  claim every later in result + 1..at + 1 { not starts_over_at(frames, later) }

  if at <= 0 { 0 } else if starts_over_at(frames, at) { at } else { key_for(frames, at - 1) }
}

// A proof's lists may be too large to pass to code. No real frame is, but an importer's release has
// to be shown that.
spec fn frame_at(frames: [[u8]], at: Int) -> [u8]? {
  bytes = try frames.get(at)
  if bytes.size <= Size.max_items() { bytes } else { none }
}

spec fn starts_over_at(frames: [[u8]], at: Int) -> Bool {
  frame_at(frames, at) is some(bytes)
    and framing.read(bytes) is some(frame)
    and has_key_flag(frame.body)
}

// What a new decoder becomes and gives for this frame, if it's given each one from the key frame
// on. It's none if that fails.
spec fn replayed(frames: [[u8]], at: Int) -> (Decoder, Snapshot)? {
  bytes = try frame_at(frames, at)
  decoder = if key_for(frames, at) == at { Decoder() } else { (try replayed(frames, at - 1)).0 }
  decoded(decoder, bytes)
}

fn decoded(take decoder: Decoder, bytes: [u8]) -> (Decoder, Snapshot)? {
  snapshot = decoder.decode(bytes) catch _ { return none }
  (decoder, snapshot)
}

// A frame can't be decoded if one that it builds on can't.
proof fn failure_carries_on(frames: [[u8]], failed: Int, at: Int) {
  claim if key_for(frames, at) <= failed <= at and replayed(frames, failed) is none {
    replayed(frames, at) is none
  }

  if 0 <= failed < at { failure_carries_on(frames, failed, at - 1) }
}

spec fn Bookmark.is_right(self, frames: [[u8]]) -> Bool {
  @at < frames.size
    and replayed(frames, @at) is some((decoder, snapshot))
    and identical(@decoder.value, decoder)
    and @snapshot == snapshot
}

// All that earlier questions left behind is true. That holds for every recording, since opening
// makes it so and each method keeps it so. But don't make it a claim on the type: one that names
// the decoder stops the release of any importer that doesn't decode (slow/release.sh).
spec fn Player.is_right(self) -> Bool {
  (every bookmark in @bookmarks.kept { bookmark.is_right(@frames) })
    and every key, at in @malformed {
      at < @frames.size and key_for(@frames, at) == key and replayed(@frames, at) is none
    }
}

// Bytes were skipped after this frame, and before the next one that has a greater time.
spec fn may_be_stale(times: [Int?], gaps: [Bool], at: Int) -> Bool {
  any gap in at..gaps.size {
    gaps.get(gap) == true and every other in at + 1..gap + 1 { not is_later(times, other, at) }
  }
}

spec fn is_later(times: [Int?], at: Int, other: Int) -> Bool {
  times.get(at) is some(some(time)) and times.get(other) is some(some(earlier)) and time > earlier
}

// A question changes nothing but the bookmarks, the list of recent windows that's kept with them,
// and the notes of which frames are malformed.
spec fn Recording.has_same_contents(self, other: Recording) -> Bool {
  @player.frames == other.player.frames
    and @timeline.times == other.timeline.times
    and @marks == other.marks
    and @skipped == other.skipped
}

spec fn Recording.answer_for(self, picked: Size?) -> Answer? {
  at = try picked
  Answer { snapshot: (try replayed(@player.frames, at)).1, has_gap_after: try @marks.get(at) }
}

spec fn Recording.can_answer(self, picked: Size?) -> Bool {
  picked is none or @answer_for(picked) is not none
}
