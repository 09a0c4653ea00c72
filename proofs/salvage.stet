// Defines the terms in the claims of `salvage_frames`.

part of optiongrid

spec fn are_apart(stretches: [Stretch], limit: Int) -> Bool {
  every i, stretch in stretches {
    stretch.start < stretch.end < limit and (i == 0 or stretches[i - 1].end < stretch.start)
  }
}

// The bytes before `end` that aren't in any of the stretches.
spec fn without(bytes: [u8], stretches: [Stretch], end: Int) -> [u8] {
  stretch = stretches.last() else return bytes.first_items(max(end, 0))
  without(bytes, stretches[..stretches.size - 1], stretch.start)
    + (bytes.slice(stretch.end, end) else [])
}

spec fn checksum_of(bytes: [u8]) -> u32? { (try framing.read(bytes)).checksum }

spec fn checksum_before(recording: [u8], at: Int) -> u32? { recording.le32(at - 4) }

spec fn can_follow(bytes: [u8], last: u32?) -> Bool {
  is_key_frame(bytes) or comes_after(bytes, last)
}

spec fn follow_on(frames: [[u8]]) -> Bool {
  every i, frame in frames {
    can_follow(frame, if i == 0 { none } else { checksum_of(frames[i - 1]) })
  }
}

spec fn is_sound_at(recording: [u8], at: Int, last: u32?) -> Bool {
  0 <= at <= recording.size
    and frame_size(recording[at..]) is some(size)
    and can_follow(recording[at..at + size], last)
    and framing.read(recording[at..at + size]) is some(frame)
    and not is_accident(frame.body)
}

// Where each of the frames begins, if they and the stretches fill the bytes before `end`.
spec fn starts_of(frames: [[u8]], stretches: [Stretch], end: Int) -> [Int] {
  claim result.size == frames.size

  decreases frames.size + stretches.size

  frame = frames.last() else return []
  if stretches.last() is some(stretch) and stretch.end == end {
    return starts_of(frames, stretches[..stretches.size - 1], stretch.start)
  }

  starts_of(frames[..frames.size - 1], stretches, end - frame.size) + [end - frame.size]
}

// The end of the frame that begins here, going by its size alone.
spec fn end_of(recording: [u8], start: Int) -> Int {
  start + (frame_size(recording.slice(start, recording.size) else []) else 0)
}

spec fn key_crosses(recording: [u8], at: Int, end: Int) -> Bool {
  is_sound_at(recording, at, none) and end_of(recording, at) > end
}

// Nothing sound comes directly after the frame at `start`, and a sound key frame begins inside it
// and ends after it.
spec fn is_cut(recording: [u8], start: Int) -> Bool {
  end = end_of(recording, start)
  not is_sound_at(recording, end, checksum_before(recording, end))
    and any at in start + 1..end { key_crosses(recording, at, end) }
}

// The frame at `at` is a sound key frame, or follows on from the last one before the stretch.
spec fn is_sound_in(recording: [u8], start: Int, at: Int) -> Bool {
  is_sound_at(recording, at, if at == start { checksum_before(recording, at) } else { none })
}

// Each sound frame that begins in these bytes was cut, or lies inside one there that was.
spec fn has_nothing_to_keep(recording: [u8], start: Int, end: Int) -> Bool {
  every at in start..end {
    if is_sound_in(recording, start, at) {
      any cut in start..at + 1 {
        is_sound_in(recording, start, cut)
          and is_cut(recording, cut)
          and end_of(recording, at) <= end_of(recording, cut)
      }
    }
  }
}

spec fn is_lost(recording: [u8], stretch: Stretch) -> Bool {
  has_nothing_to_keep(recording, stretch.start, stretch.end)
    and (stretch.end == recording.size or is_sound_at(recording, stretch.end, none))
}

// `found` is the end and the checksum of the sound frame at `at`, or none if there isn't one.
spec fn is_frame_at(recording: [u8], at: Int, last: u32?, found: (Size, u32)?) -> Bool {
  (found is not none) == is_sound_at(recording, at, last)
    and if found is some((end, checksum)) {
      at < end <= recording.size
        and end == end_of(recording, at)
        and can_follow(recording[at..end], last)
        and checksum_of(recording[at..end]) == checksum
        and checksum_before(recording, end) == checksum
    }
}
