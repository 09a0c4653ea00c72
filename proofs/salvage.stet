// Defines the terms in the claims of `salvage_frames`.

part of optiongrid

spec fn are_apart(stretches: [Stretch], limit: Int) -> Bool {
  every i, stretch in stretches {
    stretch.start < stretch.end < limit and (i == 0 or stretches[i - 1].end < stretch.start)
  }
}

// The bytes before `end` that aren't in any of the stretches.
spec fn without(bytes: [u8], stretches: [Stretch], end: Int) -> [u8] {
  stretch = stretches.last() else return bytes.first_items(max(end, 0))
  without(bytes, stretches[..stretches.size - 1], stretch.start)
    + (bytes.slice(stretch.end, end) else [])
}

spec fn checksum_of(bytes: [u8]) -> u32? { (try framing.read(bytes)).checksum }

spec fn checksum_before(recording: [u8], at: Int) -> u32? { recording.le32(at - 4) }

spec fn can_follow(bytes: [u8], last: u32?) -> Bool {
  is_key_frame(bytes) or comes_after(bytes, last)
}

spec fn follow_on(frames: [[u8]]) -> Bool {
  every i, frame in frames {
    can_follow(frame, if i == 0 { none } else { checksum_of(frames[i - 1]) })
  }
}

spec fn is_sound_at(recording: [u8], at: Int, last: u32?) -> Bool {
  0 <= at <= recording.size
    and frame_size(recording[at..]) is some(size)
    and can_follow(recording[at..at + size], last)
    and framing.read(recording[at..at + size]) is some(frame)
    and not is_accident(frame.body)
}

// The frame at `start` doesn't follow on, and no sound key frame begins before `end`.
spec fn has_nothing_sound(recording: [u8], start: Int, end: Int) -> Bool {
  not is_sound_at(recording, start, checksum_before(recording, start))
    and every at in start..end { not is_sound_at(recording, at, none) }
}

spec fn is_lost(recording: [u8], stretch: Stretch) -> Bool {
  has_nothing_sound(recording, stretch.start, stretch.end)
    and (stretch.end == recording.size or is_sound_at(recording, stretch.end, none))
}
