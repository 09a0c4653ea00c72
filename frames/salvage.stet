// Saves the frames of a damaged recording. A frame is sound if its size and checksum are good, and
// its body isn't one that damage makes by accident.

part of optiongrid

// The bytes of a recording from `start` up to `end`, which isn't included.
pub data Stretch { start: Size, end: Size }

// Both lists are in order, and together they have each byte of the recording once.
pub data Salvage { frames: List<[u8]>, skipped: List<Stretch> }

// Saves what it can of a recording that may be cut short or damaged, without decoding it. It keeps
// each sound key frame, and the sound frames that follow on from it. At anything else it skips to
// the next sound key frame, at whatever byte that begins.
//
// A frame that was cut short is sound if the next key frame begins with the bytes that it lost. So
// one that's followed by nothing sound gives way to the first key frame that crosses its end.
pub fn salvage_frames(recording: [u8]) -> Salvage {
  claim terminates

  // The stretches are in order, and are never empty or touching. The frames are all the rest.
  claim are_apart(result.skipped, recording.size + 1)
  claim result.frames.flat_map(frame => frame) == without(recording, result.skipped, recording.size)

  // A new decoder that's given the frames in order finds each one's checksum good.
  claim follow_on(result.frames)

  // Nothing sound is skipped but a cut frame and what's inside it, and only a key frame ends a
  // stretch early.
  claim every stretch in result.skipped { is_lost(recording, stretch) }

  // No frame is kept at the cost of a key frame that cut it short.
  claim every start in starts_of(result.frames, result.skipped, recording.size) {
    not is_cut(recording, start)
  }

  checksums = Checksums(recording)
  var frames = List<[u8]>(), skipped = List<Stretch>()
  var at: Size = 0, kept_end: Size = 0, found = sound_frame_at(checksums, 0, none)
  spec var last: u32? = none
  while at < recording.size {
    invariant kept_end <= at <= recording.size and are_apart(skipped, kept_end)
    invariant frames.flat_map(frame => frame) == without(recording, skipped, kept_end)
    invariant follow_on(frames)
    invariant if last is not none {
      frames.size > 0 and last == checksum_of(frames[frames.size - 1])
    }

    invariant every stretch in skipped { is_lost(recording, stretch) }
    invariant every start in starts_of(frames, skipped, kept_end) { not is_cut(recording, start) }
    invariant last == if at == kept_end { checksum_before(recording, at) } else { none }
    invariant is_frame_at(recording, at, last, found)
    invariant has_nothing_to_keep(recording, kept_end, at)
    decreases recording.size - at

    (end, checksum) = found else {
      at += 1
      found = sound_frame_at(checksums, at, none)
      spec last = none
      continue
    }

    found = sound_frame_at(checksums, end, checksum)
    if found is none and first_key_across(checksums, at, end) is some(key) {
      (at, found) = (key, sound_frame_at(checksums, key, none))
      spec last = none
      continue
    }

    if kept_end < at { skipped.push(Stretch { start: kept_end, end: at }) }
    frames.push(recording[at..end])
    (at, kept_end) = (end, end)
    spec last = checksum
  }

  if kept_end < at { skipped.push(Stretch { start: kept_end, end: at }) }
  Salvage { frames, skipped }
}

// Returns the end and the checksum of the frame that begins here, if it's a sound key frame or
// follows the frame whose checksum was `last`.
fn sound_frame_at(checksums: Checksums, at: Size, last: u32?) -> (Size, u32)? {
  require at <= checksums.bytes.size

  claim is_frame_at(checksums.bytes, at, last, result)

  end = at + try frame_size(checksums.bytes[at..])
  frame = try framing.read(checksums.bytes[at..end])
  if is_accident(frame.body) { return none }
  previous = if has_key_flag(frame.body) { 0 } else { try last }
  if frame.follows_in(checksums, end, previous) { (end, frame.checksum) } else { none }
}

// Finds the first sound key frame that begins inside these bytes and ends after them.
fn first_key_across(checksums: Checksums, start: Size, end: Size) -> Size? {
  require end <= checksums.bytes.size

  claim if result is some(key) { start < key < end and key_crosses(checksums.bytes, key, end) }
  claim every at in start + 1..(result else end) { not key_crosses(checksums.bytes, at, end) }

  if end == checksums.bytes.size { return none }
  for at in start + 1..end {
    if sound_frame_at(checksums, at, none) is some((key_end, _)) and key_end > end { return at }
  }

  none
}

// No encoder writes these bodies, and damage can easily give them a good checksum. An empty one's
// is the last frame's. Four bytes of 0xff, which is what erased flash holds, are their own.
fn is_accident(body: [u8]) -> Bool { body.is_empty() or body.le32(0) == u32.max_value() }
