// Finds where frames end, and which are key frames, without decoding them.

part of optiongrid

// Returns the size of the frame that a stream's bytes begin with, or none if it hasn't all come.
pub fn frame_size(bytes: [u8]) -> Size? { framing.first_size(bytes) }

// Splits frames that were stored end to end, without decoding or checking them.
pub fn split_frames(recording: [u8]) -> List<[u8]> fails BadFrame {
  var frames = List<[u8]>(), rest = recording
  while not rest.is_empty() {
    size = frame_size(rest) else fail :wrong_size
    frames.push(rest[..size])
    rest = rest[size..]
  }

  frames
}

// Whether the bytes are an undamaged frame that any decoder can start from.
pub fn is_key_frame(bytes: [u8]) -> Bool {
  framing.read(bytes) is some(frame) and has_key_flag(frame.body) and frame.follows(0)
}
