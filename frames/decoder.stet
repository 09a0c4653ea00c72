// Turns frames back into snapshots, once it has checked that each may come next.

part of optiongrid

pub type Decoder {
  reader: BodyReader = BodyReader(),
  checksum: u32? = none,  // The last frame's, or none if it needs a key frame.
}

pub fn Decoder.new() -> Decoder { Decoder {} }

spec fn comes_after(bytes: [u8], last: u32?) -> Bool {
  framing.read(bytes) is some(frame)
    and not has_key_flag(frame.body)
    and last is some(checksum)
    and frame.follows(checksum)
}

// Returns the frame's snapshot. After a :malformed frame the decoder needs a key frame. Any other
// failure leaves it as it was.
pub fn Decoder.decode(edit self, bytes: [u8]) -> Snapshot fails BadFrame {
  claim if fails :wrong_size | :needs_key_frame | :wrong_checksum { identical(self, old self) }

  claim if fails :malformed { @checksum is none }
  claim if succeeds and (old @checksum) is none { is_key_frame(bytes) }

  // The frames that get past the checksum are just the key frames, and those that come next.
  claim (succeeds or fails :malformed) == (is_key_frame(bytes) or comes_after(bytes, old @checksum))
  claim if succeeds {
    framing.read(bytes) is some(frame) and @checksum == frame.checksum
  }

  // A small frame can't make a large grid.
  claim if succeeds {
    result.quotes.size <= (old @reader).contract_count() + bytes.size
  }

  frame = framing.read(bytes) else fail :wrong_size
  starts_over = has_key_flag(frame.body)
  previous = if starts_over { 0 } else { @checksum else fail :needs_key_frame }
  if not frame.follows(previous) { fail :wrong_checksum }

  if starts_over { @reader = BodyReader() }
  @checksum = none
  snapshot = @reader.read(frame.body) catch _ { fail :malformed }
  @checksum = frame.checksum
  snapshot
}
