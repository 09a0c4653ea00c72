// Wraps each snapshot's bytes in a frame, so that frames can be stored end to end:
//
//   varint    the size of the body
//   the body
//   4 bytes   a CRC-32C of this body and the ones that it builds on, lowest byte first
//
// Since the checksum runs on from frame to frame, it also catches one that's lost or out of order.

import crc
import leb128
import ./checksums { Checksums }

const checksum_size = 4

pub data Frame { body: [u8], checksum: u32 }

// Appends a frame, and returns its checksum. `previous` is 0 for a frame that builds on no other.
pub fn write(body: [u8], previous: u32, edit output: List<u8>) -> u32 {
  // The frame is read back, and follows the one that it was written after.
  claim (old output).is_prefix_of(output)
  claim read(output[(old output).size..]) is some(frame)
    and frame.body == body
    and frame.checksum == result
    and frame.follows(previous)

  checksum = crc.crc32c(previous, body)
  output.reserve_exact(leb128.max_size + body.size + checksum_size)
  leb128.put(edit output, u64(body.size))
  output.extend(body)
  output.put_le32(checksum)
  checksum
}

// Returns the size of the frame that the bytes begin with, or none if they don't hold all of it.
pub fn first_size(bytes: [u8]) -> Size? {
  (_, end) = try find_body(bytes)
  end + checksum_size
}

// Returns none unless the bytes are exactly one frame.
pub fn read(bytes: [u8]) -> Frame? {
  (start, end) = try find_body(bytes)
  if end + checksum_size != bytes.size { return none }
  Frame { body: bytes[start..end], checksum: bytes.load_le32(end) }
}

pub fn Frame.follows(self, previous: u32) -> Bool { crc.crc32c(previous, @body) == @checksum }

// The same as `follows`, for a frame that ends at `end` in the recording that the checksums are of.
// It takes no longer for a large frame.
pub fn Frame.follows_in(self, checksums: Checksums, end: Size, previous: u32) -> Bool {
  require @body.size + checksum_size <= end <= checksums.bytes.size
  proved require @body == checksums.bytes[end - checksum_size - @body.size..end - checksum_size]

  claim result == @follows(previous)

  body_end = end - checksum_size
  checksums.between(previous, body_end - @body.size, body_end) == @checksum
}

fn find_body(bytes: [u8]) -> (Size, Size)? {
  claim if result is some((start, end)) { start <= end <= bytes.size - checksum_size }

  var start = 0
  size = try leb128.read(bytes, edit start)
  if i128(size) > bytes.size - start - checksum_size { return none }
  (start, start + Int(size))
}
