// Gives the CRC-32C of any run of a recording's bytes, in a time that hardly depends on its size. A
// search for frames needs that, since every byte may claim to begin one that's megabytes long.
//
// A CRC is linear. If two differ, the same bytes turn that difference into one that depends only on
// how many bytes there were. So a run's CRC follows from those of all that's before each of its
// ends.

part proofs/checksums

import crc

// A CRC is kept for each block of this many bytes, and all before it.
const block_size = 32

// What `size` more bytes do to a difference, by each of that difference's own four bytes.
type Leap { size: Size, parts: [[u32; 256]; 4] } where size >= 1
  claim every place in 0..4 {
    every byte in 0..256 { @parts[place][byte] == carried(in_place(byte, place), @size) }
  }

pub type Checksums {
  pub readonly bytes: [u8],
  checkpoints: List<u32>,
  leaps: List<Leap>,  // Their sizes are 1, 2, 4 and so on.
} where checkpoints.size == bytes.size / block_size + 1
  claim every i, checkpoint in @checkpoints {
    checkpoint == crc.crc32c_of(0, @bytes[..i * block_size])
  }

pub fn Checksums.new(bytes: [u8]) -> Checksums {
  claim result.bytes == bytes

  var checkpoints: List<u32> = [0]
  for i in 0..bytes.size / block_size {
    checkpoints.push(crc.crc32c(checkpoints[i], bytes[i * block_size..(i + 1) * block_size]))
  }

  var leaps = List<Leap>(), size = 1
  while size <= bytes.size {
    decreases 2 * bytes.size - size

    leaps.push(Leap(size, leaps))
    size *= 2
  }

  Checksums { bytes, checkpoints, leaps }
}

pub fn Checksums.between(self, previous: u32, start: Size, end: Size) -> u32 {
  require start <= end <= @bytes.size

  claim result == crc.crc32c_of(previous, @bytes[start..end])

  if end - start <= 8 * block_size { return crc.crc32c(previous, @bytes[start..end]) }

  proof checksums_differ(previous, crc.crc32c_of(0, @bytes[..start]), @bytes[start..end])
  @before(end) ^ carry(@leaps, previous ^ @before(start), end - start)
}

fn Checksums.before(self, end: Size) -> u32 {
  require end <= @bytes.size

  claim result == crc.crc32c_of(0, @bytes[..end])

  block = end / block_size
  crc.crc32c(@checkpoints[block], @bytes[block * block_size..end])
}

// Carries a difference past `size` bytes, by the longest leaps that fit.
fn carry(leaps: [Leap], difference: u32, size: Size) -> u32 {
  claim result == carried(difference, size)

  var so_far = difference, done: Size = 0
  for leap in reverse leaps {
    invariant done <= size and so_far == carried(difference, done)

    while size - done >= leap.size {
      invariant done <= size and so_far == carried(difference, done)
      decreases size - done

      proof carries_add_up(difference, done, leap.size)
      so_far = leap.apply(so_far)
      done += leap.size
    }
  }

  // Bytes are only left while the first leap is being made.
  for at in done..size {
    invariant so_far == carried(difference, at)

    proof carries_add_up(difference, at, 1)
    proof checksums_differ(so_far, 0, [0])
    so_far = crc.crc32c(so_far, [0]) ^ crc.crc32c(0, [0])
  }

  so_far
}

fn Leap.new(size: Size, shorter: [Leap]) -> Leap {
  require size >= 1

  var parts = [[u32(0); 256]; 4]
  for place in 0..4 {
    for byte in 0..256 {
      parts[place][byte] = carry(shorter, in_place(byte, place), size)
    }
  }

  Leap { size, parts }
}

fn in_place(byte: Int, place: Int) -> u32 {
  require 0 <= byte < 256, 0 <= place < 4

  u32(byte) << (8 * place)
}

fn Leap.apply(self, difference: u32) -> u32 {
  claim result == carried(difference, @size) by { carried_by_bytes(difference, @size) }

  @parts[0][difference % 256]
    ^ @parts[1][(difference >> 8) % 256]
    ^ @parts[2][(difference >> 16) % 256]
    ^ @parts[3][difference >> 24]
}
