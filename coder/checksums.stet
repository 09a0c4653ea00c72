// Gives the CRC-32C of any run of a recording's bytes, in a time that hardly depends on its size. A
// search for frames needs that, since every byte may claim to begin one that's megabytes long.
//
// A CRC is linear. If two differ, the same bytes turn that difference into one that depends only on
// how many bytes there were. So a run's CRC follows from those of all that's before each of its
// ends.

import crc

// A CRC is kept for each block of this many bytes, and all before it.
const block_size = 32

// What `size` more bytes do to a difference, by each of that difference's own four bytes.
type Leap { size: Int, parts: [[u32; 256]; 4] }

pub type Checksums {
  pub readonly bytes: [u8],
  marks: List<u32>,
  leaps: List<Leap>,  // Their sizes are 1, 2, 4 and so on.
}

pub fn Checksums.new(bytes: [u8]) -> Checksums {
  var marks: List<u32> = [0]
  for i in 0..bytes.size / block_size {
    marks.push(crc.crc32c(marks[i], bytes[i * block_size..(i + 1) * block_size]))
  }

  var leap = Leap.of(1, difference => crc.crc32c(difference, [0]) ^ crc.crc32c(0, [0]))
  var leaps: List<Leap> = [leap]
  while leap.size <= bytes.size / 2 {
    leap = Leap.of(2 * leap.size, difference => leap.apply(leap.apply(difference)))
    leaps.push(leap)
  }

  Checksums { bytes, marks, leaps }
}

// The same as `crc.crc32c(previous, bytes[start..end])`.
pub fn Checksums.between(self, previous: u32, start: Size, end: Size) -> u32 {
  require start <= end <= @bytes.size

  if end - start <= 8 * block_size { return crc.crc32c(previous, @bytes[start..end]) }

  var difference = previous ^ @before(start), left = end - start
  for leap in reverse @leaps {
    while left >= leap.size {
      difference = leap.apply(difference)
      left -= leap.size
    }
  }

  @before(end) ^ difference
}

fn Checksums.before(self, end: Size) -> u32 {
  require end <= @bytes.size

  block = end / block_size
  crc.crc32c(@marks[block], @bytes[block * block_size..end])
}

fn Leap.of(size: Int, effect: fn(u32) -> u32) -> Leap {
  var parts = [[u32(0); 256]; 4]
  for place in 0..4 {
    for byte in 0..256 { parts[place][byte] = effect(u32(byte) << (8 * place)) }
  }

  Leap { size, parts }
}

fn Leap.apply(self, difference: u32) -> u32 {
  @parts[0][difference % 256]
    ^ @parts[1][(difference >> 8) % 256]
    ^ @parts[2][(difference >> 16) % 256]
    ^ @parts[3][difference >> 24]
}
