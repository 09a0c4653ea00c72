// Helpers for the tests that pin one part of a format. Those start from any state at all, so they
// notice a change that only a very long or odd recording would. If one fails, the change needs a
// new format.

import crc
import random

pub type Pin { rng: random.Rng = random.new(1), pub readonly checksum: u32 = 0 }

pub fn Pin.new() -> Pin { Pin {} }

// Draws a number of up to this many bits and a sign. Small ones are as likely as large ones.
pub fn Pin.draw(edit self, bits: Int) -> Int {
  width = if @rng.chance(0.3) { bits } else { @rng.between(0, bits) }
  Int.wrap(@rng.next()) >> (63 - width)
}

pub fn Pin.below(edit self, limit: Int) -> Int { @rng.below(limit) }

pub fn Pin.add(edit self, numbers: [Int]) {
  for number in numbers {
    @checksum = crc.crc32c(@checksum, u64.wrap(number).le_bytes())
  }
}
