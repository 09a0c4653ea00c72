// Proves that a run's CRC follows from those of all that's before each of its ends.

part of checksums

const polynomial: u32 = 0x82f6_3b78

// What `size` more bytes make of a difference between two CRCs.
spec fn carried(difference: u32, size: Int) -> u32 {
  crc.Crc.shift_bits(difference, polynomial, 8 * size)
}

spec fn register(start: u32, bytes: [u8], size: Int) -> u32 {
  require size <= bytes.size

  crc.Crc.register_after(start, polynomial, bytes, size)
}

proof fn carries_add_up(difference: u32, first: Int, second: Int) {
  require first >= 0, second >= 0

  claim carried(carried(difference, first), second) == carried(difference, first + second)

  crc.shift_bits_add(difference, polynomial, 8 * first, 8 * second)
}

proof fn carried_by_bytes(difference: u32, size: Int) {
  claim carried(difference, size)
    == carried(difference % 256, size)
      ^ carried(((difference >> 8) % 256) << 8, size)
      ^ carried(((difference >> 16) % 256) << 16, size)
      ^ carried((difference >> 24) << 24, size)

  (a, b) = (difference % 256, ((difference >> 8) % 256) << 8)
  (c, d) = (((difference >> 16) % 256) << 16, (difference >> 24) << 24)

  // The difference is made of its four bytes, and each of those is carried by itself.
  prove difference == a ^ b ^ c ^ d by bits
  crc.shift_bits_xor(a, b, polynomial, 8 * size)
  crc.shift_bits_xor(a ^ b, c, polynomial, 8 * size)  // This adds the third byte to the first two.
  crc.shift_bits_xor(a ^ b ^ c, d, polynomial, 8 * size)
}

proof fn registers_differ(a: u32, b: u32, bytes: [u8], size: Int) {
  require 0 <= size <= bytes.size

  claim register(a, bytes, size) ^ register(b, bytes, size) == carried(a ^ b, size)

  decreases size

  if size > 0 {
    registers_differ(a, b, bytes, size - 1)
    (x, y, byte) =
      (register(a, bytes, size - 1), register(b, bytes, size - 1), u32(bytes[size - 1]))
    prove (x ^ byte) ^ (y ^ byte) == x ^ y by bits
    crc.shift_bits_xor(x ^ byte, y ^ byte, polynomial, 8)
    carries_add_up(a ^ b, size - 1, 1)
  }
}

// The same bytes carry the difference between two CRCs along.
proof fn checksums_differ(a: u32, b: u32, bytes: [u8]) {
  claim crc.crc32c_of(a, bytes) == crc.crc32c_of(b, bytes) ^ carried(a ^ b, bytes.size)

  registers_differ(~a, ~b, bytes, bytes.size)
  prove ~a ^ ~b == a ^ b by bits
}
