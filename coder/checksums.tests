import random

test "a run's checksum is the one that's worked out byte by byte" (previous: u32, seed: Int) {
  var rng = random.new(seed)
  bytes = List.filled_by(each(0, 255, 1024, 5001), _ => u8.wrap(rng.next()))
  checksums = Checksums(bytes)
  expect checksums.between(previous, 0, bytes.size) == crc.crc32c(previous, bytes)
  for _ in 0..20 {
    end = rng.between(0, bytes.size)
    start = rng.between(0, end)
    expect checksums.between(previous, start, end) == crc.crc32c(previous, bytes[start..end])
  }
}
