fn framed(body: [u8], previous: u32 = 0) -> List<u8> {
  var output = List<u8>()
  _ = write(body, previous, edit output)
  output
}

test "the format, with CRC-32C's published check value" {
  expect framed("123456789") == concat([[9], "123456789", [0x83, 0x92, 0x06, 0xe3]])
}

test "a frame follows only the one that it was written after" (body: List<u8>, a: u32, b: u32) {
  bytes = framed(body, a)
  frame = read(bytes) else panic("it's a whole frame")
  expect frame.body == body
  expect frame.follows(b) == (a == b)
}

test "a frame's end is found once all of it has come" {
  bytes = framed(List.filled(each(0, 1, 127, 128), u8(7)))
  for size in 0..bytes.size { expect first_size(bytes[..size]) is none }
  expect first_size(bytes) == bytes.size and first_size(bytes + bytes) == bytes.size
  expect read(bytes + [0]) is none
}

test "a size that no frame could have is no frame" {
  expect first_size(List.filled(9, u8(0xff)) + [1, 0, 0, 0, 0]) is none
}
