// Frames that are damaged, misplaced or forged, in every format.

import optiongrid { Decoder, Snapshot }
import ../coder/framing
import ./each_format { in_each_format, sample, sample_frames }
import ./helpers { parts_of }

test "a frame that's cut short or has any bit flipped is refused, and does no harm" {
  var decoder = Decoder()
  for i, frame in sample_frames() {
    for size in 0..frame.size { expect decoder.decode(frame[..size]) fails :wrong_size }
    for bit in 0..8 * frame.size {
      var damaged = copy frame
      damaged[bit / 8] ^= u8(1) << (bit % 8)
      expect decoder.decode(damaged) fails :wrong_size | :needs_key_frame | :wrong_checksum
    }

    expect decoder.decode(frame) == sample()[i]
  }
}

test "a frame that's early or repeated is refused, and does no harm" {
  frames = sample_frames()
  var decoder = Decoder()
  expect decoder.decode(frames[1]) fails :needs_key_frame
  expect decoder.decode(frames[0]) == sample()[0]
  expect decoder.decode(frames[2]) fails :wrong_checksum
  expect decoder.decode(frames[1]) == sample()[1]
  expect decoder.decode(frames[1]) fails :wrong_checksum
  expect decoder.decode(frames[2]) == sample()[2]
}

// The flags are spelled out here, so that a change to them is noticed.
const is_key: u8 = 1
const in_third_format: u8 = 8
const in_second_format: u8 = 16
const in_third_with_limit: u8 = 24
const pace_shift = 5
const still_pace: u8 = 4 << pace_shift

// Anyone can give any bytes a good checksum, so these get past it.
fn sealed(body: [u8], previous: u32 = 0) -> List<u8> {
  var frame = List<u8>()
  _ = framing.write(body, previous, edit frame)
  frame
}

test "a malformed frame is refused, and so is the rest until a key frame" {
  frames = sample_frames()
  var decoder = Decoder()
  _ = decoder.decode(frames[0])

  // These are in the first format, and have a pace, a stream that's too long, and no stream.
  expect decoder.decode(sealed(each([is_key | 32, 0], [is_key, 0, 0], [is_key]))) fails :malformed
  expect decoder.decode(frames[1]) fails :needs_key_frame
  expect decoder.decode(frames[0]) == sample()[0]
}

test "a frame in lanes is malformed with an unknown pace, or the wrong bytes" {
  start = is_key | each(in_second_format, in_third_format)
  still = start | still_pace
  var decoder = Decoder()
  expect decoder.decode(sealed([still])) == Snapshot {}
  body: [u8] = each(
    [start | 6 << pace_shift],
    [start | 7 << pace_shift],
    [still, 0],
    [start],
    [start, 0x80, 0],
  )
  expect decoder.decode(sealed(body)) fails :malformed
}

test "a stamp has to be whole, and be followed by flags with a known pace" {
  still = is_key | in_third_format | still_pace
  var decoder = Decoder()
  expect decoder.decode(sealed([0xdf, 10, still])) == Snapshot { time: 5 }
  body: [u8] = each([0xdf], [0xdf, 0x80], [0xdf, 10], [0xc1, 0xc9, still], [0xc1, 0xe9])
  expect decoder.decode(sealed(body)) fails :malformed
}

test "a frame that says it has an evidence limit has to have one" {
  flags = is_key | in_third_with_limit | still_pace
  var decoder = Decoder()
  expect decoder.decode(sealed([flags, 1, 2, 3, 4])) == Snapshot {}
  expect decoder.decode(sealed([flags, 1, 2, 3][..each(1..=4)])) fails :malformed
}

test "the format can only change at a key frame" {
  (recordings, from) = (in_each_format(sample()), each(0..3))
  (first, second) = (recordings[from][0], recordings[(from + each(1, 2)) % 3][1])
  key = parts_of(first)
  next = parts_of(second)
  var decoder = Decoder()
  _ = decoder.decode(first)
  expect decoder.decode(sealed(next.body, key.checksum)) fails :malformed
}

test "a forged frame can't crash the decoder" (noise: List<u8>, kept: u8) {
  frames = sample_frames()
  first = parts_of(frames[0])
  second = parts_of(frames[1])
  body = concat([second.body.first_items(kept % 8), noise])

  var decoder = Decoder()
  _ = decoder.decode(frames[0])
  snapshot = decoder.decode(sealed(body, first.checksum)) catch _ { Snapshot {} }
  expect snapshot.quotes.size <= 3 + body.size
}
