// Codes a snapshot's time as a stamp, which goes in front of the rest of its frame's body:
//
//   1 byte    from the top: the bits 110, a count in four bits, and a bit for the key frame's flag
//   varint    if the count is 15, the zigzag code of the time against the last one plus a tick
//
// A lower count says that the time is that many ticks after the last one. A tick is the gap before
// the last time that had a varint. So a steady clock takes one byte, even if it repeats a time or
// some snapshots have none. The arithmetic wraps, so any time can follow any other.
//
// In a frame's flags (body/flags.stet), those top bits would be pace 6, which no format has.

import cursor { Cursor }
import leb128
import ./zigzag

const stamp_tag: u8 = 0b110
const irregular = 15

// What the times since the last key frame have shown.
pub type Stamps { last: Int? = none, tick: Int = 0 }

pub fn Stamps.new() -> Stamps { Stamps {} }

pub fn Stamps.write(edit self, time: Int) -> List<u8> {
  claim result.size >= 1 and result[0] & 1 == 0

  for count in 0..irregular {
    if @after_ticks(count) == time {
      @last = time
      return [first_byte(count)]
    }
  }

  var stamp: List<u8> = [first_byte(irregular)]
  leb128.put(edit stamp, zigzag.to_code(time, @after_ticks(1)))
  @learn_tick(time)
  stamp
}

// Returns none, and reads nothing, unless the input begins with a stamp.
pub fn Stamps.read(edit self, edit input: Cursor) -> Int? {
  if (try input.rest.first()) >> 5 != stamp_tag { return none }

  count = Int((input.u8() >> 1) % 16)
  if count == irregular {
    @learn_tick(zigzag.from_code(input.varint(), @after_ticks(1)))
  } else {
    @last = @after_ticks(count)
  }

  @last
}

fn first_byte(count: Int) -> u8 {
  require 0 <= count <= irregular

  (stamp_tag << 5) | (u8(count) << 1)
}

fn Stamps.after_ticks(self, count: Int) -> Int { (@last else 0) +% count *% @tick }

fn Stamps.learn_tick(edit self, time: Int) {
  if @last is some(last) { @tick = time -% last }
  @last = time
}

// A reader that knows what the writer did gets the time back, leaves the rest of the body, and then
// knows what the writer does again.
pub fn is_read_back(known: Stamps, time: Int, is_key: Bool, rest: [u8]) -> Bool {
  claim succeeds and result

  var writer = known, reader = known
  var body = writer.write(time)
  body[0] |= u8(is_key)
  body.extend(rest)
  var input = cursor.new(body)
  reader.read(edit input) == time and input.rest == rest and reader == writer
}
