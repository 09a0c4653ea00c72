// An entropy coder (rANS) with a 16-bit state in each lane. All the lanes share one stream of bits,
// which fills each byte from its lowest bit:
//
//   0 to 7 zeros and a one   so that the stream ends with a whole byte
//   16 bits a lane           the states
//   each row, lane by lane   the bits that refill the lane's state, and then its plain bits
//
// The reader gives a lane that isn't in use a state of 0. That reads as the first slot, and takes
// no bits.

part proofs/streams

import masks
import ./rows { LaneCount, Row, group_count, group_totals, lane_count, row, running_totals }

pub const slot_bits = 12
pub const slot_count = 1 << slot_bits

pub type Slot = u16 where it < slot_count
pub type BitCount = u16 where it < 16

// Between symbols, a state's top bit is set. The writer starts from the lowest such state.
const first_state: u16 = 1 << 15

// What one row writes. A lane's symbol has the slots from `start` to `start + spare`, and is
// followed by `plain_count` bits at even odds.
pub data Codes {
  lanes: LaneCount,  // The rest have no plain bits. A row can't use more lanes than the last did.
  start: Row<Slot>,
  spare: Row<Slot>,
  plain: Row<u16>,
  plain_count: Row<BitCount>,
}

// A symbol has some of the slots but not all, and its plain bits fit in their count.
pub spec fn Codes.is_valid(self) -> Bool {
  every k in 0..lane_count {
    @start[k] + @spare[k] < slot_count
      and @spare[k] + 1 < slot_count
      and @plain[k] >> @plain_count[k] == 0
  }
}

const max_row_bytes = lane_count * 32 / 8

// The reader takes a row's bits from this many bytes at once.
const fetch_size = max_row_bytes + 4

pub data InvalidStream {}

// Appends the stream. rANS reads in the opposite order to writing, so this starts with the last
// row.
pub simd fn write(rows: [Codes], edit output: List<u8>) {
  proved require every codes in rows { codes.is_valid() }

  var bits = BackwardBits(max_row_bytes * (rows.size + 1))
  var states = [first_state; lane_count], lanes: LaneCount = 0
  for i, codes in reverse rows {
    invariant bits.start >= max_row_bytes * (i + 1) + 8
    invariant every k in 0..lane_count { states[k] >= first_state }

    lanes = codes.lanes
    (pushed, shed, dropped) = push_symbols(states, codes)
    states = pushed
    bits.prepend_row(
      row(k => u32(dropped[k]) | u32(codes.plain[k]) << shed[k]),
      row(k => shed[k] + codes.plain_count[k]),
    )
  }

  for k in reverse 0..lanes {
    invariant bits.start >= 2 * k + 16

    bits.prepend(states[k], 16)
  }

  bits.prepend(1, 1)
  output.extend(bits.written())
}

// Returns the states that hold these symbols too, how many bits each one shed, and those bits.
inline fn push_symbols(states: Row<u16>, codes: Codes) -> (Row<u16>, Row<BitCount>, Row<u16>) {
  proved require codes.is_valid(), every k in 0..lane_count { states[k] >= first_state }

  claim every k in 0..lane_count { result.0[k] >= first_state }
  claim every k in 0..codes.lanes {
    pops_to(result.0[k], codes.start[k], codes.spare[k], result.1[k], result.2[k], states[k])
  }

  // A state sheds bits until it's from 8 to 16 times its symbol's number of slots. The fewest
  // that could do is 12 less the width of `spare`, which is quicker to count in 32 bits.
  fewest = row(k => u16((u32(codes.spare[k]) << 20 | 1 << 19).leading_zeros()))
  shed: Row<BitCount> = row(k => {
    count = fewest[k] + u16((states[k] >> fewest[k]) >> 4 > codes.spare[k])
    if u16(k) < u16(codes.lanes) { count } else { 0 }
  })

  kept = row(k => states[k] >> shed[k])
  dropped = row(k => low_bits(states[k], shed[k]))
  pushed = row(k => pushed_state(kept[k], codes.start[k], codes.spare[k] + 1))
  prove every k in 0..codes.lanes {
    pushed[k] >= first_state
      and pops_to(pushed[k], codes.start[k], codes.spare[k], shed[k], dropped[k], states[k])
  } by {
    step_is_undone(states[k], codes.start[k], codes.spare[k], fewest[k], shed[k])
  }

  (row(k => if u16(k) < u16(codes.lanes) { pushed[k] } else { first_state }), shed, dropped)
}

// This is `kept / size * slot_count + kept % size + start`. The quotient is from 8 to 15, so three
// steps of long division find it.
inline fn pushed_state(kept: u16, start: Slot, size: u16) -> u16 {
  claim if 1 <= size <= slot_count - start and 8 * size <= kept < 16 * size {
    result == kept / size * slot_count + kept % size + start
  }

  rest8 = kept -% 8 *% size
  rest4 = min(rest8, rest8 -% 4 *% size)
  rest2 = min(rest4, rest4 -% 2 *% size)
  rest = min(rest2, rest2 -% size)
  var base = 8 * slot_count + start
  if rest4 != rest8 { base +%= 4 * slot_count }
  if rest2 != rest4 { base +%= 2 * slot_count }
  if rest != rest2 { base +%= slot_count }
  base +% rest
}

pub inline fn low_bits(bits: u16, count: BitCount) -> u16 { bits & ~(u16.max_value() <<% count) }

// Fills a buffer from its end. The `count` lowest bits of `recent` are in the byte before `start`.
type BackwardBits { bytes: List<u8>, start: Size, recent: u64 = 0, count: u64 = 0 }
  where start <= bytes.size and count < 8

const max_prepended = 56

type FieldSize = u16 where it < 32

inline fn BackwardBits.new(room: Size) -> BackwardBits {
  BackwardBits { bytes: List.filled(room + 8, u8(0)), start: room + 8 }
}

// A group's fields nearly always fit in one word.
inline fn BackwardBits.prepend_row(edit self, fields: Row<u32>, counts: Row<FieldSize>) {
  require @start >= max_row_bytes + 8

  claim @start >= old @start - max_row_bytes

  ends = group_totals(row(k => counts[k]))
  starts = row(k => (ends[k] -% counts[k]) % 64)
  for group in reverse 0..group_count {
    invariant @start >= old @start - 32 * (group_count - group)

    first = 8 * group
    if ends[first + 7] <= max_prepended {
      var joined: u64 = 0
      for i in 0..8 { joined |= u64(fields[first + i]) <<% starts[first + i] }
      @prepend(joined, ends[first + 7])
    } else {
      spec before = @start
      for i in reverse 0..8 {
        invariant @start >= before - 4 * (8 - i)

        @prepend(fields[first + i], counts[first + i])
      }
    }
  }
}

inline fn BackwardBits.prepend(edit self, bits: u64, count: u64) {
  require count <= max_prepended, @start >= 8

  total = @count + count
  @recent = @recent <<% Int(count) | bits
  @bytes.store_le64(@start - 8, @recent <<% 1 <<% Int(total ^ 63))
  @start -= Int(total / 8)
  @count = total % 8
}

inline fn BackwardBits.written(self) -> [u8] { @bytes[@start - Int(@count > 0)..] }

// Any bytes read as some symbols, so only `finish` tells whether the stream was whole.
pub type Reader { states: Row<u16>, position: Size, pub readonly lanes: LaneCount }

// Returns the stream with enough zeros after it that any row in it can be read at once.
pub fn padded(stream: [u8]) -> List<u8> {
  var bytes = List.filled(stream.size + fetch_size, u8(0))
  bytes[..stream.size].copy_from(stream)
  bytes
}

pub inline fn Reader.new(bytes: [u8], lanes: LaneCount) -> Reader fails InvalidStream {
  if bytes.size < fetch_size or bytes[0] == 0 { fail InvalidStream {} }
  start = bytes[0].trailing_zeros() + 1
  states = row(k => u16.wrap(bytes.load_le32(2 * k) >> start))
  Reader {
    states: row(k => if k < lanes { states[k] } else { 0 }),
    position: start + 16 * lanes,
    lanes,
  }
}

// Stops using all but the first lanes. It fails unless the others are back where the writer began.
pub inline fn Reader.narrow(edit self, lanes: LaneCount) fails InvalidStream {
  ended = row(k => if u16(lanes) <= u16(k) < u16(@lanes) { first_state } else { 0 })
  unfinished = masks.bitmask_x32(k => (ended[k] != 0) & (@states[k] != first_state))
  if unfinished != 0 { fail InvalidStream {} }
  @states = row(k => @states[k] ^ ended[k])
  @lanes = lanes
}

// The slot that each lane has landed on, in the top 12 bits.
pub inline fn Reader.slots(self) -> Row<u16> { row(k => @states[k] <<% (16 - slot_bits)) }

// Passes each lane's symbol, given its number of slots and which of those the lane is on. Returns
// the plain bits that follow it.
pub inline fn Reader.advance(
  edit self,
  bytes: [u8],
  sizes: Row<Slot>,
  offsets: Row<Slot>,
  plain_counts: Row<BitCount>,
) -> Row<u16> fails InvalidStream {
  at = @position / 8
  if at > bytes.size - fetch_size { fail InvalidStream {} }
  fetched = bytes[at..at + fetch_size]

  kept = row(k => popped_state(@states[k], sizes[k], offsets[k]))
  refills = row(k => refill_count(kept[k]))
  counts = row(k => refills[k] + plain_counts[k])
  ends = running_totals(counts)
  skipped = u16(@position % 8)
  starts = row(k => ends[k] +% (skipped -% counts[k]))
  @position += ends[lane_count - 1]

  // A lane's bits lie within three 16-bit words.
  indexes = row(k => starts[k] / 16)
  first = words_at(fetched, 0, indexes)
  second = words_at(fetched, 2, indexes)
  third = words_at(fetched, 4, indexes)
  low = row(k => bits_from(first[k], second[k], starts[k] % 16))
  high = row(k => bits_from(second[k], third[k], starts[k] % 16))

  @states = row(k => refilled(kept[k], refills[k], low[k]))
  row(k => low_bits(bits_from(low[k], high[k], refills[k]), plain_counts[k]))
}

inline fn popped_state(state: u16, size: Slot, offset: Slot) -> u16 {
  (state >> slot_bits) * size + offset
}

// Zeros are quicker to count in 32 bits. A state of 0 has 32 of them, and so gets no refill.
inline fn refill_count(kept: u16) -> BitCount { u16((u32(kept) << 16).leading_zeros() % 16) }

inline fn refilled(kept: u16, count: BitCount, bits: u16) -> u16 {
  kept <<% count | low_bits(bits, count)
}

inline fn words_at(fetched: [u8], start: Size, indexes: Row<u16>) -> Row<u16> {
  require start + max_row_bytes <= fetched.size

  var words = [u16(0); 2 * lane_count]
  for i in 0..2 * lane_count { words[i] = fetched.load_le16(start + 2 * i) }
  row(k => words[indexes[k] % (2 * lane_count)])
}

inline fn bits_from(low: u16, high: u16, start: BitCount) -> u16 {
  low >> start | high <<% 1 <<% (15 - start)
}

// Returns what follows the stream in the bytes that were padded.
pub inline fn Reader.finish(edit self, unpadded: [u8]) -> [u8] fails InvalidStream {
  @narrow(0)
  end = @position / 8
  if @position % 8 != 0 or end > unpadded.size { fail InvalidStream {} }
  unpadded[end..]
}
