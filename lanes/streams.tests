// One lane's symbol and plain bits. They're cut down to fit as they're used.
data Item { start: Slot, spare: Slot, plain: u16, plain_count: BitCount }

// Deals the items out to the lanes, row by row.
fn rows_of(items: [Item], lanes: LaneCount) -> List<Codes> {
  idle = Item { start: 0, spare: 99, plain: 0, plain_count: 0 }
  List.filled_by(items.size.ceil_div(lanes), i => {
    used = min(items.size - i * lanes, lanes)
    dealt = row(k => if k < used { items[i * lanes + k] } else { idle })
    Codes {
      lanes: used,
      start: row(k => dealt[k].start),
      spare: row(k => min(dealt[k].spare % (slot_count - 1), slot_count - 1 - dealt[k].start)),
      plain: row(k => low_bits(dealt[k].plain, dealt[k].plain_count)),
      plain_count: row(k => dealt[k].plain_count),
    }
  })
}

fn lanes_of(rows: [Codes]) -> LaneCount { rows.first()?.lanes else 0 }

fn written(rows: [Codes]) -> List<u8> {
  var stream = List<u8>()
  write(rows, edit stream)
  stream
}

// The plain version works on one lane and one bit at a time, and lists the last bit first.
fn plain_written(rows: [Codes]) -> List<u8> {
  var states = List.filled(lanes_of(rows), 32768), bits = List<Int>()
  for codes in reverse rows {
    for k in reverse 0..codes.lanes {
      for bit in reverse 0..Int(codes.plain_count[k]) { bits.push((codes.plain[k] >> bit) & 1) }

      size = Int(codes.spare[k]) + 1
      var shed = 0
      while states[k] >> shed >= 16 * size { shed += 1 }
      for bit in reverse 0..shed { bits.push((states[k] >> bit) & 1) }
      kept = states[k] >> shed
      states[k] = kept / size * 4096 + kept % size + codes.start[k]
    }
  }

  for state in reverse states {
    for bit in reverse 0..16 { bits.push((state >> bit) & 1) }
  }

  bits.push(1)
  bits.grow_to(bits.size.round_up(8), 0)
  bits.reverse()
  List.filled_by(bits.size / 8, i => u8(List.filled_by(8, bit => bits[8 * i + bit] << bit).sum()))
}

// Checks that the rows are read back, and returns the bytes after them.
fn rest_after(stream: [u8], rows: [Codes]) -> List<u8> {
  bytes = padded(stream)
  var reader = Reader(bytes, lanes_of(rows))
  for codes in rows {
    reader.narrow(codes.lanes)
    slots = reader.slots()
    offsets = row(k => (slots[k] >> 4) -% codes.start[k])
    if not every k in 0..lane_count { offsets[k] <= codes.spare[k] } { fail InvalidStream {} }
    sizes: Row<Slot> = row(k => codes.spare[k] + 1)
    if reader.advance(bytes, sizes, row(k => offsets[k]), codes.plain_count) != codes.plain {
      fail InvalidStream {}
    }
  }

  copy reader.finish(stream)
}

test "the format, worked by hand" {
  // Half of the slots, from 5 on, shed one bit and turn the state 0x8000 into 0x8005. Three plain
  // bits follow the one that was shed.
  rows = rows_of([Item { start: 5, spare: 2047, plain: 7, plain_count: 3 }], 1)
  expect written(rows) == [0b0101_1000, 0, 0b1110_1000]
}

test "the stream matches the plain version, and is read back" (items: List<Item>, rest: List<u8>) {
  lanes = each(1, 5, lane_count)
  rows = rows_of(items, lanes)
  stream = written(rows)
  expect stream == plain_written(rows)
  expect rest_after(stream + rest, rows) == rest
}

test "rows with the most bits are read back, wherever in a byte they start" {
  widest = Item { start: 4095, spare: 0, plain: 0x5a5a, plain_count: 15 }
  items = List.filled(3 * lane_count, widest) + [Item { ..widest, plain_count: u16(each(0..8)) }]
  rows = rows_of(items, lane_count)
  expect rest_after(written(rows), rows).is_empty()
}

test "a stream that's cut short is refused" {
  rows = rows_of(List.filled(9, Item { start: 0, spare: 15, plain: 0, plain_count: 2 }), 3)
  stream = written(rows)
  for size in 0..stream.size {
    expect rest_after(stream[..size], rows) fails InvalidStream {}
  }
}

test "a stream is refused if any lane doesn't end where the writer began" {
  // Each lane sheds one bit, so the stream's last byte has a bit of each lane's final state.
  rows = rows_of(List.filled(8, Item { start: 0, spare: 2047, plain: 0, plain_count: 0 }), 8)
  var stream = written(rows)
  expect rest_after(stream, rows).is_empty()
  stream[stream.size - 1] ^= u8(1) << each(0..8)
  expect rest_after(stream, rows) fails InvalidStream {}
}
