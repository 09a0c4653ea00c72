// Returns the times' stamps, once it has checked that they're read back.
fn round_trip(times: [Int]) -> List<List<u8>> {
  var writer = Stamps(), reader = Stamps()
  times.map(time => {
    stamp = writer.write(time)
    body = concat([stamp, [7]])
    var input = cursor.new(body)
    expect reader.read(edit input) == time and input.rest == [7]
    stamp
  })
}

test "any times are read back" (times: List<Int>) { _ = round_trip(times) }

test "so are times that are a few ticks apart, even if they wrap" (
  start: Int,
  tick: Int,
  counts: List<u8>,
) {
  var time = start
  _ = round_trip(counts.map(count => {
    time +%= (Int(count) % 20 - 2) *% tick
    time
  }))
}

test "a steady clock takes a byte, even if it repeats a time or misses some" {
  times = [0, 1, 2, 2, 3, 6, 20, 21].map(second => (1_800_000_000 + second) * 1_000_000_000)
  expect round_trip(times).map(stamp => stamp.size) == [10, 6, 1, 1, 1, 1, 1, 1]
}

test "bytes that don't begin with a stamp are left alone" {
  body: [u8] = each([], [0x09, 1], [0xbf, 1], [0xe0, 1])
  var stamps = Stamps(), input = cursor.new(body)
  expect stamps.read(edit input) is none
  expect input.rest == body and stamps == Stamps()
}
