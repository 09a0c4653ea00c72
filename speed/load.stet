// Times a day's work: an index's option chain is recorded once, and then replayed five times by a
// caller that reads every bid and ask. Making up the market isn't timed.

import optiongrid { Encoder }
import ./day { price_total, replay }

const key_frame_period = 1000
const replay_count = 5

fn main() {
  var encoder = Encoder(), recording = List<u8>(), expected = 0, encoding = 0s
  day.each_snapshot((i, snapshot) => {
    expected += price_total(snapshot)

    start = Clock.monotonic()
    if i % key_frame_period == 0 { encoder.restart() }
    recording.extend(encoder.encode(snapshot))
    encoding += Clock.monotonic() - start
  })

  start = Clock.monotonic()
  for _ in 0..replay_count {
    if replay(recording) != expected { panic("the prices weren't restored") }
  }

  replaying = Clock.monotonic() - start
  Console.print("{recording.size.with_commas()} bytes")
  Console.print("encoded in {encoding.ms()} ms, and replayed in {replaying.ms()} ms")
}
