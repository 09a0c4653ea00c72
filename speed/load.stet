// Times a day's work: an index's option chain is recorded once, and then replayed five times by a
// caller that reads every bid and ask. Making up the market isn't timed.

import ../samples/recorder { Recorder }
import ./day { price_total, replay }
import ./timing { seconds_for }

const key_frame_period = 1000
const replay_count = 5

fn main() {
  var recorder = Recorder(restart_every: key_frame_period), expected = 0, encoding = 0.0
  day.each_snapshot((_, snapshot) => {
    expected += price_total(snapshot)
    encoding += seconds_for(() => _ = recorder.add(snapshot))
  })

  replaying = seconds_for(() => {
    for _ in 0..replay_count {
      if replay(recorder.bytes) != expected { panic("the prices weren't restored") }
    }
  })

  Console.print("{recorder.bytes.size.with_commas()} bytes")
  Console.print("encoded in {encoding.to_fixed(3)} s, and replayed in {replaying.to_fixed(3)} s")
}
