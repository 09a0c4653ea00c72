// Fails if questions about a day's work take too long, or give the wrong prices. Their limits are
// in replays of that day. test/replay.sh runs it in an optimized build.

import optiongrid { Answer, BadFrame, Encoder, Recording, Snapshot, Window }
import random
import ../samples/recorder { Recorder }
import ./day { price_total, snapshot_count }

// Each clock gives each time from 0 to 9,999 to one snapshot.
type Clockwork = steady | set_back | swapping

fn Clockwork.time_of(self, i: Size) -> Int {
  half = snapshot_count / 2
  match self {
    :steady => i
    :set_back => i % half * 2 + i / half  // Rising times take turns between the two halves.
    :swapping => if i % 10 < 2 { i ^ 1 } else { i }
  }
}

type Day {
  clock: Clockwork,
  recorder: Recorder = Recorder(),
  totals: List<Int> = List.filled(snapshot_count, 0),  // Of the prices at each time.
}

fn main() -> u8 {
  var days = [
    Day { clock: :steady, recorder: Recorder(Encoder.with_period(1000)) },
    Day { clock: :steady },
    Day { clock: :set_back },
    Day { clock: :swapping },
  ]

  day.each_snapshot((i, snapshot) => {
    for edit recorded in days { recorded.add(i, snapshot) }
  })

  [keyed, unkeyed, set_back, swapping] = days
  var rng = random.new(1)
  drawn = List.filled_by(200, _ => rng.below(snapshot_count))
  rising = List.filled_by(snapshot_count, i => i)
  results = [
    is_fast("as of 9,500", keyed, 1.0 / 3.0, () => keyed.ask_as_of([9500])),
    is_fast("200 drawn times", keyed, 20.0, () => keyed.ask_as_of(drawn)),
    is_fast("one window", keyed, 2.0, () => keyed.ask_windows(snapshot_count, snapshot_count)),
    is_fast("rising times with one key frame", unkeyed, 3.0, () => unkeyed.ask_as_of(rising)),
    is_fast("after the clock is set back", set_back, 3.0, () => set_back.ask_as_of(rising)),
    is_fast("with some times swapped", swapping, 3.0, () => swapping.ask_as_of(rising)),
    is_fast("rising windows", unkeyed, 3.0, () => unkeyed.ask_windows(10, 10)),
    is_fast("those after it's set back", set_back, 4.0, () => set_back.ask_windows(10, 10)),
    is_fast("windows that cover it twice", unkeyed, 6.0, () => unkeyed.ask_windows(20, 10)),
  ]

  if results.has(false) { 1 } else { 0 }
}

fn Day.add(edit self, i: Size, snapshot: Snapshot) {
  time = @clock.time_of(i)
  _ = @recorder.add(Snapshot { ..snapshot, time })
  @totals[time] = price_total(snapshot)
}

fn Day.ask_as_of(self, times: [Int]) {
  var recording = Recording.open(@recorder.bytes)
  for time in times {
    answer = recording.as_of(time) else panic("each time has a snapshot")
    if @checked_time(answer) != time { panic("an answer has the wrong time") }
  }
}

fn Day.ask_windows(self, width: Int, step: Int) {
  var recording = Recording.open(@recorder.bytes), from = 0
  while from + width <= snapshot_count {
    var window = Window(from, from + width - 1), count = 0
    while recording.next_in(edit window) is some(answer) {
      if from <= @checked_time(answer) < from + width { count += 1 }
    }

    if count != width { panic("a window has the wrong times") }
    from += step
  }
}

fn Day.checked_time(self, answer: Answer) -> Int {
  time = answer.snapshot.time else panic("an answer has no time")
  if price_total(answer.snapshot) != @totals[time] { panic("an answer has the wrong prices") }
  time
}

fn is_fast(name: Str, recorded: Day, limit: F64, ask: fn() fails BadFrame) -> Bool {
  day.is_within_replays(name, recorded.recorder.bytes, limit, ask)
}
