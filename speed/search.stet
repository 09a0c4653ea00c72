// Fails if a window's answers take much longer in a long recording than in a short one, for any
// kind of clock and window. The snapshots are empty and key frames are close, so that decoding
// hides nothing. test/search.sh runs it in an optimized build.

import optiongrid { Recording, Snapshot, Window }
import random
import ../samples/recorder { Recorder, record_by }
import ./timing { is_ratio_under, seconds_for }

const short_length = 100_000
const long_length = 3_200_000
const answer_count = 10_000

// A search through the whole recording takes 32 times as long. Caches account for a few times.
const growth_limit = 6.0

// There are many checks, so each is given up on sooner than usual.
const patience = 10s

type Clockwork =
  | steady
  | stopped
  | falling
  | shuffled
  | with_zeros
  | with_future
  | joined
  | two_clocks

// A recording of either length has as many joins and future times, so that its answers need as much
// decoding.
fn Clockwork.time_of(self, i: Size, length: Size, edit rng: random.Rng) -> Int {
  match self {
    :steady => i
    :stopped => 7
    :falling => -i
    :shuffled => rng.below(long_length)
    :with_zeros => if rng.chance(0.01) { 0 } else { length + i }
    :with_future => if rng.below(length) < 500 { 10 * length } else { i }
    :joined => i % (length / 100)
    :two_clocks => i + i % 2 * length
  }
}

// How many snapshots' times each window covers, and how many answers are read before it's dropped.
table Stepping | width: Size | limit: Size {
  each_time    | 1           | answer_count
  narrow       | 100         | answer_count
  wide         | 10_000      | answer_count
  to_the_end   | long_length | answer_count
  first_answer | long_length | 1
}

data Recorded { bytes: List<u8>, sorted_times: List<Int> }

fn record(clock: Clockwork, length: Size) -> Recorded {
  var rng = random.new(1)
  times = List.filled_by(length, i => clock.time_of(i, length, edit rng))
  bytes = record_by(length, Recorder(restart_every: 16), i => Snapshot { time: times[i] })
  Recorded { bytes, sorted_times: times.sorted() }
}

fn main() -> u8 {
  var results = List<Bool>()
  for clock in Clockwork.all {
    (short, long) = (record(clock, short_length), record(clock, long_length))
    (short_recording, long_recording) = (Recording.open(short.bytes), Recording.open(long.bytes))
    for stepping in Stepping.all {
      results.push(
        is_ratio_under(
          "{clock}, {stepping}, against a short recording",
          growth_limit,
          () => time_stepping(copy short_recording, short.sorted_times, stepping),
          () => time_stepping(copy long_recording, long.sorted_times, stepping),
          patience,
        )
      )
    }
  }

  if results.has(false) { 1 } else { 0 }
}

// It takes a copy of the recording, so that no earlier try helps it.
fn time_stepping(take recording: Recording, sorted_times: [Int], stepping: Stepping) -> F64 {
  seconds_for(() => step_through(edit recording, sorted_times, stepping))
}

// Steps by windows from the middle time on, until it has enough answers.
fn step_through(edit recording: Recording, sorted_times: [Int], stepping: Stepping) {
  var answers = 0
  while answers < answer_count {
    first = sorted_times.size / 2 + answers
    (from, to) =
      (sorted_times[first], sorted_times[min(first + stepping.width, sorted_times.size) - 1])
    var window = Window(from, to), count = 0
    while count < stepping.limit and recording.next_in(edit window) is some(answer) {
      if answer.snapshot.time is not some(time) or not from <= time <= to {
        panic("an answer has the wrong time")
      }

      count += 1
    }

    if count == 0 { panic("a window has no answers") }
    answers += count
  }
}
