// Fails if stepping through a recording by windows takes too long, or gives the wrong prices. Its
// argument says how many times shorter to make each recording. test/windows.sh and slow/windows.sh
// run it in an optimized build.

import optiongrid { BadFrame, Encoder, Recording, Snapshot, Window }
import ../demo/market { Market, Settings }
import ../samples/recorder { Recorder, record_by }
import ./day { is_within_replays, price_total }
import ./timing { is_ratio_under, seconds_for }

const ordinary = Settings { roll_period: Int.max_value() }
const large = Settings { ..ordinary, expiries: 500 }
const small = Settings { ..ordinary, expiries: 2, strikes: 10 }

fn main() -> u8 {
  divisor = Env.args().first()?.to_int() else panic("the argument is a number")
  results = [
    are_steps_fast("two large grids", large, 2, 1000 / divisor, width: 2),
    are_steps_fast("32 recordings", ordinary, 32, 500 / divisor, width: 5),
    is_sliding_fast(5000 / divisor),
    is_each_time_fast(4_000_000 / divisor),
    are_lost_times_fast(1_000_000 / divisor),
    is_one_window_fast("one window over a single time", 6_000_000 / divisor, _ => 7),
    is_one_window_fast("one window over falling times", 2_000_000 / divisor, i => -i),
  ]

  if results.has(false) { 1 } else { 0 }
}

fn recorded(
  take market: Market,
  take encoder: Encoder,
  length: Size,
  time_of: fn(Size) -> Int,
) -> List<u8> {
  record_by(length, Recorder(encoder), i => Snapshot { ..market.next_snapshot(), time: time_of(i) })
}

// Each recording's times start from 0.
fn joined_markets(settings: Settings, count: Size, length: Size) -> List<u8> {
  var bytes = List<u8>()
  for seed in 1..=count {
    bytes += recorded(Market(settings, seed), Encoder(), length, i => i)
  }

  bytes
}

data Tally { count: Size = 0, total: Int = 0 }

// Opens the bytes, and reads every price in windows that begin from `first` up to `end`.
fn read_windows(bytes: [u8], first: Int, end: Int, width: Int, step: Int) -> Tally {
  var recording = Recording.open(bytes), tally = Tally {}, from = first
  while from < end {
    var window = Window(from, from + width - 1)
    while recording.next_in(edit window) is some(answer) {
      tally.count += 1
      tally.total += price_total(answer.snapshot)
    }

    from += step
  }

  tally
}

fn are_steps_fast(name: Str, settings: Settings, count: Size, length: Size, width: Int) -> Bool {
  bytes = joined_markets(settings, count, length)
  is_read_fast(name, bytes, count * length, 4.0, () => read_windows(bytes, 0, length, width, width))
}

fn is_each_time_fast(length: Size) -> Bool {
  bytes = recorded(Market(small), Encoder.with_period(1000), length, i => i)
  is_read_fast("a window for each time", bytes, length, 3.0, () => {
    read_windows(bytes, 0, length, 1, 1)
  })
}

fn are_lost_times_fast(length: Size) -> Bool {
  first = 1_000_000
  bytes = recorded(Market(small), Encoder.with_period(1000), length, i => {
    if i % 1000 == 999 { 0 } else { first + i }
  })

  lost = read_windows(bytes, 0, 1, 1, 1)
  is_read_fast("those with a 0 in each thousand", bytes, length, 3.0, () => {
    tally = read_windows(bytes, first, first + length, 1, 1)
    Tally { count: tally.count + length / 1000, total: tally.total + lost.total }
  })
}

fn is_one_window_fast(name: Str, length: Size, time_of: fn(Size) -> Int) -> Bool {
  bytes = recorded(Market(small), Encoder(), length, time_of)
  (from, to) = (time_of(length - 1), time_of(0))
  is_read_fast(
    name,
    bytes,
    length,
    3.0,
    () => read_windows(bytes, from, from + 1, to - from + 1, 1),
  )
}

// The windows have to give each snapshot once, within this many replays.
fn is_read_fast(
  name: Str,
  bytes: [u8],
  count: Size,
  limit: F64,
  read: fn() -> Tally fails BadFrame,
) -> Bool {
  expected = Tally { count, total: day.replay(bytes) }
  is_within_replays(name, bytes, limit, () => {
    if read() != expected { panic("the answers are wrong") }
  })
}

fn is_sliding_fast(length: Size) -> Bool {
  (one, two) = (joined_markets(ordinary, 1, 2 * length), joined_markets(ordinary, 2, length))

  // The last 59 windows run off the end of each recording.
  answer_count = 2 * (60 * length - 59 * 60 / 2)
  is_ratio_under(
    "a sliding window on two recordings, against one",
    3.0,
    () => seconds_for(() => _ = read_windows(one, 0, 2 * length, 60, 1)),
    () => seconds_for(() => {
      if read_windows(two, 0, length, 60, 1).count != answer_count {
        panic("the answers are wrong")
      }
    }),
  )
}
