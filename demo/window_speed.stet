// Fails if stepping through a recording by windows takes too long, or gives the wrong prices. Its
// argument says how many times shorter to make each recording. test/windows.sh and slow/windows.sh
// run it in an optimized build.

import optiongrid { BadFrame, Encoder, Recording, Snapshot, Window }
import ./day { price_total }
import ./market { Market, Settings }

// The machine may be busy, so the windows are read again until they're fast enough.
const patience = 20s

const ordinary = Settings { roll_period: Int.max_value() }
const large = Settings { ..ordinary, expiries: 500 }

fn main() -> u8 {
  divisor = Env.args().first()?.to_int() else panic("the argument is a number")
  results = [
    are_steps_fast("two large grids", large, 2, 1000 / divisor, width: 2),
    are_steps_fast("32 recordings", ordinary, 32, 500 / divisor, width: 5),
    is_sliding_fast(5000 / divisor),
  ]

  if results.has(false) { 1 } else { 0 }
}

fn recorded(
  take market: Market,
  take encoder: Encoder,
  length: Size,
  time_of: fn(Size) -> Int,
) -> List<u8> {
  var bytes = List<u8>()
  for i in 0..length {
    bytes.extend(encoder.encode(Snapshot { ..market.next_snapshot(), time: time_of(i) }))
  }

  bytes
}

// Each recording's times start from 0.
fn joined(settings: Settings, count: Size, length: Size) -> List<u8> {
  var bytes = List<u8>()
  for seed in 1..=count {
    bytes += recorded(Market(settings, seed), Encoder(), length, i => i)
  }

  bytes
}

data Tally { count: Size = 0, total: Int = 0 }

// Opens the bytes, and reads every price in windows that begin from `first` up to `end`.
fn read_windows(bytes: [u8], first: Int, end: Int, width: Int, step: Int) -> Tally {
  var recording = Recording.open(bytes), tally = Tally {}, from = first
  while from < end {
    var window = Window(from, from + width - 1)
    while recording.next_in(edit window) is some(answer) {
      tally.count += 1
      tally.total += price_total(answer.snapshot)
    }

    from += step
  }

  tally
}

fn are_steps_fast(name: Str, settings: Settings, count: Size, length: Size, width: Int) -> Bool {
  bytes = joined(settings, count, length)
  expected = Tally { count: count * length, total: day.replay(bytes) }
  is_fast(
    "{name}, in replays",
    4.0,
    () => _ = day.replay(bytes),
    () => {
      if read_windows(bytes, 0, length, width, width) != expected { panic("the answers are wrong") }
    },
  )
}

fn is_sliding_fast(length: Size) -> Bool {
  (one, two) = (joined(ordinary, 1, 2 * length), joined(ordinary, 2, length))
  name = "a sliding window on two recordings, against one"
  is_fast(
    name,
    3.0,
    () => _ = read_windows(one, 0, 2 * length, 60, 1),
    () => {
      // The last 59 windows run off the end of each recording.
      if read_windows(two, 0, length, 60, 1).count != 2 * (60 * length - 59 * 60 / 2) {
        panic("the answers are wrong")
      }
    },
  )
}

fn is_fast(name: Str, limit: F64, base: fn() fails BadFrame, read: fn() fails BadFrame) -> Bool {
  first_start = Clock.monotonic()
  var unit = F64.infinity(), reading = F64.infinity()
  loop {
    start = Clock.monotonic()
    base()
    middle = Clock.monotonic()
    read()
    unit = min(unit, (middle - start).float_seconds())
    reading = min(reading, (Clock.monotonic() - middle).float_seconds())
    if reading < limit * unit or Clock.monotonic() - first_start > patience { break }
  }

  Console.print("{name}: {(reading / unit).to_fixed(2)}, and has {limit.to_fixed(2)}")
  reading < limit * unit
}
