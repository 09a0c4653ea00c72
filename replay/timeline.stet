// Picks snapshots by their times, which may be missing, repeated or in any order. A snapshot's
// position is its place in stored order.

import ./groups { Groups }

// A search in stored order looks at this many snapshots one by one, which is usually enough.
const nearby = 32

pub type Timeline {
  pub readonly times: List<Int?>,

  // The times that there are, in rising order, and each one's position. Those that are the same are
  // in stored order.
  sorted: List<Int>,
  by_time: Groups,
} where sorted.size == by_time.positions.size
  claim lists_each_time(@sorted, @by_time.positions, @times)
  claim every j in 0..@sorted.size {
    every i in 0..j {
      @sorted[i] < @sorted[j]
        or @sorted[i] == @sorted[j] and @by_time.positions[i] <= @by_time.positions[j]
    }
  }

spec fn lists_each_time(sorted: [Int], positions: [Size], times: [Int?]) -> Bool {
  (every i, position in positions {
    position < times.size and i < sorted.size and times[position] == sorted[i]
  })
    and every at in 0..times.size {
      times[at] is none or any i in 0..positions.size { positions[i] == at }
    }
}

data Timed { time: Int, position: Size }

pub fn Timeline.new(take times: List<Int?>) -> Timeline {
  claim result.times == old times

  all = in_time_order(times)
  (sorted, positions) = (all.map(timed => timed.time), all.map(timed => timed.position))
  Timeline { times, sorted, by_time: Groups(positions) }
}

fn in_time_order(times: [Int?]) -> List<Timed> {
  claim every timed in result {
    timed.position < times.size and times[timed.position] == timed.time
  }

  claim every at in 0..times.size {
    times[at] is none or any timed in result { timed.position == at }
  }

  claim every j in 0..result.size {
    every i in 0..j {
      result[i].time < result[j].time
        or result[i].time == result[j].time and result[i].position <= result[j].position
    }
  }

  var all = List<Timed>()
  for position in 0..times.size {
    invariant every j in 0..all.size {
      every i in 0..j { all[i].position < all[j].position }
    }

    time = times[position] else continue
    all.push(Timed { time, position })
  }

  all.sort_by_int(timed => timed.time)
  all
}

pub fn Timeline.earliest(self) -> Int? {
  claim result is none or @times.has(result)
  claim every at in 0..@times.size {
    if @times[at] is some(time) { result is some(least) and least <= time }
  }

  @sorted.first()
}

pub fn Timeline.latest(self) -> Int? {
  claim result is none or @times.has(result)
  claim every at in 0..@times.size {
    if @times[at] is some(time) { result is some(greatest) and greatest >= time }
  }

  @sorted.last()
}

// The position with the greatest time that isn't after this one, and the last of them in a tie.
pub fn Timeline.as_of(self, time: Int) -> Size? {
  claim if result is some(at) {
    at < @times.size and @times[at] is some(found) and found <= time
  }

  // No other snapshot that isn't after the time is later, or as late and stored after it.
  claim every other in 0..@times.size {
    if @times[other] is some(rival) and rival <= time {
      result is some(at)
        and @times[at] is some(found)
        and (rival < found or rival == found and other <= at)
    }
  }

  count = @sorted.partition_point(other => other <= time)
  @by_time.positions[..count].last()
}

spec fn is_between(time: Int?, from: Int, to: Int) -> Bool {
  time is some(known) and from <= known <= to
}

// The first position from `start` on whose time is between these two, both included.
pub fn Timeline.first_between(self, from: Int, to: Int, start: Size) -> Size? {
  claim if result is some(at) {
    start <= at < @times.size and is_between(@times[at], from, to)
  }

  claim every passed in start..(result else @times.size) {
    not is_between(@times[passed], from, to)
  }

  for at in start..min(start + nearby, @times.size) {
    if @times[at] is some(time) and from <= time <= to { return at }
  }

  low = @sorted.partition_point(time => time < from)
  high = @sorted.partition_point(time => time <= to)
  @by_time.least(low, high, start)
}

// Whether a snapshot from `start` up to `end` is later than the one at `end`, so that the clock was
// set back in between.
pub fn Timeline.has_later(self, start: Size, end: Size) -> Bool {
  require end < @times.size

  later = (@times[end] else return false).checked_add(1) else return false
  if end - start <= nearby {
    return @times[min(start, end)..end].any(other => other is some(time) and time >= later)
  }

  @first_between(later, Int.max_value(), start) is some(at) and at < end
}
