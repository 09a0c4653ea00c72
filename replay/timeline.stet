// Picks snapshots by their times, which may be missing, repeated or in any order. A snapshot's
// position is its place in stored order.

// A search in stored order passes over this many snapshots at a time, if it can.
const block_size = 256

data Timed { time: Int, position: Size }

// All of a block's times are between these.
data Bounds { low: Int = Int.max_value(), high: Int = Int.min_value() }

pub type Timeline {
  pub readonly times: List<Int?>,
  by_time: List<Timed>,  // Those with the same time are in stored order.
  blocks: List<Bounds>,
} where blocks.size == times.size / block_size + 1
  claim lists_each_time(@by_time, @times)
  claim every j in 0..@by_time.size {
    every i in 0..j { @by_time[i].is_before(@by_time[j]) }
  }

  claim are_bounds_of(@blocks, @times)

spec fn Timed.is_before(self, other: Timed) -> Bool {
  @time < other.time or @time == other.time and @position <= other.position
}

spec fn lists_each_time(listed: [Timed], times: [Int?]) -> Bool {
  (every timed in listed {
    timed.position < times.size and times[timed.position] == timed.time
  })
    and every at in 0..times.size {
      times[at] is none or any timed in listed { timed.position == at }
    }
}

spec fn are_bounds_of(blocks: [Bounds], times: [Int?]) -> Bool {
  every at in 0..times.size {
    if times[at] is some(time) {
      blocks.get(at / block_size) is some(bounds) and bounds.low <= time <= bounds.high
    }
  }
}

pub fn Timeline.new(take times: List<Int?>) -> Timeline {
  claim result.times == old times

  var by_time = List<Timed>(), blocks = List.filled(times.size / block_size + 1, Bounds {})
  for position in 0..times.size {
    invariant every j in 0..by_time.size {
      every i in 0..j { by_time[i].position < by_time[j].position }
    }

    time = times[position] else continue
    by_time.push(Timed { time, position })
    edit bounds = blocks[position / block_size]
    bounds = Bounds { low: min(bounds.low, time), high: max(bounds.high, time) }
  }

  by_time.sort_by_int(timed => timed.time)
  Timeline { times, by_time, blocks }
}

pub fn Timeline.earliest(self) -> Int? {
  claim result is none or @times.has(result)
  claim every at in 0..@times.size {
    if @times[at] is some(time) { result is some(least) and least <= time }
  }

  @by_time.first()?.time
}

pub fn Timeline.latest(self) -> Int? {
  claim result is none or @times.has(result)
  claim every at in 0..@times.size {
    if @times[at] is some(time) { result is some(greatest) and greatest >= time }
  }

  @by_time.last()?.time
}

// The position with the greatest time that isn't after this one, and the last of them in a tie.
pub fn Timeline.as_of(self, time: Int) -> Size? {
  claim if result is some(at) {
    at < @times.size and @times[at] is some(found) and found <= time
  }

  // No other snapshot that isn't after the time is later, or as late and stored after it.
  claim every other in 0..@times.size {
    if @times[other] is some(rival) and rival <= time {
      result is some(at)
        and @times[at] is some(found)
        and (rival < found or rival == found and other <= at)
    }
  }

  count = @by_time.partition_point(timed => timed.time <= time)
  @by_time[..count].last()?.position
}

spec fn is_between(time: Int?, from: Int, to: Int) -> Bool {
  time is some(known) and from <= known <= to
}

// The first position from `start` on whose time is between these two, both included.
pub fn Timeline.first_between(self, from: Int, to: Int, start: Size) -> Size? {
  claim if result is some(at) {
    start <= at < @times.size and is_between(@times[at], from, to)
  }

  claim every passed in start..(result else @times.size) {
    not is_between(@times[passed], from, to)
  }

  var at = start
  while at < @times.size {
    decreases @times.size - at

    bounds = @blocks[at / block_size]
    if bounds.high < from or to < bounds.low {
      at = min((at / block_size + 1) * block_size, @times.size)
    } else if @times[at] is some(time) and from <= time <= to {
      return at
    } else {
      at += 1
    }
  }

  none
}

// Whether a snapshot from `start` up to `end` is later than the one at `end`. The clock was set
// back then, and questions by rising times will return for it.
pub fn Timeline.has_later(self, start: Size, end: Size) -> Bool {
  require end < @times.size

  later = (@times[end] else return false).checked_add(1) else return false
  @first_between(later, Int.max_value(), start) is some(at) and at < end
}
