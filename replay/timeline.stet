// Picks snapshots by their times, which may be missing, repeated or in any order. A snapshot's
// position is its place in stored order.

// A search in stored order passes over this many snapshots at a time, if it can.
const block_size = 256

data Timed { time: Int, position: Size }

// All of a block's times are between these.
data Bounds { low: Int = Int.max_value(), high: Int = Int.min_value() }

pub type Timeline {
  pub readonly times: List<Int?>,
  by_time: List<Timed>,  // Those with the same time are in stored order.
  blocks: List<Bounds>,
} where blocks.size == times.size / block_size + 1

pub fn Timeline.new(take times: List<Int?>) -> Timeline {
  var by_time = List<Timed>(), blocks = List.filled(times.size / block_size + 1, Bounds {})
  for position in 0..times.size {
    time = times[position] else continue
    by_time.push(Timed { time, position })
    edit bounds = blocks[position / block_size]
    bounds = Bounds { low: min(bounds.low, time), high: max(bounds.high, time) }
  }

  by_time.sort_by_int(timed => timed.time)
  Timeline { times, by_time, blocks }
}

pub fn Timeline.earliest(self) -> Int? { @by_time.first()?.time }

pub fn Timeline.latest(self) -> Int? { @by_time.last()?.time }

// The position with the greatest time that isn't after this one, and the last of them in a tie.
pub fn Timeline.as_of(self, time: Int) -> Size? {
  count = @by_time.partition_point(timed => timed.time <= time)
  @by_time[..count].last()?.position
}

// The first position from `start` on whose time is between these two, both included.
pub fn Timeline.first_between(self, from: Int, to: Int, start: Size) -> Size? {
  var at = start
  while at < @times.size {
    decreases @times.size - at

    bounds = @blocks[at / block_size]
    if bounds.high < from or to < bounds.low {
      at = min((at / block_size + 1) * block_size, @times.size)
    } else if @times[at] is some(time) and from <= time <= to {
      return at
    } else {
      at += 1
    }
  }

  none
}

// Whether going from one position to another passes over a snapshot that's later than that other.
// The clock was set back then, and questions by rising times will return for it.
pub fn Timeline.passes_later(self, start: Size, end: Size) -> Bool {
  require start < @times.size, end < @times.size

  later = (@times[end] else return false).checked_add(1) else return false
  @first_between(later, Int.max_value(), start + 1) is some(at) and at < end
}
