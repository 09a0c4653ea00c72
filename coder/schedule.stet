// Decides, for the encoder, when the clock calls for a key frame. A time's interval is the time
// divided by the period, rounded down. None of this is part of the format.

pub type Period = Int where it >= 1

pub type Schedule {
  pub readonly period: Period? = none,
  pub readonly last_time: Int? = none,  // That of the last accepted snapshot that had one.
}

pub fn Schedule.new(period: Period? = none) -> Schedule { Schedule { period } }

// The greatest multiple of the period that isn't after the time.
spec fn interval_start(time: Int, period: Period) -> Int {
  time - (time % period + period) % period
}

pub fn Schedule.is_key_due(self, time: Int?) -> Bool {
  // One is due just if a multiple of the period is after one of the two times, and not after the
  // other.
  claim result
    == (@period is some(period)
      and @last_time is some(last)
      and time is some(now)
      and interval_start(max(last, now), period) > min(last, now))

  (some(period), some(last), some(now)) = (@period, @last_time, time) else return false
  now.floor_div(period) != last.floor_div(period)
}

pub fn Schedule.accept(edit self, time: Int?) { @last_time = time else @last_time }
