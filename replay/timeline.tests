import random

// The plain versions look at every time.
fn plainly_as_of(times: [Int?], limit: Int) -> Size? {
  greatest = try times.filter_map(time => time).filter(time => time <= limit).max()
  times.find_last_where(time => time == greatest)
}

fn plainly_first_between(times: [Int?], from: Int, to: Int, start: Size) -> Size? {
  for at in start..times.size {
    if times[at] is some(time) and from <= time <= to { return at }
  }

  none
}

fn expect_plain_answers(timeline: Timeline, from: Int, to: Int, start: Size) {
  times = timeline.times
  known = times.filter_map(time => time)
  expect timeline.earliest() == known.min() and timeline.latest() == known.max()
  expect timeline.as_of(to) == plainly_as_of(times, to)
  expect timeline.first_between(from, to, start) == plainly_first_between(times, from, to, start)
}

test "any times are picked as the plain versions do" (times: List<Int?>, from: Int, to: Int) {
  expect_plain_answers(Timeline(times), from, to, each(0, 1, 3))
}

const batch = 256  // One batch of this many may have no times at all.

test "so are many, from a clock that stalls and is set back" (seed: Int) {
  var rng = random.new(seed), clock = 0
  timeline = Timeline(List<Int?>.filled_by(rng.between(2, 5) * batch - rng.below(2), i => {
    clock += if rng.chance(0.004) { -rng.below(300) } else { rng.below(3) }
    if rng.chance(0.1) or i / batch == seed % 8 { none } else { clock }
  }))

  for _ in 0..10 {
    from = rng.between(-100, 1300)
    expect_plain_answers(timeline, from, from + rng.between(-2, 20), rng.below(6 * batch))
  }
}

test "and thousands that are shuffled, in windows of any width" (seed: Int) {
  var rng = random.new(seed)
  timeline = Timeline(List<Int?>.filled_by(5000, _ => rng.below(3000)))
  for width in [0, 10, 100, 3000] {
    from = rng.below(3000) - width / 2
    expect_plain_answers(timeline, from, from + width, rng.below(5001))
  }
}
