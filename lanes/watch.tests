import ./rows { lane_count, row }

// Shows the watch a row of quotes, of which the first `count` have moved by this many steps.
fn Watch.show(edit self, steps: i16, count: Size = lane_count) {
  bid = row(k => if k < count { steps } else { 0 })
  @observe([Changes { bid, ask: bid }], lane_count)
}

test "a market is wild once its large moves keep coming, and until they've stopped" {
  var watch = Watch()
  verdicts = [500, -500, 3, 500, -65, 3, 3, 3, 3].map(steps => {
    watch.show(i16(steps))
    watch.is_wild()
  })

  expect verdicts == [false, false, false, false, true, true, true, true, false]
}

test "small moves, a few large ones and sides that come and go don't make a market wild" {
  (steps, count) = each((i16(64), 32), (i16(5000), 8), (out_of_range, 32))
  var watch = Watch()
  for _ in 0..8 { watch.show(steps, count) }
  expect not watch.is_wild()
}
