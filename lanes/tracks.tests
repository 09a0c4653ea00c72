import random
import ../recordings/pins { Pin }
import ./changes { Changes, symbol_count }

// One lane's contracts. The other lanes get the same changes.
type Run { tracks: List<Tracks>, blends: [Blend; 2] = [Blend {}; 2], tempo: Tempo = steady }

fn run_of(count: Size) -> Run {
  var tracks = Tracks()
  for k in 0..lane_count { tracks.set(k, Track {}) }
  Run { tracks: List.filled(count, tracks) }
}

// Moves each bid and ask by these steps, and returns what was forecast, to the nearest step.
fn Run.show(edit self, move: Int, steps: [Int]) -> List<Int> {
  var trail = Trail {}, forecasts = List<Int>()
  for i, edit tracks in @tracks {
    outlook = tracks.outlook(i16(move), trail, @blends[i % 2])
    forecasts.push(outlook.forecasts.steps[0] + Int(outlook.fractions[0] >= one_step / 2))
    change = [i16(steps[i]); lane_count]
    (outcomes, _, _) = outlook.forecasts.to_codes(Changes { bid: change, ask: change })
    tracks.learn(outlook, outcomes, edit trail, edit @blends[i % 2], @tempo)
  }

  forecasts
}

// A call that gains 3 steps for every 4 of the underlying, and a put that loses 1.
fn trained_run() -> Run {
  var run = run_of(2)
  for _ in 0..10 {
    for move in [8, -20, 4, 24, -16] { _ = run.show(move, [move * 3 / 4, -move / 4]) }
  }

  run
}

test "each contract learns its own sensitivity" {
  var run = trained_run()
  expect run.show(40, [30, -10]) == [30, -10]
}

test "at the quick tempo, a sensitivity that has changed is soon learned again" {
  var slow = trained_run(), fast = Run { ..trained_run(), tempo: quick }
  for _ in 0..5 {
    for move in [8, -20, 4, 24, -16] {
      _ = slow.show(move, [move / 2, -move / 2])
      _ = fast.show(move, [move / 2, -move / 2])
    }
  }

  expect slow.show(40, [20, -20])[0] == 24
  expect fast.show(40, [20, -20]) == [20, -20]
}

test "only at the quick tempo is a spread expected to widen as its neighbors' have" {
  (tempo, expected) = each((steady, 0), (quick, 2))
  var trail = Trail {}, blend = Blend {}
  for _ in 0..20 {
    var tracks = Tracks()
    outlook = tracks.outlook(0, trail, blend)
    (outcomes, _, _) = outlook.forecasts.to_codes(Changes { ask: [3; lane_count] })
    tracks.learn(outlook, outcomes, edit trail, edit blend, tempo)
  }

  // That's the lower of the two changes that are expected.
  expect Tracks().outlook(0, trail, blend).forecasts.widening[0] == expected
}

test "a quote that was stale catches up with every move since" {
  var run = trained_run()
  _ = run.show(12, [0, 0])
  _ = run.show(20, [0, 0])
  expect (run.tracks[0].get(0).drift() + one_step / 2) >> fraction_bits == 24
  expect run.show(8, [30, -10]) == [30, -10]
}

test "an absurd change doesn't spoil the next forecast" {
  var run = trained_run()
  _ = run.show(0, [20_000, 0])
  _ = run.show(0, [-20_000, 0])
  expect run.show(40, [30, -10]) == [30, -10]
}

// Moves the underlying by `move`, and has the quote escape with a change of `steps`.
fn Track.jumped(self, move: Int, steps: Int) -> Track {
  Track { ..self, pending: i16(move) }.after_jump(2 * steps)
}

test "a contract with no evidence learns its sensitivity from one escape" {
  expect Track {}.jumped(-8000, -6000) == Track { sensitivity: 3 << 14 }
  expect Track {}.jumped(10, -5000) == Track { sensitivity: -500 << 16 }
}

test "an odd quote's two escapes leave a sensitivity alone, but a long run of them doesn't" {
  steps = each(150, 20_000)
  var track = Track { sensitivity: 1 << 15, evidence: 128 * 100 * 100 }
  expect track.jumped(100, steps).jumped(100, -steps).sensitivity == 1 << 15
  for _ in 0..30 { track = track.jumped(100, steps) }
  expect track.sensitivity == (steps << 16) / 100
}

test "nothing is learned from an escape with no move, a good midpoint or an absurd price" {
  (move, steps) = each((0, 500), (1000, 510), (1000, 1 << 40))
  track = Track { sensitivity: 1 << 15, evidence: 100 }
  expect track.jumped(move, steps) == track
}

test "a jump that neighboring strikes have just made is expected" {
  var run = run_of(40)
  for round in 0..60 {
    _ = run.show(0, List.filled(40, if round % 2 == 0 { 2 } else { -2 }))
  }

  forecasts = run.show(0, List.filled(40, 2))
  expect forecasts[0] == 0
  expect forecasts[10..].all(change => change == 2)
}

test "a put is expected to make the jump that its own call has just made" {
  // Each strike jumps by its own amount, so the neighbors are no help.
  var run = run_of(40), rng = random.new(1), jumps = List<Int>(), forecasts = List<Int>()
  for _ in 0..60 {
    jumps = List.filled_by(20, _ => rng.between(4, 12) * if rng.chance(0.5) { 1 } else { -1 })
    forecasts = run.show(0, List.filled_by(40, i => jumps[i / 2]))
  }

  // Each of the two may have been rounded, so their remainders can add up to most of a step.
  for k in 0..20 { expect (forecasts[2 * k + 1] - jumps[k]).abs() <= 1 }
}

test "a jumpy contract gets wider cells than a steady one, and another context" {
  var steady = run_of(1), jumpy = run_of(1)
  for round in 0..60 {
    sign = 1 - round % 2 * 2
    _ = steady.show(4 * sign, [sign])
    _ = jumpy.show(0, [30 * sign])
  }

  calm = steady.tracks[0].outlook(0, Trail {}, Blend {})
  wild = jumpy.tracks[0].outlook(0, Trail {}, Blend {})
  expect (calm.forecasts.error_bits[0], wild.forecasts.error_bits[0]) == (0, 5)
  expect calm.contexts[0] != wild.contexts[0]
}

test "a track comes back from its lane, and leaves the others alone" (track: Track, k: Lane) {
  var tracks = Tracks()
  tracks.set(k, track)
  for other in 0..lane_count {
    expect tracks.get(other) == if other == k { track } else { Tracks().get(0) }
  }
}

test move_between {
  100, 97                          => -3
  none, 97                         => 0
  100, none                        => 0
  0, 100_000                       => 32_767
  1 << 30, 1025 << 20              => 1024
  Int.min_value(), Int.max_value() => 32_767
}

fn Pin.draw_row(edit self) -> Row<i16> { row(_ => i16(@draw(15))) }

fn Pin.draw_track(edit self) -> Track {
  Track {
    pending: i16(@draw(15)),
    sensitivity: i32(@draw(31)),
    evidence: u32.wrap(@draw(32).abs()),
    remainder: i16(@draw(15)),
    usual_miss: u16.wrap(@draw(16).abs()),
    excess: i16(@draw(15)),
    spread_miss: u16.wrap(@draw(16).abs()),
  }
}

fn Pin.add_track(edit self, track: Track) {
  @add([track.pending, track.sensitivity, track.evidence, track.remainder, track.usual_miss])
  @add([track.excess, track.spread_miss])
}

test "what any track forecasts and learns hasn't changed, since it's part of the format" {
  (tempo, expected) = each((steady, 2_874_899_682), (quick, 2_787_693_072))
  var pin = Pin()
  for _ in 0..300 {
    var tracks = Tracks(), blend = Blend { latest: pin.draw_row(), average: pin.draw_row() }
    var trail = Trail {
      latest: pin.draw_row(),
      average: pin.draw_row(),
      other_latest: pin.draw_row(),
      other_average: pin.draw_row(),
    }

    for k in 0..lane_count { tracks.set(k, pin.draw_track()) }
    outlook = tracks.outlook(move_between(pin.draw(22), pin.draw(22)), trail, blend)
    symbols = row(_ => u16(pin.below(symbol_count)))
    outcomes = Outcomes { symbols, errors: pin.draw_row(), widening: pin.draw_row() }
    tracks.learn(outlook, outcomes, edit trail, edit blend, tempo)

    Forecasts { steps, widening, error_bits, spread_bits } = outlook.forecasts
    for k in 0..lane_count {
      pin.add([steps[k], widening[k], error_bits[k], spread_bits[k], outlook.contexts[k]])
      pin.add([trail.latest[k], trail.average[k], trail.other_latest[k], trail.other_average[k]])
      pin.add([blend.latest[k], blend.average[k], tracks.get(k).drift()])
      pin.add_track(tracks.get(k))
      pin.add_track(tracks.get(k).for_new_contract().caught_up())
    }
  }

  expect pin.checksum == expected
}

test "nor has what a trail makes of its spreads, or what any track learns from an escape" {
  var pin = Pin()
  for _ in 0..300 {
    var tracks = Tracks(), blend = Blend {}
    var trail = Trail { excess: pin.draw_row(), other_excess: pin.draw_row() }
    for k in 0..lane_count { tracks.set(k, pin.draw_track()) }
    outlook = tracks.outlook(0, trail, blend)
    symbols = row(_ => u16(pin.below(symbol_count)))
    outcomes = Outcomes { symbols, errors: pin.draw_row(), widening: pin.draw_row() }
    tracks.learn(outlook, outcomes, edit trail, edit blend, quick)
    for k in 0..lane_count {
      pin.add([outlook.forecasts.widening[k], outlook.contexts[k]])
      pin.add([trail.excess[k], trail.other_excess[k]])
      pin.add_track(pin.draw_track().after_jump(pin.draw(20)))
    }
  }

  expect pin.checksum == 2_954_710_082
}
