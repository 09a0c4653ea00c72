import ../recordings/pins { Pin }

test serial_move {
  100, 97                          => -3
  none, 97                         => 0
  100, none                        => 0
  Int.min_value(), Int.max_value() => max_move
}

test "what any track forecasts and learns hasn't changed, since it's part of the first format" {
  var pin = Pin()
  pin.add([max_move, max_error, max_sensitivity, max_evidence, max_excess])
  for _ in 0..10_000 {
    var track = SerialTrack {
      prices: Prices { sides: residuals.Sides.all[pin.below(4)] },
      is_new: pin.below(2) == 0,
      pending: pin.draw(20),
      sensitivity: pin.draw(34),
      evidence: pin.draw(47).abs(),
      remainder: pin.draw(8),
      usual_miss: pin.draw(26).abs(),
      excess: pin.draw(11),
      activity: pin.below(256),
    }

    track.add_move(pin.draw(20))
    prices = Prices { sides: :both, bid: pin.draw(24), spread: pin.draw(13) }
    miss = track.miss(prices, track.drift(), pin.draw(26).abs())
    pin.add([track.drift(), miss, track.context(track.drift(), pin.below(2) == 0)])

    track.learn(prices, to_error(pin.draw(28)), miss)
    pin.add([track.sensitivity, track.evidence, track.remainder, track.usual_miss, track.excess])
    pin.add([track.activity, track.for_new_contract().evidence])
  }

  expect pin.checksum == 4_273_733_668
}
