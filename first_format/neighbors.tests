import ../recordings/pins { Pin }

test "the corrections through a long recording haven't changed, since they're in the first format" {
  var pin = Pin(), blend = SerialBlend {}, own = SerialTrail {}, other = SerialTrail {}

  // The misses first follow one clue and then oppose it, so its weight reaches both of its limits.
  for round in 0..10_000 {
    clues = clues_from(own, other)
    pin.add([blend.correction(clues), own.usual_miss])
    blend.learn(clues, if round < 3000 { clues[0] } else { -clues[0] })
    own.add(pin.draw(26), pin.draw(26))
    swap(edit own, edit other)
  }

  expect pin.checksum == 1_508_971_999
}
