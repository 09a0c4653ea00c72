import optiongrid { Decoder, Encoder }

test "a market is restored exactly as its strikes and expiries roll" (seed: u8) {
  settings = Settings {
    expiries: 2,
    strikes: 8,
    price_shock: 60.0,
    refresh_chance: 0.7,
    roll_period: 9,
  }

  var market = Market(settings, seed), encoder = Encoder(), decoder = Decoder()
  for snapshot in market.snapshots(30) {
    expect decoder.decode(encoder.encode(snapshot)) == snapshot
  }
}
