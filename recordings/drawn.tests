import optiongrid { Decoder, Encoder }

test "a drawn market is restored exactly" (seed: Int) {
  (strikes, count) = each((1, 200), (6, 80), (70, 20))
  var encoder = Encoder(), decoder = Decoder()
  for snapshot in snapshots(seed, strikes, count) {
    expect decoder.decode(encoder.encode(snapshot)) == snapshot
  }
}
