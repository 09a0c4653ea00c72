// How many bits a quote takes, on markets that are hard to learn from.

import optiongrid { Decoder, Encoder, Snapshot }
import ../demo/market { Market, Settings }
import ../demo/straight

// The bits that each quote takes after the first `skipped` snapshots. It checks that all of them
// are restored.
fn cost(snapshots: [Snapshot], skipped: Size) -> F64 {
  var encoder = Encoder(), decoder = Decoder(), bits = 0, quote_count = 0
  for i, snapshot in snapshots {
    frame = encoder.encode(snapshot)
    expect decoder.decode(frame) == snapshot
    if i >= skipped {
      bits += 8 * frame.size
      quote_count += snapshot.quotes.size
    }
  }

  F64(bits) / F64(quote_count)
}

test "the straight market takes at most a bit a quote, even if it moves by thousands of steps" {
  expect cost(straight.snapshots(each(1, 10, 100)), skipped: 100) <= 1.0
}

test "the demo's market takes at most 5 bits a quote when it moves by 1% a snapshot" {
  set_time_limit(120s)
  var market = Market(Settings { price_shock: 500.0 })
  expect cost(market.snapshots(300), skipped: 0) <= 5.0
}
