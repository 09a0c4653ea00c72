import optiongrid { Decoder, Encoder }

test "a market is restored exactly as its strikes and expiries roll" (seed: u8) {
  settings = Settings {
    expiries: 2,
    strikes: 8,
    price_shock: 60.0,
    refresh_chance: 0.7,
    roll_period: 9,
  }

  var market = Market(settings, seed), encoder = Encoder(), decoder = Decoder()
  for snapshot in market.snapshots(30) {
    expect decoder.decode(encoder.encode(snapshot)) == snapshot
  }
}

// The bits that each quote takes, once the coder has had half of the snapshots to learn from.
fn settled_cost(snapshots: [Snapshot]) -> F64 {
  var encoder = Encoder(), bits = 0, quote_count = 0
  for i, snapshot in snapshots {
    frame = encoder.encode(snapshot)
    if 2 * i >= snapshots.size {
      bits += 8 * frame.size
      quote_count += snapshot.quotes.size
    }
  }

  F64(bits) / F64(quote_count)
}

fn recording(settings: Settings = Settings {}) -> List<Snapshot> {
  var market = Market(Settings { ..settings, expiries: 4, strikes: 40 })
  market.snapshots(80)
}

test "a busy market takes under 2.5 bits a quote, and more without its underlying price" {
  snapshots = recording()
  cost = settled_cost(snapshots)
  expect cost < 2.5
  expect settled_cost(snapshots.map(snapshot => Snapshot { quotes: snapshot.quotes })) > cost + 0.2
}

test "a market that stands still costs little more than its frames" {
  expect settled_cost(recording(Settings { price_shock: 0.0, refresh_chance: 0.0 })) < 0.25
}

test "absurd quotes cost their own bits, and little more" {
  var snapshots = recording()
  clean = settled_cost(snapshots)

  // Each snapshot gets one, so it has to code a jump out and a jump back, of about 50 bits each.
  for i, edit snapshot in snapshots {
    edit quote = snapshot.quotes[i * 37 % snapshot.quotes.size]
    (quote.bid, quote.ask) =
      (quote.bid.map(bid => bid + 1_000_000_000), quote.ask.map(ask => ask + 1_000_000_000))
  }

  expect settled_cost(snapshots) < clean + 150.0 / 320.0
}
