// Draws snapshots that take the coder to its limits: huge moves, long silences, absurd prices, and
// contracts that come and go. The stored recordings were made from these, so a seed has to go on
// giving the same snapshots.

import optiongrid { Contract, Quote, Right, Snapshot }
import random

// How the market behaves for a stretch of snapshots. The Ints are limits, in price steps.
data Mood {
  move: Int,       // The underlying's.
  trend: Int = 0,  // It's added to each move.
  shock: Int = 0,  // Every quote shares it, and the underlying doesn't explain it.
  noise: Int = 0,
  spread: Int,

  // These are each contract's chances in one snapshot.
  refresh: F64,
  absurd: F64 = 0.0,
  missing: F64,
  relist: F64 = 0.0,
}

// A contract, whether or not it's listed. Its sensitivity is in 4096ths.
data Series { quote: Quote, value: Int, sensitivity: Int, is_listed: Bool }

// Each of the two expiries has a call and a put at each strike, though not all are listed.
pub fn snapshots(seed: Int, strikes: Size, count: Size) -> List<Snapshot> {
  var rng = random.new(seed)
  calm_chance = pick(edit rng, [0.0, 0.0, 0.5, 1.0])
  var market = draw_market(edit rng, strikes), mood = draw_mood(edit rng, calm_chance)
  var price = pick(edit rng, [0, 0, 50_000, -900_000, 1 << 21, 1 << 40])
  List.filled_by(count, _ => {
    if rng.chance(0.1) { mood = draw_mood(edit rng, calm_chance) }
    move = mood.trend + within(edit rng, mood.move)
    shock = within(edit rng, mood.shock)
    price += move
    for edit series in market {
      series.value += shock + series.sensitivity * move / 4096
      if rng.chance(mood.relist) { series.is_listed = not series.is_listed }
      if rng.chance(mood.refresh) { series.requote(edit rng, mood) }
    }

    Snapshot {
      underlying: if rng.chance(mood.missing) { none } else { spoiled(edit rng, mood, price) },
      quotes: market.filter(series => series.is_listed).map(series => series.quote),
    }
  })
}

// Gives most of the snapshots times, from a clock that may miss ticks, stall, run late, be set back
// or be absurd.
pub fn with_times(seed: Int, take untimed: List<Snapshot>) -> List<Snapshot> {
  var rng = random.new(seed)
  tick = pick(edit rng, [1, 10, 1_000_000_000])
  oddness = pick(edit rng, [0.05, 0.2, 0.6])
  var clock = pick(edit rng, [0, -20 * tick, 1_800_000_000_000_000_000])
  for edit snapshot in untimed {
    clock += tick * if rng.chance(oddness) { pick(edit rng, [0, 2, 14, 15, -1, -30]) } else { 1 }
    odd_times: List<Int?> = [
      none,
      none,
      clock + within(edit rng, tick),
      Int.min_value(),
      Int.max_value(),
    ]
    snapshot.time = if rng.chance(oddness) { pick(edit rng, odd_times) } else { clock }
  }

  untimed
}

fn draw_market(edit rng: random.Rng, strikes: Size) -> List<Series> {
  steepest = pick(edit rng, [2, 16, 4096, 4096, 1 << 16, 1 << 21])
  var market = List<Series>()
  for expiry in 1..=2 {
    var strike = -20
    for k in 0..strikes {
      strike += pick(edit rng, [5, 5, 5, 10, 1 << 33])
      for right in Right.all {
        market.push(Series {
          quote: Quote { contract: Contract { expiry, strike, right } },
          value: 1000 + 40 * k,
          sensitivity: steepest * (k + 1) / strikes - steepest * Int(right),
          is_listed: rng.chance(0.9),
        })
      }
    }
  }

  market
}

fn draw_mood(edit rng: random.Rng, calm_chance: F64) -> Mood {
  // The narrowest cells, and most of the contexts, only come with forecasts that are nearly right.
  if rng.chance(calm_chance) {
    return Mood {
      move: pick(edit rng, [1, 3, 10]),
      spread: pick(edit rng, [0, 1]),
      refresh: pick(edit rng, [0.25, 0.5, 1.0, 1.0]),
      missing: pick(edit rng, [0.0, 0.02]),
    }
  }

  Mood {
    move: pick(edit rng, [0, 1, 3, 30, 300, 5000, 40_000, 3_000_000]),
    trend: pick(edit rng, [0, 0, 0, 0, 1, 20_000, -20_000, -700_000]),
    shock: pick(edit rng, [0, 0, 0, 2, 25, 400]),
    noise: pick(edit rng, [0, 0, 1, 1, 4, 30, 400]),
    spread: pick(edit rng, [0, 1, 1, 3, 12, 30, 300]),
    refresh: pick(edit rng, [0.0, 0.1, 0.25, 0.5, 1.0, 1.0, 1.0]),
    absurd: pick(edit rng, [0.0, 0.0, 0.0, 0.01, 0.1]),
    missing: pick(edit rng, [0.0, 0.0, 0.0, 0.02, 0.3]),
    relist: pick(edit rng, [0.0, 0.0, 0.0, 0.01, 0.2]),
  }
}

fn Series.requote(edit self, edit rng: random.Rng, mood: Mood) {
  bid = @value + within(edit rng, mood.noise)
  ask = bid + 2 + within(edit rng, mood.spread)
  @quote.bid = if rng.chance(mood.missing) { none } else { spoiled(edit rng, mood, bid) }
  @quote.ask = if rng.chance(mood.missing) { none } else { spoiled(edit rng, mood, ask) }
}

// Usually returns the price, and sometimes an absurd one.
fn spoiled(edit rng: random.Rng, mood: Mood, price: Int) -> Int {
  if not rng.chance(mood.absurd) { return price }
  noise = Int.wrap(rng.next()) >> rng.below(64)
  pick(edit rng, [noise, noise, Int.min_value(), Int.max_value(), price - 32_768, price + 32_767])
}

fn within(edit rng: random.Rng, limit: Int) -> Int { rng.between(-limit, limit) }

fn pick<T: Copy>(edit rng: random.Rng, choices: [T]) -> T { choices[rng.below(choices.size)] }
