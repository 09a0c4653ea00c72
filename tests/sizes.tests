// How many bits a quote takes, on ordinary markets and on those that are hard to learn from.

import optiongrid { Contract, Quote, Snapshot }
import random
import ../demo/market { Market, Settings }
import ../recordings/second_writer { second_frames }
import ../samples/straight
import ./helpers { round_trip }

// The bits that each quote takes after the first `skipped` snapshots. It checks that all of them
// are restored.
fn cost(snapshots: [Snapshot], skipped: Size) -> F64 {
  bits = 8 * round_trip(snapshots)[skipped..].sum(frame => frame.size)
  F64(bits) / F64(snapshots[skipped..].sum(snapshot => snapshot.quotes.size))
}

fn small_market(settings: Settings = Settings {}) -> List<Snapshot> {
  var market = Market(Settings { ..settings, expiries: 4, strikes: 40 })
  market.snapshots(80)
}

test "a busy market takes under 2.5 bits a quote, and more without its underlying price" {
  snapshots = small_market()
  with_underlying = cost(snapshots, skipped: 40)
  expect with_underlying < 2.5
  expect cost(snapshots.map(snapshot => Snapshot { quotes: snapshot.quotes }), skipped: 40)
    > with_underlying + 0.2
}

test "a market that stands still costs little more than its frames" {
  expect cost(small_market(Settings { price_shock: 0.0, refresh_chance: 0.0 }), skipped: 40) < 0.25
}

test "absurd quotes cost their own bits, and little more" {
  var snapshots = small_market()
  clean = cost(snapshots, skipped: 40)

  // Each snapshot gets one, so it has to code a jump out and a jump back, of about 50 bits each.
  for i, edit snapshot in snapshots {
    edit quote = snapshot.quotes[i * 37 % snapshot.quotes.size]
    (quote.bid, quote.ask) =
      (quote.bid.map(bid => bid + 1_000_000_000), quote.ask.map(ask => ask + 1_000_000_000))
  }

  expect cost(snapshots, skipped: 40) < clean + 150.0 / 320.0
}

test "the straight market takes at most a bit a quote, even if it moves by thousands of steps" {
  expect cost(straight.snapshots(each(1, 10, 100)), skipped: 100) <= 1.0
}

test "the demo's market takes at most 5 bits a quote when it moves by 1% a snapshot" {
  set_time_limit(120s)
  var market = Market(Settings { price_shock: 500.0 })
  expect cost(market.snapshots(300), skipped: 0) <= 5.0
}

// These are the first four markets in README.md's table of markets, through one change of expiry.
test "an ordinary market takes no more than 1% more bytes than in the second format" {
  set_time_limit(120s)
  var market = Market(
    each(
      Settings {},
      Settings { refresh_chance: 0.6 },
      Settings { price_shock: 1.0, volatility_shock: 0.00002, refresh_chance: 0.1 },
      Settings { price_shock: 40.0, volatility_shock: 0.0008, quote_noise: 1.0 },
    )
  )

  snapshots = market.snapshots(300)
  bits_before = 8 * second_frames(snapshots).sum(frame => frame.size)
  cost_before = F64(bits_before) / F64(snapshots.sum(snapshot => snapshot.quotes.size))
  expect cost(snapshots, skipped: 0) <= 1.01 * cost_before
}

fn with_bad_price(take snapshots: List<Snapshot>, at: Size, price: Int) -> List<Snapshot> {
  snapshots[at].underlying = price
  snapshots
}

test "the straight market gets over a bad underlying price in its second snapshot" {
  snapshots = with_bad_price(straight.snapshots(1), 1, each(0, 1_000_000_000_000))
  expect cost(snapshots, skipped: 100) <= 0.7
}

// Draws a market that follows its underlying to the nearest step. Its sensitivities are unrelated,
// so each contract has to learn its own. The underlying and the steepest contracts each move by up
// to some number from 2 to 16,384, and the first `calm_count` snapshots move by much less.
fn linear_market(seed: Int, count: Size, calm_count: Size = 0) -> List<Snapshot> {
  var rng = random.new(seed), level = 0
  (move_limit, change_limit) = (1 << rng.between(1, 14), 1 << rng.between(1, 14))
  steep_chance = [0.1, 0.5, 1.0][rng.below(3)]
  slopes = List.filled_by(256, _ => {
    limit = if rng.chance(steep_chance) { change_limit } else { min(change_limit, 8) }
    rng.between(-limit, limit)
  })

  List.filled_by(count, i => {
    limit = if i < calm_count { max(move_limit / 256, 1) } else { move_limit }
    level += rng.between(-limit, limit) - level / 16
    quotes = List.filled_by(slopes.size, strike => {
      bid = 100_000 + (slopes[strike] * level).floor_div(move_limit)
      Quote { contract: Contract { expiry: 1, strike, right: :call }, bid, ask: bid + 2 }
    })

    Snapshot { underlying: 500_000 + level, quotes }
  })
}

// Half a bit is for the frames of so small a grid, and the rest is for rounding.
const linear_cost = 1.6

test "each contract learns its sensitivity, whatever the size of its moves" {
  set_time_limit(120s)
  (seed, calm_count) = (each(0..50), each(0, 50))
  expect cost(linear_market(seed, calm_count + 150, calm_count), calm_count + 100) <= linear_cost
}

// The snapshot that has the bad price, and what it's given in place of a good one. That may be a
// little off or absurd, and may come before anything has been learned or long after.
fn draw_bad_price(edit rng: random.Rng, snapshots: [Snapshot]) -> (Size, Int) {
  at = [0, 1, 2, rng.below(20), rng.below(60)][rng.below(5)]
  good = snapshots[at].underlying else panic("these markets have one")
  slip = rng.between(-(1 << 16), 1 << 16) >> rng.below(14)
  (at, [0, -good, 100 * good, Int.wrap(rng.next()), good + slip, good + slip][rng.below(6)])
}

fn drawn_market(edit rng: random.Rng, count: Size) -> List<Snapshot> {
  seed = rng.below(1_000_000)
  if rng.chance(0.5) { return linear_market(seed, count) }

  settings = Settings {
    expiries: 4,
    strikes: 30,
    price_shock: [1.0, 5.0, 5.0, 40.0, 300.0][rng.below(5)],
    volatility_shock: [0.00001, 0.0001, 0.0008][rng.below(3)],
    refresh_chance: [1.0, 1.0, 0.6, 0.3, 0.1][rng.below(5)],
  }

  var market = Market(settings, seed)
  market.snapshots(count)
}

test "a bad price of 0 is got over even if the contracts that the encoder samples aren't quoted" {
  var clean = straight.snapshots(1)
  for edit snapshot in clean {
    for i, edit quote in snapshot.quotes {
      if i % 31 == 0 { (quote.bid, quote.ask) = (none, none) }
    }
  }

  expect cost(with_bad_price(clean, 1, 0), skipped: 100) <= 1.15 * cost(clean, skipped: 100)
}

// That isn't promised of every market, and can take far longer if snapshots repeat.
test "in these 60 markets, one bad underlying price costs at most 15% more after 100 snapshots" {
  set_time_limit(120s)
  var rng = random.new(each(0..60))
  clean = drawn_market(edit rng, 220)
  (at, price) = draw_bad_price(edit rng, clean)
  spoiled = with_bad_price(clean, at, price)
  expect cost(spoiled, at + 100) <= 1.15 * cost(clean, at + 100)
}
