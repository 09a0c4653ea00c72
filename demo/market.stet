// A made-up market for the demo, the speed checks and the tests. A fund trades near $500, and its
// options are priced in cents by Black-Scholes, with a volatility smile that wanders.

import optiongrid { Contract, Quote, Right, Snapshot }
import random

pub data Settings {
  expiries: Size = 20,
  strikes: Size = 100,

  // These are standard deviations, from one snapshot to the next.
  price_shock: F64 = 5.0,  // The underlying's, in cents.
  volatility_shock: F64 = 0.0001,
  quote_noise: F64 = 0.15,  // Each quote's own, in cents.

  // How likely a quote is to be refreshed in a snapshot.
  refresh_chance: F64 = 1.0,

  // The nearest expiry is replaced by a later one, this many snapshots apart.
  roll_period: Int = 250,
}

const strike_gap = 200
const days_between_expiries = 14

pub type Market {
  pub settings: Settings,
  rng: random.Rng,
  count: Int = 0,
  price: F64 = 50_000.0,
  volatility: F64 = 0.2,
  skew: F64 = -0.3,
  listed: Map<Contract, Quote> = Map(),
}

pub fn Market.new(settings: Settings = Settings {}, seed: Int = 1) -> Market {
  Market { settings, rng: random.new(seed) }
}

pub fn Market.snapshots(edit self, count: Size) -> List<Snapshot> {
  List.filled_by(count, _ => @next_snapshot())
}

pub fn Market.next_snapshot(edit self) -> Snapshot {
  @price += @settings.price_shock * @rng.normal()
  @volatility += @settings.volatility_shock * @rng.normal()
  @skew += 3.0 * @settings.volatility_shock * @rng.normal()
  rolls = @count / @settings.roll_period
  @count += 1

  // The listed strikes follow the price.
  lowest = (whole(@price) / strike_gap - @settings.strikes / 2) * strike_gap
  var quotes = List<Quote>()
  for term in 1..=@settings.expiries {
    years = F64(term * days_between_expiries) / 365.0
    for k in 0..@settings.strikes {
      for right in Right.all {
        expiry = (rolls + term) * days_between_expiries
        quotes.push(@quote(Contract { expiry, strike: lowest + k * strike_gap, right }, years))
      }
    }
  }

  Snapshot { underlying: whole(@price.round()), quotes }
}

fn Market.quote(edit self, contract: Contract, years: F64) -> Quote {
  if @listed.get(contract) is some(last) and not @rng.chance(@settings.refresh_chance) {
    return last
  }

  value = @fair_value(contract, years) + @settings.quote_noise * @rng.normal()
  margin = 0.5 + 0.001 * value
  bid = whole((value - margin).floor())
  quote = Quote {
    contract,
    bid: if bid > 0 { bid } else { none },
    ask: whole((value + margin).ceil()),
  }

  @listed[contract] = quote
  quote
}

fn Market.fair_value(self, contract: Contract, years: F64) -> F64 {
  strike = F64(contract.strike)
  distance = (strike / @price).ln()
  deviation = (@volatility + @skew * distance + distance * distance) * years.sqrt()
  d = deviation / 2.0 - distance / deviation
  call = @price * normal_below(d) - strike * normal_below(d - deviation)
  if contract.right == :call { call } else { call - @price + strike }
}

// The normal distribution function, to within 0.0002.
fn normal_below(x: F64) -> F64 { 1.0 / (1.0 + (-1.5976 * x - 0.070566 * x * x * x).exp()) }

fn whole(x: F64) -> Int { x.to_int() else panic("the market's prices are finite") }
