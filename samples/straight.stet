// A made-up market that follows its underlying exactly, so that it costs almost nothing once each
// contract's sensitivity has been learned. At a scale of 1, the underlying moves by 100 steps each
// time, and the quotes by 20 to 80.

import optiongrid { Contract, Quote, Snapshot }

const levels = [0, 1, 2, 1, 2, 1]

pub fn snapshots(scale: Int, count: Size = 300) -> List<Snapshot> {
  List.filled_by(count, i => snapshot_at(scale * levels[i % levels.size]))
}

fn snapshot_at(level: Int) -> Snapshot {
  var quotes = List<Quote>()
  for strike in 1..=500 {
    slope = 20 + strike / 10
    call = Contract { expiry: 1, strike, right: :call }
    quotes.push(quote(call, 50_000 + slope * level))
    quotes.push(quote(Contract { ..call, right: :put }, 50_000 - (100 - slope) * level))
  }

  Snapshot { underlying: 100_000 + 100 * level, quotes }
}

fn quote(contract: Contract, bid: Int) -> Quote { Quote { contract, bid, ask: bid + 4 } }

test "the second snapshot at a scale of 10" {
  second = snapshots(10, 2)[1]
  expect second.underlying == 101_000 and second.quotes.size == 1000
  expect (second.quotes[0].bid, second.quotes[1].bid) == (50_200, 49_200)
}
