import random
import ../coder/residuals { one_step }

fn call(strike: Int, expiry: Int = 1) -> Contract { Contract { expiry, strike, right: :call } }
fn put(strike: Int, expiry: Int = 1) -> Contract { Contract { expiry, strike, right: :put } }

fn grid_of(take contracts: List<Contract>) -> Grid {
  var grid = Grid()
  grid.relist(contracts)
  grid
}

// Shows the grid these bids, each with an ask two steps higher, and returns its forecasts of them.
fn Grid.show(edit self, move: Move, bids: [Int?]) -> List<Forecast> {
  var forecasts = List<Forecast>()
  @advance(move, (i, forecast) => {
    forecasts.push(forecast)
    bid = bids[i] else return Prices { ..forecast.last, sides: :neither }
    Prices { sides: :both, bid, spread: 2 }
  })

  forecasts
}

// The forecast's change, to the nearest step.
fn steps(forecast: Forecast) -> Int { (forecast.drift + one_step / 2).floor_div(one_step) }

// A call that gains 3 steps for every 4 of the underlying, and a put in another expiry that
// loses 1. They end where they began.
fn trained_grid() -> Grid {
  var grid = grid_of([call(100), put(100, expiry: 2)]), price = 0
  _ = grid.show(0, [500, 500])
  for _ in 0..10 {
    for move in [8, -20, 4, 24, -16] {
      price += move
      _ = grid.show(move, [500 + price * 3 / 4, 500 - price / 4])
    }
  }

  grid
}

test "each contract learns its own sensitivity" {
  var grid = trained_grid()
  expect grid.show(40, [530, 490]).map(steps) == [30, -10]
}

test "a quote that was stale or missing catches up with every move since" {
  var grid = trained_grid()
  _ = grid.show(12, [500, none])
  _ = grid.show(20, [500, none])
  expect grid.show(8, [530, 490]).map(steps) == [30, -10]
}

test "contracts that stay keep their tracks, whatever comes and goes" (
  entries: List<(Contract, SerialTrack, Bool, Bool)>,
) {
  known = Map.of(entries.filter(entry => entry.2), entry => (entry.0, entry.1))
  before = known.keys().sorted_by(c => c.sort_key())
  wanted = Set.of(entries.filter(entry => entry.3).map(entry => entry.0))
  after = wanted.keys().sorted_by(c => c.sort_key())

  var grid = Grid { contracts: before, tracks: before.map(contract => known[contract]) }
  grid.relist(after)
  expect grid.contracts == after
  expect grid.tracks == after.map(contract => known.get(contract) else SerialTrack {})
}

test "a jump that neighboring strikes have just made is expected, but only in their expiry" {
  contracts = List.filled_by(20, k => call(k)) + [call(0, expiry: 2)]
  var grid = grid_of(contracts)
  _ = grid.show(0, List.filled(21, 500))
  for round in 1..=60 { _ = grid.show(0, List.filled(21, 500 + round % 2 * 2)) }

  forecasts = grid.show(0, List.filled(21, 502)).map(steps)
  expect forecasts[0] == 0 and forecasts[20] == 0
  expect forecasts[5..20].all(change => change == 2)
}

test "a put is expected to make the jump that its own call has just made" {
  // Each strike jumps by its own amount, so the neighbors are no help.
  var grid = grid_of(List.filled_by(40, i => if i % 2 == 0 { call(i / 2) } else { put(i / 2) }))
  var rng = random.new(1), jumps = List<Int>(), forecasts = List<Forecast>()
  var bids: List<Int?> = List.filled(40, 500)
  for _ in 0..150 {
    jumps = List.filled_by(20, _ => rng.between(1, 3) * if rng.chance(0.5) { 1 } else { -1 })
    bids = List.filled_by(40, i => bids[i].map(bid => bid + jumps[i / 2]))
    forecasts = grid.show(0, bids)
  }

  expect List.filled_by(20, k => steps(forecasts[2 * k + 1])) == jumps
}

test "a jumpy contract gets a wider scale than a steady one, and an idle one another context" {
  var grid = grid_of([call(1, expiry: 1), call(1, expiry: 2), call(1, expiry: 3)])
  for round in 0..40 {
    _ = grid.show(0, [500, 500 + round % 2, 500 + round % 2 * 30])
  }

  [idle, steady, jumpy] = grid.show(0, [500, 500, 500]) else panic("there are three contracts")
  expect steady.scale < one_step and jumpy.scale > 10 * one_step
  expect idle.context != steady.context
}

test "a new contract starts from its nearest quoted strike, and from the lower in a tie" {
  var grid = grid_of([call(90), call(100), put(100), call(110)])
  _ = grid.show(0, [900, none, 77, 300])

  // A lower strike has this snapshot's price, and a higher one the last's.
  (strike, start) = each((80, 900), (99, 901), (100, 901), (101, 300), (120, 301))
  others = [call(90), put(100), call(110)]
  contracts = (others[..] + [call(strike)]).sorted_by(contract => contract.sort_key())
  grid.relist(contracts)
  bids = Map.of_pairs([(call(90), 901), (put(100), 77), (call(110), 301)])
  forecasts = grid.show(0, contracts.map(contract => bids.get(contract)))
  forecast = forecasts[contracts.find(call(strike)) else panic("it was listed")]
  expect forecast.is_new and forecast.last.bid == start
}

test "a new contract inherits its neighbor's sensitivity, and takes each move once" {
  var grid = trained_grid()
  grid.relist([call(95), call(100), put(100, expiry: 2), put(105, expiry: 2)])
  first = grid.show(40, [600, 530, 490, 700])
  expect (first[0].last.bid, steps(first[0])) == (500, 30)
  expect (first[3].last.bid, steps(first[3])) == (490, 0)
  expect grid.show(-20, [585, 515, 495, 705]).map(steps) == [-15, -15, 5, 5]
}

test "new contracts and their wild prices don't change the others' forecasts" {
  var plain = trained_grid(), grown = trained_grid()
  grown.relist([call(95), call(100), put(90, expiry: 2), put(100, expiry: 2)])
  expected = plain.show(40, [530, 490])
  forecasts = grown.show(40, [1 << 50, 530, -9, 490])
  expect [forecasts[1].drift, forecasts[3].drift] == expected.map(forecast => forecast.drift)
}
