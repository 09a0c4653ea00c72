import random

fn call(strike: Int, expiry: Int = 1) -> Contract { Contract { expiry, strike, right: :call } }
fn put(strike: Int, expiry: Int = 1) -> Contract { Contract { expiry, strike, right: :put } }

fn book_of(take contracts: List<Contract>) -> Book {
  var book = Book()
  book.relist(contracts)
  book
}

// Shows the book one bid as an escape, with an ask two steps higher, and returns its forecast.
fn Book.show(edit self, contract: Contract, bid: Int?) -> Forecast {
  var forecasts = List<Forecast>()
  @settle([@contracts.find(contract) else panic("it's listed")], true, (_, forecast) => {
    forecasts.push(forecast)
    forecast.last.after(Quote { contract, bid, ask: bid.map(price => price + 2) })
  })

  forecasts[0]
}

fn Book.entries(self) -> List<(Quote, Supplement, Track)> {
  List.filled_by(@quotes.size, i => (@quotes[i], @supplements[i], track_at(@tracks, i)))
}

// Checks a relisting against the plain way of doing it.
fn Book.check_relist(edit self, after: List<Contract>) {
  known = Map.of(@entries(), entry => (entry.0.contract, entry))
  @relist(after)
  expect @contracts == after
  expect @entries()
    == after.map(contract => known.get(contract) else (Quote { contract }, Supplement {}, Track {}))
}

test "contracts that stay keep their quotes and tracks, whatever comes and goes" (
  entries: List<(Quote, Supplement, Track, Bool, Bool)>,
) {
  known = Map.of(entries.filter(entry => entry.3), entry => (entry.0.contract, entry))
  var book = book_of(known.keys().sorted_by(c => c.sort_key()))
  for i in 0..book.contracts.size {
    entry = known[book.contracts[i]]
    (book.quotes[i], book.supplements[i]) = (entry.0, entry.1)
    set_track(edit book.tracks, i, entry.2)
  }

  wanted = Set.of(entries.filter(entry => entry.4).map(entry => entry.0.contract))
  book.check_relist(wanted.keys().sorted_by(c => c.sort_key()))
}

test "tracks follow their contracts from lane to lane, as a grid grows and shrinks" {
  var rng = random.new(1), book = Book()
  for (count, chance) in [
    (100, 1.0),
    (300, 0.99),
    (300, 0.99),
    (2500, 0.9),
    (2500, 0.999),
    (70, 0.5),
  ] {
    book.check_relist(List.filled_by(count, i => call(i)).filter(_ => rng.chance(chance)))
    for i in 0..book.contracts.size {
      number = rng.between(1, 30_000)
      track = Track {
        pending: i16(number),
        sensitivity: i32(number),
        evidence: u32(number),
        remainder: i16(number),
        usual_miss: u16(number),
        excess: i16(number),
        spread_miss: u16(number),
      }

      set_track(edit book.tracks, i, track)
    }
  }
}

test "a new contract starts from its nearest quoted strike, and from the lower in a tie" {
  (strike, start) = each((80, 900), (99, 900), (100, 900), (101, 300), (120, 300))
  others = [call(90), call(98), put(100), call(110), call(100, expiry: 2)]
  var book = book_of((others[..] + [call(strike)]).sorted_by(contract => contract.sort_key()))
  for (contract, bid) in [
    (call(90), 900),
    (call(98), 600),
    (put(100), 77),
    (call(110), 300),
    (call(100, expiry: 2), 5),
  ] {
    _ = book.show(contract, bid)
  }

  _ = book.show(call(98), none)
  forecast = book.show(call(strike), 1)
  expect forecast.is_new and forecast.last == Prices { sides: :neither, bid: start, spread: 2 }
}

test "a lower strike counts if this snapshot quotes it, and a higher one if the last did" {
  var book = book_of([call(80), call(90), call(91), call(92), call(98), call(99), call(110)])
  _ = book.show(call(90), 900)
  _ = book.show(call(92), 800)
  _ = book.show(call(110), 300)

  // In one snapshot, 90 and 92 lose their quotes, and four strikes get their first.
  bids: [Int?] = [1000, none, 850, none, 600, 550]
  var starts = List<Int>()
  book.settle([0, 1, 2, 3, 4, 5], true, (at, forecast) => {
    if forecast.is_new { starts.push(forecast.last.bid) }
    forecast.last.after(Quote { contract: call(0), bid: bids[at] })
  })

  expect starts == [900, 800, 850, 600]
}

test "a new contract inherits its neighbor's sensitivity and pending move" {
  var book = book_of([call(95), call(100)])
  expect book.show(call(100), 500).last.bid == 0
  set_track(edit book.tracks, 1, Track { pending: 40, sensitivity: 3 << 14, evidence: 800 })
  expect book.show(call(95), 600).drift == 30 * residuals.one_step
  expect track_at(book.tracks, 0) == Track { sensitivity: 3 << 14, evidence: 100 }
}

test "a contract with no quote keeps its last prices and its pending move" {
  var book = book_of([call(100)])
  _ = book.show(call(100), 500)
  book.apply(Changes { bid: [7; lane_count], ask: [8; lane_count] }, 0, 0)
  set_track(edit book.tracks, 0, Track { pending: 4, sensitivity: 1 << 16 })
  _ = book.show(call(100), none)

  forecast = book.show(call(100), 511)
  expect forecast.last == Prices { sides: :neither, bid: 507, spread: 3 }
  expect forecast.drift == 4 * residuals.one_step and not forecast.is_new
}

test "an escape is learned from, unless a side has come or gone" {
  stays = each(true, false)
  var book = book_of([call(100)])
  _ = book.show(call(100), 500)
  _ = book.show(call(100), if stays { 500 } else { none })
  set_track(edit book.tracks, 0, Track { pending: 4000 })
  _ = book.show(call(100), 3500)
  expect track_at(book.tracks, 0).sensitivity == if stays { 3 << 14 } else { 0 }
}
