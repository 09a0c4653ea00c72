import random

// A writer's chain and a reader's.
type Ends { writing: Chain = Chain(), reading: Chain = Chain() }

// Checks that the quotes are read back, and that both ends have learned the same things.
fn Ends.send(edit self, given: [Quote], move: i16, is_wild: Bool = false) -> (Pace, Size) {
  contracts = given.map(quote => quote.contract)
  @writing.relist(contracts)
  @reading.relist(contracts)
  changes = @writing.changes_to(given) else panic("they were just listed")
  var stream = List<u8>()
  pace = @writing.write(given, changes, move, edit stream, is_wild)
  @reading.read(stream, pace, move)
  expect @reading.book.quotes == given
  expect @reading == @writing
  (pace, stream.size)
}

fn quotes_of(count: Size, bid_at: fn(Int) -> Int) -> List<Quote> {
  List.filled_by(count, i => {
    bid = bid_at(i)
    Quote { contract: Contract { expiry: 1, strike: i, right: :call }, bid, ask: bid + 2 }
  })
}

test "quotes are read back from every lane, at every pace and scale" {
  is_wild = each(false, true)
  var rng = random.new(1), ends = Ends {}
  var given = quotes_of(each(1, 63, 131, 2101), i => 1000 + i)
  for scale in [1, 5, 300, 40_000] {
    for chance in [1.0, 0.5, 0.25, 0.05, 0.0] {
      for edit quote in given {
        if rng.chance(chance) {
          bid = (quote.bid else 0) + rng.between(-scale, scale)
          quote.bid = if rng.chance(0.05) { none } else { bid }
          quote.ask = if rng.chance(0.05) { none } else { bid + rng.below(4) }
        }
      }

      _ = ends.send(given, i16(rng.between(-9, 9)), is_wild)
    }
  }
}

test "the pace follows the share of quotes that have changed" {
  (changed, pace) = each((0, Pace.still), (1, :quiet), (11, :slow), (21, :brisk), (37, :busy))
  var ends = Ends {}
  _ = ends.send(quotes_of(60, _ => 5), 0)
  expect ends.send(quotes_of(60, i => 5 + Int(i < changed)), 0).0 == pace
}

test "only the third format has a wild pace" {
  var ends = Ends {}, stream = List<u8>(), older = Chain(:second)
  given = quotes_of(3, _ => 5)
  ends.writing.relist(given.map(quote => quote.contract))
  older.relist(ends.writing.book.contracts)
  changes = ends.writing.changes_to(given) else panic("they were just listed")
  expect ends.writing.write(given, changes, 0, edit stream, is_wild: true) == :wild
  expect older.read(stream, :wild, 0) fails InvalidStream {}
}

test "a snapshot with no changes takes no bytes, and its move isn't lost" {
  var held = Ends {}, direct = Ends {}
  _ = held.send(quotes_of(3, _ => 5), 0)
  _ = direct.send(quotes_of(3, _ => 5), 0)
  expect held.send(quotes_of(3, _ => 5), 7) == (:still, 0)
  _ = held.send(quotes_of(3, _ => 9), 1)
  _ = direct.send(quotes_of(3, _ => 9), 8)
  expect held == direct
}

test "bytes that are left over are refused" {
  var ends = Ends {}, stream = List<u8>()
  _ = ends.send(quotes_of(3, _ => 5), 0)

  // These have no changes, no escapes, and only escapes.
  bid = each(5, 6, 1 << 40)
  given = quotes_of(3, _ => bid)
  changes = ends.writing.changes_to(given) else panic("they're the same contracts")
  pace = ends.writing.write(given, changes, 0, edit stream)
  expect ends.reading.read(stream + [0], pace, 0) fails InvalidStream {}
}
