import ../recordings/pins { Pin }

type Symbol = u16 where it < symbol_count

fn Odds.span(self, context: Context, symbol: u16) -> (Int, Int) {
  (starts, spares) = @spans([context; lane_count], [symbol; lane_count])
  (starts[0], starts[0] + spares[0] + 1)
}

fn Odds.show(edit self, context: Context, symbol: Symbol, rows: Size) {
  for _ in 0..rows {
    @learn([context; lane_count], [symbol; lane_count], lane_count)
  }
}

test "the symbols share out every slot, and each is found from its own" (
  runs: List<(Bool, Symbol, u8)>,
) {
  var odds = Odds()
  for (is_last, symbol, rows) in runs {
    odds.show(if is_last { 31 } else { 0 }, symbol, rows)
  }

  context: Context = each(0, 7, 31)
  var next = 0
  for symbol in 0..symbol_count {
    (start, end) = odds.span(context, u16(symbol))
    expect start == next and start < end
    next = end

    found =
      odds.find([context; lane_count], row(k => 16 * u16(if k == 0 { start } else { end - 1 })))
    expect found.symbols == [u16(symbol); lane_count]
    expect (found.sizes[0], found.offsets[0]) == (end - start, 0)
    expect (found.sizes[1], found.offsets[1]) == (end - start, end - start - 1)
  }

  expect next == slot_count
}

test "a symbol that always comes takes nearly every slot, in its context alone" {
  favorite: Symbol = each(0, 6, 13)
  var odds = Odds()
  odds.show(3, favorite, 5000)
  (start, end) = odds.span(3, favorite)
  expect end - start > 4060
  expect odds.span(4, favorite) == Odds().span(4, favorite)
}

test "old counts fade, and never come near overflowing" {
  var odds = Odds()
  for symbol in [u16(2), 5] {
    for _ in 0..400 {
      odds.show(0, symbol, 200)
      expect totals_of(odds.counts)[0] < 5000
    }
  }

  (start, end) = odds.span(0, 5)
  expect end - start > 4060
}

// The package's own pinned recordings are too short to reach the longest period.
test "which rows are counted hasn't changed, since it's part of the format" {
  var odds = Odds()
  for i in 0..80_000 { odds.show(0, u16(i * i % 101 % symbol_count), 1) }
  expect odds.span(0, 5) == (1431, 1759)
}

test "the odds through a long recording haven't changed, since they're part of the format" {
  var pin = Pin(), odds = Odds()
  for _ in 0..3000 {
    // A few contexts get most of the symbols, so that their counts are often halved.
    contexts: Row<Context> = row(_ => u16(pin.draw(5).abs() % context_count))
    symbols = row(_ => u16(pin.draw(4).abs() % symbol_count))
    (starts, spares) = odds.spans(contexts, symbols)
    for k in 0..lane_count { pin.add([starts[k], spares[k]]) }

    lanes = pin.below(lane_count + 1)
    for _ in 0..50 { odds.learn(contexts, symbols, lanes) }
  }

  expect pin.checksum == 4_136_234_470
}

// A long recording seldom lands on these limits exactly, so the pins above would miss a slip by
// one.
test "counts are halved just when they pass 2,000, and a batch ends at 2,048" {
  (before, after) = each((u16(1999), u16(2000)), (2000, 1000))
  var odds = Odds { counted: 20_000 }
  odds.counts[4][0] = before
  odds.learn([0; lane_count], [4; lane_count], 1)
  expect odds.counts[4][0] == after and odds.batch_left == 2048
}
