// The plain version keeps 17 boundaries as ordinary numbers.
type PlainDistribution { bounds: List<Int> = List.filled_by(17, k => 2048 * k), seen: Int = 0 }

fn PlainDistribution.learn(edit self, symbol: Int) {
  var divisor = 4
  while divisor <= @seen + 2 and divisor < 128 { divisor *= 2 }
  for k in 0..=16 {
    target = if k <= symbol { k } else { 32768 - (16 - k) }
    @bounds[k] += (target - @bounds[k]).floor_div(divisor)
  }

  @seen += 1
}

test "a distribution matches the plain version" (runs: List<(Symbol, u8)>) {
  var fast = Distribution(), plain = PlainDistribution {}
  for (symbol, repeats) in runs {
    for _ in 0..=Int(repeats) {
      fast.learn(symbol)
      plain.learn(symbol)
    }

    for k in 0..16 {
      (start, end) = (plain.bounds[k], plain.bounds[k + 1])
      expect start < end
      expect fast.span(k) == Span { start: u16(start), size: u16(end - start) }
      expect fast.symbol_at(start) == k and fast.symbol_at(end - 1) == k
    }
  }
}

test "a symbol that always comes takes nearly every slot, and leaves the others one each" {
  favorite = each(0, 7, 15)
  var odds = Distribution()
  for _ in 0..3000 { odds.learn(favorite) }
  expect odds.span(favorite).size > 32_600
  for symbol in 0..16 { expect odds.span(symbol).size >= 1 }
}
