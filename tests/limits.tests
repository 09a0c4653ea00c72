// Snapshots that are offered with a limit on the size of their frames.

import optiongrid {
  Contract, Decoder, Encoder, OutOfOrder, Quote, Snapshot, TooLarge, is_key_frame,
}
import random
import ../demo/market { Market }
import ../recordings/drawn
import ../samples/junk { with_junk_prices }
import ./helpers { decode_all, key_positions }

fn pair_at(time: Int?) -> Snapshot {
  call = Contract { expiry: 20270319, strike: 50_000, right: :call }
  quotes: List<Quote> = [
    Quote { contract: call, bid: 750, ask: 754 },
    Quote { contract: Contract { ..call, right: :put }, bid: 756, ask: 760 },
  ]

  Snapshot { underlying: 50_000, quotes, time }
}

// The frame that this encoder would give next without a limit.
fn unlimited(take encoder: Encoder, snapshot: Snapshot) -> List<u8> { encoder.encode(snapshot) }

fn expect_too_large(edit encoder: Encoder, snapshot: Snapshot, size: Size, limit: Int) {
  expect encoder.encode_within(snapshot, limit) fails TooLarge { size, limit }
}

test "a first frame that just fits is accepted, and one byte less refuses it" {
  frame = unlimited(Encoder(), pair_at(1234))
  var roomy = Encoder(), tight = Encoder()
  expect roomy.encode_within(pair_at(1234), each(frame.size, Int.max_value())) == frame
  expect_too_large(edit tight, pair_at(1234), frame.size, frame.size - 1)
}

test "a market's frames are the same with exact limits on all of them, or on every other one" {
  set_time_limit(120s)
  stride = each(1, 2)
  var market = Market(), plain = Encoder(), limited = Encoder()
  for i in 0..300 {
    snapshot = market.next_snapshot()
    frame = plain.encode(snapshot)
    if i % stride == 0 {
      expect limited.encode_within(snapshot, frame.size) == frame
    } else {
      expect limited.encode(snapshot) == frame
    }
  }
}

test "junk prices are refused, and the recording carries on as if they'd never been offered" {
  set_time_limit(120s)
  var market = Market(), plain = Encoder(), limited = Encoder(), decoder = Decoder()
  for i, snapshot in market.snapshots(140) {
    frame = limited.encode_within(snapshot, 30_000)
    expect frame == plain.encode(snapshot)
    expect decoder.decode(frame) == snapshot
    if i == 99 {
      junk = with_junk_prices(snapshot)
      size = unlimited(plain, junk).size
      expect junk.quotes.size == 4000 and size > 60_000
      expect_too_large(edit limited, junk, size, 30_000)
    }
  }
}

test "once junk has been accepted, good snapshots are refused until a restart" {
  set_time_limit(120s)
  var market = Market(), encoder = Encoder()
  var accepted = market.snapshots(100)
  accepted.push(with_junk_prices(market.next_snapshot()))
  var frames = accepted.map(snapshot => encoder.encode(snapshot))

  later = market.snapshots(2)
  for snapshot in later {
    size = unlimited(encoder, snapshot).size
    expect size > 60_000
    expect_too_large(edit encoder, snapshot, size, 30_000)
  }

  encoder.restart()
  frames.push(encoder.encode_within(later[1], 30_000))
  accepted.push(later[1])
  expect is_key_frame(frames[101]) and frames[101].size == 9572
  expect decode_all(frames) == accepted
}

test "an empty snapshot needs a limit of 6" {
  var roomy = Encoder(), tight = Encoder()
  expect roomy.encode_within(Snapshot {}, 6).size == 6
  expect_too_large(edit tight, Snapshot {}, 6, each(5, 0, -1, Int.min_value()))
}

test "a snapshot that's out of order is refused for that, whatever the limit" {
  quote = pair_at(none).quotes[0]
  repeated = Snapshot { quotes: [quote, quote] }
  var encoder = Encoder()
  expect encoder.encode_within(repeated, each(0, 1_000_000)) fails OutOfOrder { position: 1 }
}

test "a limit doesn't move the key frames of a period" {
  times: List<Int?> = [-1, 0, 99, none, 100, 350, 299, 250]
  snapshots = times.map(time => pair_at(time))
  var encoder = Encoder.with_period(100)
  frames = snapshots.map(snapshot => encoder.encode_within(snapshot, 1000))
  expect decode_all(frames) == snapshots
  expect key_positions(frames) == [0, 1, 4, 5, 6]
}

test "a key frame that's refused is still due in its interval, and not in the old one" {
  var encoder = Encoder.with_period(100)
  _ = encoder.encode(pair_at(10))
  expect encoder.encode_within(pair_at(110), 0) fails TooLarge { .. }
  time = each(20, 120)
  expect is_key_frame(encoder.encode(pair_at(time))) == (time == 120)
}

test "a restart outlasts a refusal" {
  var encoder = Encoder()
  _ = encoder.encode(pair_at(10))
  encoder.restart()
  expect encoder.encode_within(pair_at(20), 0) fails TooLarge { .. }
  expect is_key_frame(encoder.encode(pair_at(30)))
}

// The plain encoder has no limits, and is only given the snapshots that fit.
test "any limits give the frames that the accepted snapshots get by themselves" (seed: Int) {
  var rng = random.new(seed), plain = each(Encoder(), Encoder.with_period(20))
  var limited = copy plain, decoder = Decoder()
  for snapshot in drawn.with_times(seed, drawn.snapshots(seed, 4, 40)) {
    if rng.chance(0.05) {
      plain.restart()
      limited.restart()
    }

    size = unlimited(plain, snapshot).size
    limit = if rng.chance(0.2) { Int.wrap(rng.next()) } else { size + rng.between(-1, 1) }
    if size > limit {
      expect_too_large(edit limited, snapshot, size, limit)
    } else {
      frame = limited.encode_within(snapshot, limit)
      expect frame == plain.encode(snapshot)
      expect decoder.decode(frame) == snapshot
    }
  }
}
