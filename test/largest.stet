// Round-trips the hardest grids of a million contracts, with and without a limit. A search that
// took quadratic time would never finish here.

import optiongrid { Contract, Decoder, Encoder, Quote, Snapshot, TooLarge }
import random

const contract_count = 1_000_000

fn main() {
  var rng = random.new(1), encoder = Encoder(), limited = Encoder(), decoder = Decoder()
  snapshots = [
    ("nothing is quoted", grid(0, _ => none)),
    (
      "only the last strike is quoted",
      grid(0, i => if i == contract_count - 1 { 5 } else { none }),
    ),
    ("every other contract is new", grid(1, i => i)),
    ("the prices are noise", grid(1, _ => Int.wrap(rng.next()))),
    ("the prices are other noise", grid(1, _ => Int.wrap(rng.next()))),
    ("everything has expired", Snapshot {}),
  ]

  for (name, snapshot) in snapshots {
    start = Clock.monotonic()
    frame = encoder.encode(snapshot)
    if decoder.decode(frame) != snapshot { panic("a snapshot wasn't restored") }
    Console.print("{name}: {frame.size.with_commas()} bytes in {Clock.monotonic() - start}")
    check_limits(edit limited, snapshot, frame)
  }
}

fn check_limits(edit encoder: Encoder, snapshot: Snapshot, frame: [u8]) {
  _ = encoder.encode_within(snapshot, frame.size - 1) catch TooLarge(refusal) {
    if refusal.size != frame.size { panic("a refusal has the wrong size") }
    if encoder.encode_within(snapshot, frame.size) != frame { panic("a limit changed a frame") }
    return
  }

  panic("a frame over its limit wasn't refused")
}

// The odd strikes are moved up by `shift`.
fn grid(shift: Int, bid_at: fn(Int) -> Int?) -> Snapshot {
  quotes = List.filled_by(contract_count, i => {
    contract = Contract { expiry: 1, strike: 10 * i + i % 2 * shift, right: :call }
    Quote { contract, bid: bid_at(i), ask: bid_at(i) }
  })

  Snapshot { underlying: 100, quotes }
}
