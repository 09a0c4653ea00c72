# optiongrid
A lossless coder for snapshots of option prices. It turns each snapshot into a small frame, and replays frames at tens of millions of quotes a second. Every quote comes back exactly, even if it's missing, crossed or absurd.

Add it to a program with `stet add DIR market/optiongrid`, where DIR is this folder.

```stet
import market/optiongrid { Contract, Decoder, Encoder, Quote, Snapshot }

fn main() {
  call = Contract { expiry: 20270319, strike: 50_000, right: :call }
  put = Contract { ..call, right: :put }

  var encoder = Encoder(), recording = List<u8>()
  for move in [0, 10, 4] {
    quotes: List<Quote> = [
      Quote { contract: call, bid: 750 + move / 2, ask: 754 + move / 2 },
      Quote { contract: put, bid: none, ask: 760 - move / 2 },
    ]

    recording.extend(encoder.encode(Snapshot { underlying: 50_000 + move, quotes }))
  }

  var decoder = Decoder()
  for frame in optiongrid.split_frames(recording) {
    snapshot = decoder.decode(frame)
    if snapshot.quotes[0].bid is some(bid) { Console.print("{bid}") }  // 750, 755, 752
  }
}
```

A snapshot has a quote for every listed contract. To list or expire a contract, just add it or leave it out. Prices are Ints in whole price steps, so if the step is 5 cents, $1.25 is 25. The quotes have to be in order of expiry, then strike, then call before put, which `quotes.sort_by(quote => quote.contract.sort_key())` does.

| Call | What it does |
|-|-|
| `encoder.encode(snapshot)` | Returns a frame. It fails with `OutOfOrder` if a contract is out of order or repeated. |
| `decoder.decode(frame)` | Returns the snapshot. Each frame builds on the last, so it fails with `BadFrame` if one is damaged, skipped or repeated. |
| `encoder.restart()` | Makes the next frame a key frame, as the first one is. Decoding can start at any key frame, to seek or to recover from damage. |
| `is_key_frame(frame)` | Says whether decoding can start there. |
| `split_frames(recording)` | Splits frames that were stored end to end. |
| `frame_size(bytes)` | Says where a stream's next frame ends, once all of it has come. |

demo/main.stet records a made-up market and replays it from the middle. To build and run it: `stet build demo/main.stet -o tmp/demo && tmp/demo`.

## How it works
1. A frame begins with the underlying's move. Each contract multiplies that by the sensitivity that it has learned (coder/track.stet).
2. That forecast is corrected by the errors just seen at lower strikes and in the paired contract (coder/neighbors.stet).
3. A new contract starts from the prices and sensitivity of its nearest quoted strike (coder/nearest.stet).
4. The difference from the forecast is entropy coded, with odds that adapt (coder/residuals.stet).

The coder uses no floats. The frame's layout is at the top of optiongrid.stet and coder/framing.stet.

## Size and speed
These are from demo/bench.stet, on one core of an AMD EPYC server. A quote is a bid and an ask. The markets are simulated, and the coder hasn't been tried on an exchange's data.

| Market | Contracts | Bits a quote | Million quotes encoded a second | Decoded |
|-|-:|-:|-:|-:|
| Every quote is refreshed each time | 4,000 | 1.8 | 20 | 20 |
| A tenth are | 4,000 | 0.7 | 38 | 47 |
| Large moves and noisy quotes | 4,000 | 4.0 | 17 | 17 |
| Just the first ten snapshots | 1,000,000 | 4.1 | 14 | 14 |

## What's proved
- No bytes and no prices make the package panic, short of running out of memory.
- A frame adds at most one contract to the grid for each of its bytes.
- The encoder accepts every snapshot that's in order, and one that it refuses leaves it as it was.
- A frame that's refused leaves the decoder as it was, unless it's `:malformed`. Then the decoder waits for a key frame.
- When one ordered list of contracts replaces another, each contract that stays keeps its prices and all that was learned about it.
- Three pieces of the round trip: a difference's code gives the number back, the prices that are kept give the quote back, and one step of the entropy decoder undoes the encoder's.

## What's only tested
- The whole round trip, on generated snapshots, extreme prices, simulated markets and grids of a million contracts.
- The choice of the nearest strike, and the learning of odds, against plain versions.
- That snapshots out of order, and damaged or misplaced frames, are refused. Frames have a 32-bit checksum, which misses about one random change in four billion, and doesn't stop forgery.
- That the move, the neighbors and the pair each improve the forecast, and that an absurd quote costs little more than its own bits.
