# optiongrid
This package records snapshots of option prices, and replays them from any moment. It's for developers who keep whole grids of quotes, as for a backtest. A quote is a bid and an ask, and in a busy market it takes about 2 bits. Every quote comes back exactly, even if it's missing, crossed or absurd.

Add it to a program with `stet add DIR market/optiongrid`, where DIR is this folder.

## Record and replay
This program records four snapshots, asks for the prices as of one time, and then replays those between two times.

```stet
import market/optiongrid { Contract, Encoder, Quote, Recording, Snapshot, Window }

fn main() {
  call = Contract { expiry: 20270319, strike: 50_000, right: :call }

  // These times are in seconds, so a replay can start afresh at each minute.
  var encoder = Encoder.with_period(60), bytes = List<u8>()
  for (time, bid) in [(30, 750), (50, 755), (70, 752), (90, 749)] {
    quotes: List<Quote> = [Quote { contract: call, bid, ask: bid + 4 }]
    bytes.extend(encoder.encode(Snapshot { time, underlying: 48_500 + 2 * bid, quotes }))
  }

  var recording = Recording.open(bytes)
  if recording.as_of(65) is some(answer) {
    if answer.snapshot.quotes[0].bid is some(bid) { Console.print("as of 65: {bid}") }
    if answer.has_gap_after { Console.print("later quotes may have been lost") }
  }

  var window = Window(from: 50, to: 70)
  while recording.next_in(edit window) is some(answer) {
    if answer.snapshot.quotes[0].bid is some(bid) { Console.print("from 50 to 70: {bid}") }
  }
}
```
```output
as of 65: 755
from 50 to 70: 755
from 50 to 70: 752
```

demo/main.stet does the same with a made-up market. Run it with `stet run demo/main.stet`.

## Recording snapshots
A snapshot has a quote for every listed contract, so to list or expire a contract, just add it or leave it out. The quotes have to be in order of expiry, then strike, then call before put, which `quotes.sort_by(quote => quote.contract.sort_key())` does. Prices are Ints in whole price steps, so if the step is 5 cents, $1.25 is 25.

A snapshot may have the underlying's price, in any steps, and the quotes take less room if it does. It may also have a time, which is any Int in a unit of your choice. Times may repeat, go backward or be missing.

Each snapshot becomes a *frame* of bytes, and a recording is those frames end to end. Most frames build on the one before. A *key frame* builds on none, so decoding can start there, but it's larger. An encoder's first frame is a key frame, so you can join recordings by appending one to another.

| Call | What it does |
|-|-|
| `Encoder()` | It makes an encoder that writes no more key frames unless it's restarted. |
| `Encoder.with_period(period)` | It makes one that also writes a key frame whenever the time divided by the period, rounded down, differs from that of the last accepted time. It fails with `BadPeriod` if the period is below 1. |
| `encoder.encode(snapshot)` | It returns the frame. If a contract is out of order or repeated, it fails with `OutOfOrder`, and you can carry on with the next snapshot. |
| `encoder.encode_within(snapshot, limit)` | It does the same, but fails with `TooLarge` if the frame would take more than `limit` bytes. |
| `encoder.restart()` | It makes the next frame a key frame. |

## Asking by time
An opened recording answers two questions: what the prices were as of a time, and what they were throughout a `Window` of times. An answer has a `snapshot`, and a warning called `has_gap_after`.

| Call | What it does |
|-|-|
| `Recording.open(bytes)` | It borrows any bytes, without decoding their quotes, and never fails. |
| `recording.as_of(time)` | It returns the snapshot with the greatest time that isn't after this one, or none. In a tie it's the one stored last. |
| `recording.next_in(edit window)` | It returns the next snapshot, in stored order, whose time is in the window, or none at the end. Both of the window's times are included. You can stop early, or ask other questions in between. |
| `recording.earliest()`, `.latest()` | They return its least and greatest times, or none if no snapshot has one. |
| `recording.snapshot_count()` | It counts the snapshots, including those with no time, which neither question gives. |
| `recording.skipped` | It lists the stretches of damaged bytes that were passed over. Each goes from `start` up to `end`, which isn't included. |

The warning says that later quotes may have been lost. It's true if bytes were skipped after its frame, and before the next stored snapshot with a greater time, or before the end if there's none. A window doesn't show that its start was lost, so ask as of its first time, and check that warning.

## Decoding frames in order
A `Decoder` suits frames that arrive one at a time, or that have no times.

```stet
import market/optiongrid { Decoder, Encoder, Snapshot }

fn main() {
  var encoder = Encoder(), bytes = List<u8>()
  for underlying in [50_000, 50_010] { bytes.extend(encoder.encode(Snapshot { underlying })) }

  var decoder = Decoder()
  for frame in optiongrid.split_frames(bytes) {
    if decoder.decode(frame).underlying is some(price) { Console.print("{price}") }
  }
}
```
```output
50000
50010
```

| Call | What it does |
|-|-|
| `decoder.decode(frame)` | It returns the snapshot, or fails with `BadFrame` if the frame is damaged, repeated or not the next one. But an undamaged key frame is always accepted, even if it's a repeat, comes late or follows a gap. |
| `split_frames(bytes)` | It returns a recording's frames, or fails with `BadFrame` unless their sizes add up to the whole of it. |
| `salvage_frames(bytes)` | It returns the `frames` that can be saved and the stretches that were `skipped`, and never fails. `Recording.open` keeps the same frames. |
| `frame_size(bytes)` | It says where a stream's next frame ends, once all of it has come. A damaged size can look like a frame that hasn't all come, so limit how much you'll buffer. |
| `is_key_frame(frame)` | It says whether decoding can start there. |

## Damaged recordings
Opening and salvaging keep each undamaged key frame and the frames that follow on from it. At anything else they skip to the next undamaged key frame, so write key frames often enough that you can afford to lose what's in between.

- A frame that's stored twice counts as damage, unless it's a key frame. So drop repeated messages before you store them.
- Whole frames that are missing just before a key frame, or at the end, aren't noticed.
- A recorder that's killed can leave a frame that looks whole, because the next recorder began with the bytes that it lost. So a frame is skipped if nothing good directly follows it, and an undamaged key frame begins inside it and ends after it. The first such key frame is kept.
- The checksum has 32 bits, and doesn't stop forgery. It misses about one random change in four billion, and random bytes pass for a key frame about once in 10 GB. Such a frame will almost certainly fail as `:malformed`. A decoder then waits for a key frame. A question fails only if it needs that frame, which spoils no later question.

## Limiting a frame's size
If each frame has to fit in a message, give a limit with each snapshot. It's any Int, and counts the whole frame.

```stet
import market/optiongrid { Contract, Encoder, Quote, Snapshot, TooLarge }

const message_size = 24

fn main() {
  call = Contract { expiry: 20270319, strike: 50_000, right: :call }

  var encoder = Encoder()
  for (bid, ask) in [(750, 754), (Int.max_value() / 3, Int.min_value() / 5), (752, 756)] {
    snapshot = Snapshot { quotes: [Quote { contract: call, bid, ask }] }
    frame = encoder.encode_within(snapshot, message_size) catch TooLarge(refusal) {
      Console.print("left out {refusal.size} bytes")
      continue
    }

    Console.print("sending {frame.size} bytes")
  }
}
```
```output
sending 24 bytes
left out 29 bytes
sending 9 bytes
```

You can mix this call with `encode`. A refusal leaves the encoder as it was, so carry on with the next snapshot, or offer the same one with a larger limit. Unlike `encode`, it works on a copy of the encoder, so it needs memory for a second one, and runs at about 70% of the speed.

- Leave room for a key frame, which takes about 9,600 bytes for 4,000 contracts. One that's refused is still due, so a limit that's too small for it goes on refusing snapshots.
- After junk prices have been accepted, or a lasting jump in the underlying, good snapshots may all be too large. So after repeated refusals, call `encoder.restart()`, and the next takes only what a key frame does.

## Size, speed and their limits
These figures are from native builds, on one core of a Xeon server with AVX-512. With only AVX2, the first market decodes at 86 million quotes a second, and the small grid at 7 million. The markets are simulated, and the package hasn't been tried on an exchange's data.

| Market | Contracts | Bits a quote | Million quotes encoded a second | Decoded |
|-|-:|-:|-:|-:|
| Every quote is refreshed each time | 4,000 | 1.8 | 126 | 225 |
| Six in ten are | 4,000 | 2.1 | 126 | 217 |
| A tenth are | 4,000 | 0.8 | 135 | 236 |
| Large moves and noisy quotes | 4,000 | 4.2 | 85 | 137 |
| Moves of 1%, as from day to day | 4,000 | 4.4 | 47 | 66 |
| Just the first ten snapshots | 1,000,000 | 5.1 | 20 | 35 |
| A small grid | 40 | 4.1 | 16 | 26 |
| One pair | 2 | 41 | 5 | 8 |

A question decodes at most from its key frame, so a shorter period gives quicker answers and a larger recording. This is for 10,000 snapshots of 4,000 contracts:

| Snapshots in a period | MB | The slowest question, in ms |
|-|-:|-:|
| No period | 8.0 | 150 |
| 1,000 | 8.3 | 15 |
| 100 | 10.5 | 2 |
| 10 | 24 | 0.5 |
| 1 | 96 | 0.5 |

- **Stepping through.** A recording carries on from where earlier questions got to. So asking as of each time in turn costs little more than decoding it once. Windows cost about one decoding for each answer, and one more for each frame if they overlap.
- **Following several places.** That takes a decoder for each place, such as each of the joined recordings that have the same times, and one more if windows overlap. A recording keeps up to 32, which hold at most 250,000 quotes in all unless there are just two. If that's too few, or times run backward or are shuffled throughout, each question may decode from its key frame. So overlapping windows are slow on 32 joined recordings, or on two of a large grid.
- **Price steps.** The coder can't make use of an underlying's move of more than 32,767 steps, so give prices in their real steps, and not in a finer unit. Contracts that are listed but unquoted can also make the others cost more bytes.
- **A bad underlying price** is stored as it was given, and makes later frames larger. That's usually over within 100 snapshots, but it isn't promised, and can take many hundreds if snapshots repeat or quotes are stale or missing. `encoder.restart()` ends it.
- **Times** take 1 byte each on a steady clock, and about 4 with up to a million units of jitter. A key frame's time and the next one take up to 11 each.
- **Recordings from strangers.** A frame of 1 MB can take over 120 MB to decode, and a small recording of a huge grid can take long to answer. Opening 10 MB of the worst bytes that were tried takes under two seconds.
- **Upgrades.** Recordings in the package's two older formats are still read, though the first is slower. An older program refuses a newer format, or a frame with a time, as `:malformed`, so update readers before writers. The bytes are the same on any processor.

## What's proved
These hold for every input. Here a frame is *good* if its size and checksum are right, apart from two kinds that no encoder writes (NOTES.md).

- **Bad input.** No bytes, prices, times, limits or questions make the package panic, short of running out of memory. A frame adds at most one contract for each of its bytes.
- **Encoding.** `encode` accepts just the snapshots that are in order. It writes a key frame just when the encoder is new or restarted, or its period calls for one, and restarting keeps the period and the last time. Just the periods below 1 are refused.
- **Limits.** `encode_within` does just what `encode` would, unless that frame is over the limit. Then it fails with that frame's size and the limit. A snapshot that either call refuses leaves the encoder as it was.
- **Decoding.** The decoder reads a frame only if it's a key frame with the right checksum, or its checksum runs on from the last frame's. The encoder's frames pass that test, in the order that they were written. A frame that's refused leaves the decoder as it was, unless it's `:malformed`.
- **Salvaging** returns for any bytes. Its stretches are in order and never empty or touching, and its frames are all the other bytes, each of which passes the decoder's test. A stretch ends only at a good key frame, or at the end. A good key frame, or a good frame that follows on, is skipped only if it was cut short in the way that's described above, or lies inside one that was. No frame that was cut short in that way is kept. An opened recording has the same frames and stretches.
- **Questions.** Given the times and gaps that opening found, the earliest and latest are right, and each question picks and warns just as its rule says. Its snapshot is what a new decoder gives from the key frame, whatever was asked before, and it fails just if that decoder would.
- **Listing and expiry.** The step that replaces the list of contracts keeps the prices of each one that stays, and all that was learned about it. In the two newer formats, a new contract gets nothing from one that has expired. That the list is in order is checked each time that it changes.
- **New contracts** get their starting prices from the nearest quoted strike with their expiry and right, and from the lower in a tie. An encoder and a decoder that hold the same quotes make the same choice.

## What's only tested
- **That every quote comes back exactly is only tested,** though many of its steps are proved. No proof says that the decoder returns the right snapshot, or that it doesn't call a good frame `:malformed`. The tests use generated snapshots, extreme prices, simulated markets, grids of a million contracts, and 56 recordings that earlier versions stored.
- It's only tested that the checksum notices damage, and that salvaged frames decode to the right snapshots.
- It's only tested that opening finds the right times and gaps, and that answers agree with decoding the whole recording from its start.
- It's only tested which strikes count as quoted, that the encoder and the decoder do hold the same contracts and quotes, and that the code around those two steps uses their results and loses nothing.
- Sizes and speeds are only tested. Decoding has to reach 2 million quotes a second on grids of 40 to 400,000 contracts, and 20 million on an ordinary market. Encoding with a limit, salvaging, opening and questions are timed too. Nothing checks the speed of smaller grids, or of encoding without a limit. The number of decoders is tested, but memory is only measured.
- It's only tested that this page's programs print what's shown, and that a program which adds the package can be released.

[MAINTAINING.md](MAINTAINING.md) says how the coder works, where its code is, and which steps of the round trip are proved.
