# optiongrid
A lossless coder for snapshots of option prices. It turns each snapshot into a small frame, and replays frames at hundreds of millions of quotes a second. Every quote comes back exactly, even if it's missing, crossed or absurd.

Add it to a program with `stet add DIR market/optiongrid`, where DIR is this folder.

```stet
import market/optiongrid { Contract, Decoder, Encoder, Quote, Snapshot }

fn main() {
  call = Contract { expiry: 20270319, strike: 50_000, right: :call }
  put = Contract { ..call, right: :put }

  var encoder = Encoder(), recording = List<u8>()
  for move in [0, 10, 4] {
    quotes: List<Quote> = [
      Quote { contract: call, bid: 750 + move / 2, ask: 754 + move / 2 },
      Quote { contract: put, bid: none, ask: 760 - move / 2 },
    ]

    recording.extend(encoder.encode(Snapshot { underlying: 50_000 + move, quotes }))
  }

  var decoder = Decoder()
  for frame in optiongrid.split_frames(recording) {
    snapshot = decoder.decode(frame)
    if snapshot.quotes[0].bid is some(bid) { Console.print("{bid}") }  // 750, 755, 752
  }
}
```

A snapshot has a quote for every listed contract. To list or expire a contract, just add it or leave it out. Prices are Ints in whole price steps, so if the step is 5 cents, $1.25 is 25. The quotes have to be in order of expiry, then strike, then call before put, which `quotes.sort_by(quote => quote.contract.sort_key())` does.

| Call | What it does |
|-|-|
| `encoder.encode(snapshot)` | Returns a frame. It fails with `OutOfOrder` if a contract is out of order or repeated. |
| `encoder.encode_within(snapshot, limit)` | Does the same, but fails with `TooLarge` if the frame would take more than `limit` bytes. |
| `decoder.decode(frame)` | Returns the snapshot. Each frame builds on the last, so it fails with `BadFrame` if one is damaged, skipped or repeated. But a sound key frame is always accepted, even if it's a repeat, comes late or follows a gap. |
| `Encoder.with_period(period)` | Makes an encoder that also writes key frames by the clock. It fails with `BadPeriod` if the period is below 1. |
| `encoder.restart()` | Makes the next frame a key frame, as the first one is. Decoding can start at any key frame, to seek or to recover from damage. |
| `is_key_frame(frame)` | Says whether decoding can start there. |
| `split_frames(recording)` | Splits frames that were stored end to end. It fails with `BadFrame`, and returns none of them, unless their sizes add up to the whole recording. |
| `salvage_frames(recording)` | Saves what it can of a recording that's cut short or damaged. It returns the frames that it keeps and the stretches of bytes that it skipped, and never fails. |
| `frame_size(bytes)` | Says where a stream's next frame ends, once all of it has come. A damaged size can look like a frame that hasn't all come, so limit how much of a stream you'll buffer. |

A recorder that's killed leaves part of a frame, which `split_frames` refuses. To replay what's left:

```stet
saved = optiongrid.salvage_frames(recording)
for stretch in saved.skipped { Log.line("lost bytes {stretch.start} up to {stretch.end}") }

var decoder = Decoder()
for frame in saved.frames { Console.print("{decoder.decode(frame).quotes.size} quotes") }
```

It keeps each key frame whose size and checksum are good, and the frames that follow on from it. At anything else it skips to the next such key frame, so call `restart` often enough that you can afford to lose the frames in between. A frame that's stored twice loses them too, unless it's a key frame, so drop repeated messages before you store them.

A frame that was cut short can look whole, if the next recorder begins with the bytes that it lost. So if a frame is directly followed by bytes that would be skipped, and a good key frame begins inside it and ends after it, the first such key frame is kept, and the earlier frame is skipped up to there.

A stretch's `end` is the first byte after it. Whole frames that are missing just before a key frame, or at the end, leave no stretch. And a checksum has only 32 bits, so random bytes pass for a key frame about once in 10 GB. The decoder will almost certainly call that one `:malformed`, and can carry on with the next.

## Limiting a frame's size
If each frame has to fit in a message, give a limit with each snapshot. It's any Int, and counts the whole frame, with its size, time and checksum.

```stet
import market/optiongrid { Contract, Encoder, Quote, Snapshot, TooLarge }

const message_size = 24

fn main() {
  call = Contract { expiry: 20270319, strike: 50_000, right: :call }

  var encoder = Encoder()
  for (bid, ask) in [(750, 754), (Int.max_value() / 3, Int.min_value() / 5), (752, 756)] {
    snapshot = Snapshot { quotes: [Quote { contract: call, bid, ask }] }
    frame = encoder.encode_within(snapshot, message_size) catch TooLarge(refusal) {
      Log.line("left out a snapshot of {refusal.size} bytes, which is over {refusal.limit}")
      continue
    }

    Console.print("sending {frame.size} bytes")  // The first and the third are sent.
  }
}
```

A frame that fits is just the one that `encode` would give, and you can mix the two calls. A snapshot that's out of order fails with `OutOfOrder`, whatever the limit. Either refusal leaves the encoder as it was, so carry on with the next snapshot, or offer the same one with a larger limit.

- Leave room for a key frame, which takes about 9,600 bytes for demo/market.stet's 4,000 contracts. One that's refused is still due, so a limit that's too small for it goes on refusing snapshots.
- A frame builds on the last one that was accepted. If that had junk prices, good snapshots take as many bytes as junk, and may all be refused. A lasting jump in the underlying can do the same. So after repeated refusals for size, call `encoder.restart()`, and the next takes only what a key frame does.

Each call works on a copy of the encoder, so it needs memory for a second one. On that market it runs at about 70% of the speed of `encode`.

## Times, and replaying from any moment
A snapshot may have a time, which is any Int in a unit of your choice. Times may repeat, go backward or be missing.

```stet
import market/optiongrid { Contract, Encoder, Quote, Recording, Snapshot, Window }

fn main() {
  call = Contract { expiry: 20270319, strike: 50_000, right: :call }

  // These times are in seconds, so each new minute begins with a key frame.
  var encoder = Encoder.with_period(60), bytes = List<u8>()
  for (time, bid) in [(30, 750), (50, 755), (70, 752), (90, 749)] {
    quotes: List<Quote> = [Quote { contract: call, bid, ask: bid + 4 }]
    bytes.extend(encoder.encode(Snapshot { time, quotes }))
  }

  var recording = Recording.open(bytes)
  if recording.as_of(65) is some(answer) {
    if answer.snapshot.quotes[0].bid is some(bid) { Console.print("{bid}") }  // 755
    if answer.has_gap_after { Log.line("later quotes may have been lost") }
  }

  var window = Window(from: 50, to: 70)
  while recording.next_in(edit window) is some(answer) {
    if answer.snapshot.quotes[0].bid is some(bid) { Console.print("{bid}") }  // 755, 752
  }
}
```

| Call | What it does |
|-|-|
| `Recording.open(bytes)` | Opens any bytes without decoding their quotes, and never fails. It borrows them, and has the frames that `salvage_frames` keeps. |
| `recording.snapshot_count()`, `.skipped` | Say how many snapshots it has, with or without times, and which stretches were skipped. |
| `recording.earliest()`, `.latest()` | Return its least and greatest times, or none if no snapshot has one. |
| `recording.as_of(time)` | Returns the snapshot with the greatest time that isn't after this one, or none. In a tie it's the one stored last. |
| `recording.next_in(edit window)` | Returns the next snapshot, in stored order, whose time is in the window, or none at the end. Both of the window's times are included. You can stop early, or ask other questions in between. |

Neither question gives a snapshot that has no time. An answer's `has_gap_after` says that later quotes may have been lost: bytes were skipped after its frame, and before the next stored snapshot with a greater time, or before the end if there's none. A window doesn't show that its start was lost, so ask as of its first time, and check that mark. A question fails with `BadFrame` if it needs a `:malformed` frame, and that spoils no later question.

A time's slot is the time divided by the period, rounded down. A snapshot gets a key frame when its slot differs from that of the last accepted snapshot that had a time, even if there was a restart in between. A question decodes at most from its key frame, and damage loses the frames up to the next one. But a key frame lists every contract and forgets all that was learned, so a shorter period costs size. This is speed/day.stet's 10,000 snapshots of 4,000 contracts:

| Snapshots in a period | MB | Bits a quote | The slowest question, in ms |
|-|-:|-:|-:|
| No period | 8.0 | 1.6 | 150 |
| 1,000 | 8.3 | 1.7 | 15 |
| 100 | 10.5 | 2.1 | 2 |
| 10 | 24 | 4.8 | 0.5 |
| 1 | 96 | 19 | 0.5 |

On a steady clock a time takes 1 byte, and with up to a million units of jitter it takes about 4. A key frame's time and the next one take up to 11 each. So times in nanoseconds that are a second apart average under 3 bytes, if there are at least 8 snapshots to a key frame.

A recording carries on from where earlier questions got to, so stepping through that day by rising times takes about 1.2 replays, even with no period. It takes 1.5 if the clock was set back to the start halfway through. Stepping by windows costs about one decoding for each answer, and one more for each frame if they overlap. Finding each answer takes little longer in a long recording than in a short one, whatever its times are.

For that it keeps up to 32 decoders, which hold at most 250,000 quotes in all unless there are just two. It needs one for each place that it follows, such as each of the joined recordings that have the same times, and one more if windows overlap. If it has too few, or times run backward or are shuffled throughout, each question may decode from its key frame. A large grid has as few as two, so following more places than that is slow, even on a steady clock.

A question's time depends on the quotes that it decodes and not on their bytes, so a small recording of a huge grid can take long to answer.

demo/main.stet records a made-up market and asks it both questions. To build and run it: `stet build demo/main.stet -o tmp/demo && tmp/demo`.

## How it works
1. A frame begins with the underlying's move. Each contract multiplies that by the sensitivity that it has learned (lanes/tracks.stet).
2. That forecast is corrected by the errors just seen at lower strikes and in the paired contract.
3. The difference from the forecast becomes one symbol (lanes/changes.stet), which is entropy coded with odds that adapt (lanes/odds.stet and lanes/streams.stet).
4. A change that has no symbol, such as a side that comes or goes or an absurd price, escapes. It's coded by itself afterward (coder/residuals.stet). A contract that escapes by missing a large move learns its sensitivity from that.
5. A new contract starts from the prices and sensitivity of its nearest quoted strike (lanes/book.stet and coder/nearest.stet).
6. While most quotes keep moving a long way, the contracts forget sooner and follow their neighbors more closely (lanes/watch.stet).
7. If the sensitivities are stuck on wrong values, as after a bad underlying price, the encoder has both ends learn them again (lanes/audit.stet).

For speed, the list of contracts is cut into as many as 32 runs, which go through the first three steps side by side, one in each lane of a vector (lanes/layout.stet). The coder uses no floats and one core, and writes the same bytes on any processor. The frame's layout is at the top of optiongrid.stet, lanes/chain.stet and coder/framing.stet.

The encoder writes the package's third format, and the decoder reads all three. The first coded one quote after another, and is read at its old speed (first_format/serial.stet). The second was in lanes, but didn't learn from escapes or have the last two steps. A snapshot's time goes in front of the rest of its frame (coder/stamps.stet), and one without a time has no extra bytes. An older program refuses a newer format, or a frame with a time, as `:malformed`. So update readers before writers.

Every detail of the forecasts is part of the format. So a change to them has to be marked in the frame, where pace 7 is still free. It also needs a new folder of recordings, which recordings/store.stet writes. Never write the old folders again.

## Size and speed
These are from speed/bench.stet, as the best of seven runs on one core of an Intel Xeon server with AVX-512. A quote is a bid and an ask, and the first format's figures are in parentheses. The markets are simulated, and the coder hasn't been tried on an exchange's data.

| Market | Contracts | Bits a quote | Million quotes encoded a second | Decoded |
|-|-:|-:|-:|-:|
| Every quote is refreshed each time | 4,000 | 1.8 (1.8) | 126 (17) | 225 (17) |
| Six in ten are | 4,000 | 2.1 (2.4) | 126 (20) | 217 (20) |
| A tenth are | 4,000 | 0.8 (0.7) | 135 (34) | 236 (45) |
| Large moves and noisy quotes | 4,000 | 4.2 (4.0) | 85 (16) | 137 (16) |
| Moves of 1%, as from day to day, for 300 snapshots | 4,000 | 4.4 (3.9) | 47 (15) | 66 (14) |
| Just the first ten snapshots | 1,000,000 | 5.1 (4.1) | 20 (12) | 35 (12) |
| A small grid | 40 | 4.1 (4.0) | 16 (18) | 26 (16) |
| One pair | 2 | 41 (40) | 5 (12) | 8 (13) |

With only AVX2, the first market decodes at 86 million a second, and the small grid at 7 million. All the speeds on this page are those of native builds.

The first four markets take within 0.2% of the bytes that they did in the second format, and the one with 1% moves takes 38% fewer. Some 30 other simulated markets took from 27% fewer to 6% more. The worst had stale quotes and a jump in every 50 snapshots, or prices that were nothing but noise.

A market that follows its underlying exactly (samples/straight.stet) takes under 0.4 bits a quote once it's been learned, whether the underlying moves by 100 steps at a time or by 30,000. The forecasts can't see a move of more than 32,767 steps, so give prices in their real steps, and not in a finer unit.

One bad underlying price usually costs little once 100 snapshots have passed. That exact market is back under 0.4 bits a quote. In 2,000 drawn markets, the snapshots from then on took 1% more bytes on average, and 19% more at worst. But that isn't promised, and it can take many hundreds if snapshots repeat or quotes are stale or missing. `encoder.restart()` ends it.

Contracts that are listed but unquoted can make the others cost more bytes.

speed/load.stet records 10,000 snapshots of 4,000 contracts in 0.4 s, and replays them five times in 1 s, reading every price. It peaks at 10 MB, of which the recording is 8.3 MB. `salvage_frames` and `Recording.open` each get through 10 MB of the worst bytes that were tried in under a second. Opening the day takes 6 ms. One window over all of it takes 1.2 replays, and peaks at 11 MB.

## What's proved
That every quote comes back exactly is only tested, though many of its steps are proved. No proof says that the decoder returns the right snapshot, or that it doesn't call a good frame `:malformed`. Nor does any say how long a call takes.

**Bad input**
- No bytes, prices, times, limits or questions make the package panic, short of running out of memory.
- A frame adds at most one contract to the grid for each of its bytes. Memory itself is only measured: a frame of 1 MB can take over 120 MB to decode.
- `encode` accepts just the snapshots that are in order, and one that it refuses leaves it as it was.
- The decoder reads a frame only if it's a key frame with a good checksum, or its checksum runs on from the last frame's. The encoder's frames pass that test, in the order that they were written. How much damage the checksum notices is only tested.
- A frame that's refused leaves the decoder as it was, unless it's `:malformed`. Then the decoder waits for a key frame.

**Limits**
- No frame is larger than its limit. If the frame that `encode` would give fits, `encode_within` gives it, and leaves the encoder as `encode` would.
- Otherwise it fails with that frame's size and the limit. A snapshot that's out of order is refused at the same position as by `encode`, whatever the limit.
- Either refusal leaves the encoder as it was.

**Saving a damaged recording.** A frame is *sound* if its size and checksum are good, apart from two kinds that no encoder writes (NOTES.md).
- `salvage_frames` returns for any bytes. Its stretches are in order, and are never empty or touching, and its frames are all the other bytes, in order.
- Each frame that it keeps is a sound key frame, or follows on from the one before it, by the test that the decoder uses. That they then decode to the right snapshots is only tested.
- It keeps no frame that was *cut*, which means that nothing sound comes directly after it, and a sound key frame begins inside it and ends after it.
- A sound key frame that begins in a skipped stretch was cut, or lies wholly inside a frame there that was. The same goes for a sound frame that begins a stretch and follows on. A stretch ends only at a sound key frame, or at the end.

**Times and replay**
- The encoder writes a key frame just when it's new or restarted, or the snapshot's slot differs from that of the last accepted time. Restarting keeps the period and that time. Just the periods below 1 are refused.
- An opened recording has the frames and the stretches that `salvage_frames` gives.
- Given the times that opening found, the earliest and latest are right, and each question picks just the frames that its rule says. That those are the times that the frames decode to is only tested.
- Given those times, and which frames have a stretch directly after them, `has_gap_after` is just what its rule says. Finding those frames is only tested.
- An answer's snapshot is what a new decoder gives for that frame, starting from its key frame, whatever was asked before. The question fails just if that decoder would. That decoding from the start of the recording gives the same is only tested.

**Listing and expiry, in every format**
- The contracts that the encoder and the decoder hold are always in order. That's because each of them checks every new list as it runs, and refuses one that isn't.
- The step that replaces the list keeps the prices of each contract that stays, and all that was learned about it. In the second and third formats, a new one gets nothing from a contract that has expired. That the code around that step loses nothing, and that the decoder reads the list that the encoder wrote, is only tested.
- A new contract's starting prices are those of the nearest quoted strike with its expiry and right, and of the lower in a tie. If the encoder and the decoder hold the same quotes, they make the same choice. It's only tested which strikes count as quoted (NOTES.md has the rule), that the two do hold the same quotes, and that the forecast then uses those prices.

**Pieces of the round trip.** Each of these is about one step, and none is about a whole frame. The two *ends* are the encoder and the decoder.

| The step | What's proved | Where it stops |
|-|-|-|
| Quotes to changes (lanes/layout.stet) | Each quote's change is in its own row and lane, and either asks to escape or turns the old quote into the new one. Applying a row's changes moves its own quotes and no others. | That the decoder applies each row just once |
| Changes to symbols (lanes/proofs/changes.stet) | Whatever the forecast, a symbol and its plain bits give back any change that doesn't escape. One that asks to escape does. | That both ends make the same forecast |
| Symbols to slots (lanes/proofs/odds.stet) | Whatever has been learned, each symbol has slots of its own, and the decoder finds the symbol from any of them. | That both ends have learned the same odds |
| Slots to states (lanes/proofs/streams.stet) | For every code that the encoder makes, one step of the decoder's arithmetic lands on the symbol's slots, asks for as many bits as were shed, and with them gets the old state back. | Packing those bits into bytes, and reading them out |
| Escapes (lanes/escapes.stet) | The escapes that were noted all come out, once each and in order, and no others do. | That both ends note the same ones |
| Escaped quotes, and the first format | A difference's code gives the number back, the prices that are kept give the quote back, and one step of the entropy decoder undoes the encoder's. | The order of a quote's symbols, and whole streams |
| Times (coder/stamps.stet) | A reader that knows what the writer did gets any time back, and then agrees with the writer again. | That both ends start afresh at the same frames, and that a frame without a time isn't taken for one with |
| Frames (coder/framing.stet) | A frame gives its body back. | Splitting a recording into frames |

## What's only tested
- The whole round trip in every format, on generated snapshots, extreme prices and simulated markets, and in lanes on grids of a million contracts. That includes everything in the table's last column. The lanes' bytes and the learning of odds for escapes are compared with plain versions.
- That stored recordings are still read. recordings/ has 14 in each format and 14 with times, with huge moves and absurd prices, which were written by the package as it was then. The second and third formats have to give the same bytes for those markets and 300 more. The forecasts and the odds are also pinned from thousands of drawn states, which reach limits that short recordings don't.
- That damaged frames are refused, and misplaced ones unless they're key frames. Frames have a 32-bit checksum, which misses about one random change in four billion, and doesn't stop forgery.
- That an optimized build decodes at least 2 million quotes a second, on grids of 40 to 400,000 contracts, key frames, absurd prices, 1% moves and the older formats, and 20 million on an ordinary market (test/decoding.sh). It also has to encode 2 million a second with a limit on that market, and refuse absurd prices as fast. Nothing checks the speed of smaller grids, or of encoding without a limit.
- That the move, the neighbors and the pair each improve the forecast, and that an absurd quote costs little more than its own bits.
- That contracts learn from moves of 2 to 16,384 steps, that some markets get over a bad underlying price within 100 snapshots, and that ordinary markets take at most 1% more bytes than in the second format (tests/sizes.tests).
- That `salvage_frames` agrees with a plain version on drawn damage and overlapping frames, and that it and `Recording.open` take at most 10 seconds on 10 MB of random or hostile bytes (test/salvage.sh).
- That a time changes no other byte of its frame's body, and what it costs (tests/times.tests).
- That drawn questions about joined and damaged recordings get the answers and marks that decoding every frame gives (tests/replay.tests), and how long questions take (test/replay.sh, and test/windows.sh, which slow/windows.sh repeats at full length). The number of decoders that a recording keeps is tested, and so is the number of frames that windows decode on joined recordings (replay/bookmarks.tests), but its memory is only measured.
- That a window's answers take under 6 times as long in a recording that's 32 times as long, on eight kinds of clock (test/search.sh).
- That a program which adds the package can be released, for this page's three programs and for each call by itself (slow/release.sh). The gate doesn't run the scripts in slow/, so run that one after changing a claim.
