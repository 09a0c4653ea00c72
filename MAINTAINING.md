# Maintaining optiongrid
README.md is for the package's users, and NOTES.md has the rules that a change has to keep.

## Where things are
| Path | What's there |
|-|-|
| optiongrid.stet | It lists the package's calls, and has their shared types and failures. |
| frames/ | It has the calls that encode, decode, split and salvage frames. |
| replay/ | It has the calls that open a recording and answer by time. bookmarks.stet alone decides which decoders are kept. |
| body/ | It lays out a frame's body, and writes and reads it. |
| lanes/ | It codes the quotes in the second and third formats. |
| first_format/ | It reads the quotes of the first format, and serves nothing else. |
| coder/ | It has the smaller parts that those share, such as checksums, times and the list of contracts. |
| proofs/ | It defines the terms in the calls' claims. found/ has proofs that took a long search. |
| demo/ | It has the example for users, and its made-up market. |
| samples/ | It has the recorder and the other snapshots that tests and speed checks share. |
| recordings/ | It has recordings that earlier versions stored, and the tests' writers of the two older formats. |
| speed/ | It has the speed checks, and the benchmarks bench.stet and load.stet. |
| tests/ | It has the tests of the package's calls, which `stet test` runs. A module's own tests are beside it. |
| test/ | It has scripts, which `stet test --scripts` looks for in a folder of just this name. Most build a speed check, since tests aren't optimized. |
| slow/ | It has scripts that take too long for the gate, .ci/run. |

Run slow/release.sh after changing a claim, since an importer's release can fail though the gate passes. Run slow/windows.sh after changing replay/. Keep each spec function, plain version and older format's writer apart from the code that it checks, however alike they look.

## Words
| Word | What it means here |
|-|-|
| anchor | It's a bookmark that stays at the first answer of a window's run. |
| bookmark | It's a decoder that an opened recording keeps at some frame. |
| escape | It's a change to a quote that has no symbol, and is coded by itself. |
| interval | It's a time divided by the period, rounded down. |
| lane, row, place | The contracts are dealt out to as many as 32 lanes of a vector. A row has one contract from each, and a place is a row and a lane. |
| mark | It's an answer's `has_gap_after`. |
| pace | It says how many of a snapshot's quotes have changed, and chooses the odds. |
| slot | It's one share of the odds. A likelier symbol has more of them. |
| sound | A frame is sound if README.md would call it good. |
| track | It's all that has been learned about one contract. |

## How it works
1. A frame begins with the underlying's move. Each contract multiplies that by the sensitivity that it has learned (lanes/tracks.stet).
2. That forecast is corrected by the errors just seen at lower strikes and in the paired contract.
3. The difference from the forecast becomes one symbol (lanes/changes.stet), which is entropy coded with odds that adapt (lanes/odds.stet and lanes/streams.stet).
4. A change that has no symbol, such as a side that comes or goes or an absurd price, escapes. It's coded by itself afterward (coder/residuals.stet). A contract that escapes by missing a large move learns its sensitivity from that.
5. A new contract starts from the prices and sensitivity of its nearest quoted strike (lanes/book.stet and coder/nearest.stet).
6. While most quotes keep moving a long way, the contracts forget sooner and follow their neighbors more closely (lanes/watch.stet).
7. If the sensitivities are stuck on wrong values, as after a bad underlying price, the encoder has both ends learn them again (lanes/audit.stet).

For speed, the lanes go through the first three steps side by side (lanes/layout.stet). The coder uses no floats and one core. A frame's layout is at the top of coder/framing.stet, body/flags.stet and lanes/chain.stet.

## The formats
The encoder writes the third format, and the decoder reads all three. The first coded one quote after another. The second was in lanes, but didn't learn from escapes or have the last two steps. A snapshot's time goes in front of the rest of its frame (coder/stamps.stet).

Every detail of the forecasts is part of the format. The encoder may come to write a new one, but stored recordings have to stay readable. So a change to the forecasts has to be shown in the frame's flags, where pace 7 is still free. It also needs a new folder of recordings, which recordings/store.stet writes. Never write the old folders again.

recordings/ has 14 in each format, and 14 with times. The second and third formats have to give the same bytes for those markets and 300 more. The forecasts and the odds are also pinned from thousands of drawn states, which reach limits that short recordings don't.

## The proved pieces of the round trip
Each of these is about one step, and none is about a whole frame. The two *ends* are the encoder and the decoder. All that's in the last column is only tested.

| The step | What's proved | Where it stops |
|-|-|-|
| Quotes to changes (lanes/layout.stet) | Each quote's change is in its own row and lane, and either asks to escape or turns the old quote into the new one. Applying a row's changes moves its own quotes and no others. | That the decoder applies each row just once |
| Changes to symbols (lanes/proofs/changes.stet) | Whatever the forecast, a symbol and its plain bits give back any change that doesn't escape. One that asks to escape does. | That both ends make the same forecast |
| Symbols to slots (lanes/proofs/odds.stet) | Whatever has been learned, each symbol has slots of its own, and the decoder finds the symbol from any of them. | That both ends have learned the same odds |
| Slots to states (lanes/proofs/streams.stet) | For every code that the encoder makes, one step of the decoder's arithmetic lands on the symbol's slots, asks for as many bits as were shed, and with them gets the old state back. | Packing those bits into bytes, and reading them out |
| Escapes (lanes/escapes.stet) | The escapes that were noted all come out, once each and in order, and no others do. | That both ends note the same ones |
| Escaped quotes, and the first format | A difference's code gives the number back, the prices that are kept give the quote back, and one step of the entropy decoder undoes the encoder's. | The order of a quote's symbols, and whole streams |
| Times (coder/stamps.stet) | A reader that knows what the writer did gets any time back, and then agrees with the writer again. | That both ends start afresh at the same frames, and that a frame without a time isn't taken for one with |
| Frames (coder/framing.stet) | A frame gives its body back. | Splitting a recording into frames |
| Flags (body/flags.stet) | Their byte gives the flags back. | That they describe the rest of the body |

## Measurements
README.md's table of markets is the best of seven runs of speed/bench.stet. On the same machine, the first format decoded 17 million quotes a second of the first market, and took about as many bytes. The first four markets take within 0.2% of the bytes that they did in the second format, and the one with 1% moves takes 38% fewer. Some 30 other simulated markets took from 27% fewer to 6% more. The worst had stale quotes and a jump in every 50 snapshots, or prices that were nothing but noise.

A market that follows its underlying exactly (samples/straight.stet) takes under 0.4 bits a quote once it's been learned, whether the underlying moves by 100 steps at a time or by 30,000. In 2,000 drawn markets with one bad underlying price, the snapshots from 100 after it took 1% more bytes on average, and 19% more at worst.

README.md's table of periods is for speed/day.stet. speed/load.stet records that day in 0.4 s, and replays it five times in 1 s, with a peak of 10 MB. Opening it takes 6 ms. One window over it, or stepping through it by rising times, takes about 1.2 replays, or 1.5 if the clock was set back halfway through.
