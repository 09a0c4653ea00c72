# Reviews
Each review describes the package as it was then. All that the two below found has since been fixed, or settled by the owner as a limit that README.md gives.

## 2027-01-09, at 8ca29a8
I found four bugs. One loses sound frames, and three make windows slow. No quote came back wrong, and nothing panicked.

Times are from `stet build` on a busy machine. A *replay* is decoding every frame and reading every price. Markets are demo/market.stet's, and in bugs 2 to 4 nothing expires (`roll_period: 1_000_000`), joined recordings have the seeds 1 and 2, and a snapshot's time is its position in its own recording.

### Bugs
**1. A recorder that's killed one byte short can lose all that the next recorder appends.**
- Input: encode the first 278 snapshots of `Market()`, and drop the last byte. Append a new encoder's frames for the next 100. Call `salvage_frames`.
- Right answer: 377 frames, with just the cut one skipped. The last 100 are undamaged and begin with a key frame, and README.md says that it "keeps each key frame whose size and checksum are good, and the frames that follow on from it". It also called "never skips a sound key frame" proved.
- It did: kept 278 frames, and skipped bytes 277,089 to 385,175, which is the whole second recording but its first byte. `Recording.open` keeps the same frames.
- It's rare, since the lost byte has to equal the next one that's appended. That was so at 7 of the first 1,000 frames. The ticket's step-by-step wording gives this answer too, so the owner may prefer to change the promise.

**2. Windows on two joined recordings of a large grid take minutes.**
- Input: join two recordings of 1,000 snapshots of 100,000 contracts (`expiries: 500`), with no period. Read `Window(0, 1)`, `Window(2, 3)` and so on to the end.
- Right answer: about one replay, which is 3 s (NOTES.md's rule 14). README.md's exception is for more overlapping stretches than decoders, and here there are two of each.
- It did: took 277 s, or 36 s with a period of 100. With 80,000 contracts it takes 2.7 s. Likewise, windows of 5 on 31 joined recordings of 500 snapshots of 4,000 contracts take 1.3 replays, but on 32 they take 44.

**3. A sliding window on two joined recordings of the ordinary market takes minutes.**
- Input: join two recordings of 5,000 snapshots of 4,000 contracts, with no period. Read `Window(t, t + 59)` for each t from 0 to 4,999, as a backtest does for "the last minute".
- Right answer: about 16 s, which is what as many answers take if the second recording's times follow the first's. The times rise, and two stretches are far fewer than the 32 decoders (rule 14).
- It did: took 241 s, or 70 s with a period of 1,000.

**4. Stepping through a long recording by windows takes time that grows as the square of its length.**
- Input: one recording of 4,000,000 snapshots of 40 contracts (`expiries: 2, strikes: 10`), with a period of 1,000. Read `Window(t, t)` for each t in order.
- Right answer: about one replay, which is 11 s (rule 14). Stepping by `as_of` takes no longer than that.
- It did: took 168 s. It takes 42 s for 2,000,000 snapshots, and 3 s for 500,000.

### For the owner to decide
These follow the rules as they're written, but could hurt a user.
1. **A limit can refuse good snapshots for good, even with room for a key frame and no junk accepted.** Take `Market()` with a limit of 12,000, and double the underlying from snapshot 201 on, as if the feed had changed its steps. All the remaining 400 were refused, at about 15,000 bytes, though a key frame takes under 9,700. With `restart()` after a refusal, only one was. README.md's example doesn't restart, and its two warnings leave this case out. Should it advise a restart after repeated refusals?
2. **An answer can be stale and unmarked.** Store the times 10, none, 20 and 30, and damage the third frame. `as_of(30)` gives the snapshot from 10 with `has_gap_after` false, since the mark is on the one with no time, which no question gives. Should the mark pass back to the last snapshot that has a time? A whole frame that's lost just before a key frame leaves no mark either, and no stretch.
3. **A large grid has only two decoders.** On three joined recordings of 200 snapshots of 100,000 contracts, whose times take turns, stepping by `as_of` took 71 s, against 0.8 s for a replay. README.md allows that, but rule 14 doesn't mention it. Should the caller be able to give it more memory?
4. **Small files can take long to answer.** A recording of 1 MB, with a million unquoted contracts and 1,000 snapshots that change nothing, took 8 s and 153 MB for one `as_of`. Each 7 more bytes add 8 ms. That matters only for recordings from strangers.

### What else I tried
- README.md's three programs, from a project that adds the package. They print what they should.
- 2,000 drawn recordings (59 million quotes), with extreme prices, strikes and times, sides and contracts that come and go, periods, restarts, and limits that refuse some snapshots. All came back exactly. On 40 of them, a development build wrote the same bytes.
- 120,000 questions about those recordings, after flipping bits and cutting frames. Every answer and mark was the known one.
- 400,000 altered frames with good checksums, with no panic. Opening 10 MB of each of 13 repeated patterns took under a second.
- A contract that's listed and dropped in turn costs the market 1% more bytes, and leaving out every other underlying price costs 19%. The slowest decoding was 1.4 million quotes a second, for one pair with a key frame each time.
- I didn't try another processor, or the older formats.

## 2027-01-09, a second review, at 1d9b157
I looked where the review above didn't, and found four more bugs. One stops importers from shipping, two make windows slow, and one swells recordings. No quote came back wrong, and nothing panicked. The code hasn't changed, so the four bugs above are still open.

Terms are as above. Snapshots are counted from 0, and in bugs 2 and 3 the market has 40 contracts that never expire (`expiries: 2, strikes: 10, roll_period: 100_000_000`).

### Bugs
**1. Two of README.md's three programs can't be released.**
- Input: in a new folder, write a package.stet of `stet 55`, and run `stet add DIR market/optiongrid`. Save README.md's program for limits, or the one for times, as main.stet. Run `stet release main.stet`.
- Right answer: a release. SPEC.md asks for a package that other programs import, and `stet release` is how they ship.
- It did: exited with 1, and said that claims in the package aren't proved. For limits those are replay/player.stet:23 and 24. For times they're replay/player.stet:22 and proofs/replay.stet:7 and 8. It's the same with `--thorough`, with `--fresh`, and after `stet prove deps`, which passes.
- It also fails for a program that only calls `encode`, only `salvage_frames`, or only `Recording.open`. README.md's first program is released, and so is one that only decodes.
- The gate can't see this: in the package itself, `stet prove --thorough` and `stet release demo/main.stet` both pass. `stet build` works for importers too. The toolchain (20270105-b000e3838) may be at fault.

**2. A few times of 0 make stepping by windows take minutes.**
- Input: 1,000,000 snapshots with a period of 1,000. Snapshot i has the time 1,000,000 + i, but the last of each thousand has 0, as from a feed that lost its clock. Read `Window(t, t)` for each t from 1,000,000 to 1,999,999.
- Right answer: about one replay, which is 1.3 s. The clock is seldom set back (rule 14), and stepping by `as_of` takes 1.4 s.
- It did: took 153 s. Without the zeros it takes 9 s, which is the first review's bug 4. With a 0 in every 200, just 200,000 snapshots take 20 s, against 0.25 s for a replay.

**3. A single window over snapshots that share a time takes time that grows as the square of their number.**
- Input: 6,000,000 snapshots that all have the same time, as when the time is just the date, with no period. Read one window that covers them all.
- Right answer: about one replay, which is 7 s. Times may repeat, and the same window takes 7.4 s if they rise.
- It did: took 141 s, or 17 s for 2,000,000. Falling times are as slow (18 s for 2,000,000), though a window goes in stored order.

**4. One bad underlying price can still cost a lot after 100 snapshots.**
- Input: take `straight.snapshots(10)`, and store each snapshot ten times, as a recorder does that polls faster than its feed changes. Give snapshot 200 an underlying price of 0.
- Right answer: snapshots 300 and on cost little more than without the 0. README.md and NOTES.md both promise that, and tests/sizes.tests allows 15%.
- It did: snapshots 300 to 399 took 15 times the bytes (159 a frame, against 10), and the next hundred took 9 times. On `Market()`, stored in the same way, those took 22% and 44% more, and with `price_shock: 40.0`, 65% and 93% more.
- It happens without repeats too. Take the market of the test "a bad price is got over even if the contracts that the encoder samples aren't quoted", and make its bad price 108,100 in place of 0. Snapshots 101 to 200 took 4.8 times the bytes, and 701 to 800 still took 2.4 times. With `expiries: 32, refresh_chance: 0.3`, a price that's 400 too high in snapshot 20 made 120 to 219 take 25% more.

### For the owner to decide
1. **A window doesn't show that its start was lost.** Store the times 0, 10 and so on to 290 with a period of 100, and damage the frame for 130. `Window(150, 250)` gives 200 to 250, all unmarked, and `Window(130, 190)` gives nothing, as if the market had been closed. `skipped` has only bytes, so it can't say which times were lost. Should a window report a gap that may overlap it?
2. **A clock that's set back can hide a gap from `as_of`.** Store the times 10, 20, 15, 30 and 40, and damage the frame for 30. `as_of(40)` gives the snapshot from 20, unmarked, since the mark is on 15. It's like the first review's second gap, but every snapshot has a time.
3. **One message that's delivered twice can lose the rest of a recording.** With frame 4 of 1,000 stored twice, and no later key frame, `Recording.open` keeps 5 snapshots. A `Decoder` refuses the copy and gives all 1,000. The ticket asked for this, but frames are now sent as messages. Should salvage carry on after an exact repeat?
4. **Looking back is slow on a large grid, even with a steady clock.** On 1,000 snapshots of 100,000 contracts with no period, asking as of t, t - 10 and t - 60 for each t took 175 s. Asking just two of those took 1.5 s, and a replay 0.4 s. README.md warns only of disordered times and overlapping stretches.
5. **Unquoted contracts can make the others cost more.** With `price_shock: 500.0`, listing 16,000 contracts that are never quoted beside the 4,000 made later frames 43% larger. On `Market()` it cost nothing. Is that "disturbing the others"?
6. **As JavaScript it's barely at the spec's speed.** With `--js`, demo/bench.stet decodes 1 to 2 million quotes a second, and under 1 million on its two small grids. README.md gives speeds only for x86-64.

### What else I tried
- The older formats. I built the package as it was at c8526ef, d3e561d and 9336b15, and each wrote 600 drawn recordings (17 million quotes). Today's decoder gave them all back exactly. The first two readers refused every newer frame, and today's encoder writes the same bytes as the third.
- Other instructions. A build with `--no-avx512` wrote the same bytes for those 600, and a JavaScript build for 60 of them. Both read all three formats exactly. I couldn't run an Arm build.
- Stepping by `as_of` and by windows through 10,000 snapshots of 4,000 contracts, with times that are late, early, far in the future, jittered or set back. None took more than 4 replays.
- A stream that comes a byte at a time, and a recording that's cut at each byte, padded and joined to itself. Every answer was right, and the whole copy was always kept.
- Underlying prices that are negative or in steps up to a million times finer, a contract that's left out of each snapshot, and an odd quote in each. On `Market()` each cost at most about 2% more bytes.
