# Reviews

## 2027-01-09, at 8ca29a8
I found four bugs. One loses sound frames, and three make windows slow. No quote came back wrong, and nothing panicked.

Times are from `stet build` on a busy machine. A *replay* is decoding every frame and reading every price. Markets are demo/market.stet's, and in bugs 2 to 4 nothing expires (`roll_period: 1_000_000`), joined recordings have the seeds 1 and 2, and a snapshot's time is its position in its own recording.

### Bugs
**1. A recorder that's killed one byte short can lose all that the next recorder appends.**
- Input: encode the first 278 snapshots of `Market()`, and drop the last byte. Append a new encoder's frames for the next 100. Call `salvage_frames`.
- Right answer: 377 frames, with just the cut one skipped. The last 100 are undamaged and begin with a key frame, and README.md says that it "keeps each key frame whose size and checksum are good, and the frames that follow on from it". It also called "never skips a sound key frame" proved.
- It did: kept 278 frames, and skipped bytes 277,089 to 385,175, which is the whole second recording but its first byte. `Recording.open` keeps the same frames.
- It's rare, since the lost byte has to equal the next one that's appended. That was so at 7 of the first 1,000 frames. The ticket's step-by-step wording gives this answer too, so the owner may prefer to change the promise.

**2. Windows on two joined recordings of a large grid take minutes.**
- Input: join two recordings of 1,000 snapshots of 100,000 contracts (`expiries: 500`), with no period. Read `Window(0, 1)`, `Window(2, 3)` and so on to the end.
- Right answer: about one replay, which is 3 s (NOTES.md's rule 14). README.md's exception is for more overlapping stretches than decoders, and here there are two of each.
- It did: took 277 s, or 36 s with a period of 100. With 80,000 contracts it takes 2.7 s. Likewise, windows of 5 on 31 joined recordings of 500 snapshots of 4,000 contracts take 1.3 replays, but on 32 they take 44.

**3. A sliding window on two joined recordings of the ordinary market takes minutes.**
- Input: join two recordings of 5,000 snapshots of 4,000 contracts, with no period. Read `Window(t, t + 59)` for each t from 0 to 4,999, as a backtest does for "the last minute".
- Right answer: about 16 s, which is what as many answers take if the second recording's times follow the first's. The times rise, and two stretches are far fewer than the 32 decoders (rule 14).
- It did: took 241 s, or 70 s with a period of 1,000.

**4. Stepping through a long recording by windows takes time that grows as the square of its length.**
- Input: one recording of 4,000,000 snapshots of 40 contracts (`expiries: 2, strikes: 10`), with a period of 1,000. Read `Window(t, t)` for each t in order.
- Right answer: about one replay, which is 11 s (rule 14). Stepping by `as_of` takes no longer than that.
- It did: took 168 s. It takes 42 s for 2,000,000 snapshots, and 3 s for 500,000.

### For the owner to decide
These follow the rules as they're written, but could hurt a user.
1. **A limit can refuse good snapshots for good, even with room for a key frame and no junk accepted.** Take `Market()` with a limit of 12,000, and double the underlying from snapshot 201 on, as if the feed had changed its steps. All the remaining 400 were refused, at about 15,000 bytes, though a key frame takes under 9,700. With `restart()` after a refusal, only one was. README.md's example doesn't restart, and its two warnings leave this case out. Should it advise a restart after repeated refusals?
2. **An answer can be stale and unmarked.** Store the times 10, none, 20 and 30, and damage the third frame. `as_of(30)` gives the snapshot from 10 with `has_gap_after` false, since the mark is on the one with no time, which no question gives. Should the mark pass back to the last snapshot that has a time? A whole frame that's lost just before a key frame leaves no mark either, and no stretch.
3. **A large grid has only two decoders.** On three joined recordings of 200 snapshots of 100,000 contracts, whose times take turns, stepping by `as_of` took 71 s, against 0.8 s for a replay. README.md allows that, but rule 14 doesn't mention it. Should the caller be able to give it more memory?
4. **Small files can take long to answer.** A recording of 1 MB, with a million unquoted contracts and 1,000 snapshots that change nothing, took 8 s and 153 MB for one `as_of`. Each 7 more bytes add 8 ms. That matters only for recordings from strangers.

### What else I tried
- README.md's three programs, from a project that adds the package. They print what they should.
- 2,000 drawn recordings (59 million quotes), with extreme prices, strikes and times, sides and contracts that come and go, periods, restarts, and limits that refuse some snapshots. All came back exactly. On 40 of them, a development build wrote the same bytes.
- 120,000 questions about those recordings, after flipping bits and cutting frames. Every answer and mark was the known one.
- 400,000 altered frames with good checksums, with no panic. Opening 10 MB of each of 13 repeated patterns took under a second.
- A contract that's listed and dropped in turn costs the market 1% more bytes, and leaving out every other underlying price costs 19%. The slowest decoding was 1.4 million quotes a second, for one pair with a key frame each time.
- I didn't try another processor, or the older formats.
