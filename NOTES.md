# Notes

## Open questions about the spec
- Should windows that overlap get one decoder beyond the limit? Without it they're slow when the joined recordings alone use up the limit, as two of a large grid do (the last rule below). I kept the limit.

## Rules that must always hold
1. I get back exactly the snapshots that I put in, with their times, even where a quote is missing, crossed, negative or absurd. That holds for recordings that I've already stored, in any format.
2. When contracts are listed or expire, the others keep their prices and all that was learned about them, though unquoted ones can make them cost more bytes.
3. A new contract starts from its nearest quoted strike, and the encoder and the decoder choose the same one. A tie goes to the lower strike.
4. A frame that's damaged, repeated or out of order is refused, and isn't turned into wrong prices. But a sound key frame is always accepted, even if it's repeated or late, since that's how a replay seeks. Frames have no numbers.
5. No bytes, prices, times, limits or questions crash my program, and a small frame can't fill its memory.
6. A snapshot that's refused, for its order or its size, doesn't spoil the recording. Later frames are the same as if I'd never offered it.
7. In a native build, decoding delivers millions of quotes a second. So does encoding the demo's market with a limit, and encoding without one pays nothing for limits.
8. An undamaged recording is kept whole, whatever its frames contain. When I save a damaged one, the frames that are kept and the stretches that are skipped make up all of it, each byte once. Unless a frame was forged, a new decoder turns those frames into the snapshots that they were made from.
9. Saving and opening never fail, and take seconds at most on 10 MB of anything. An opened recording has just the frames that saving keeps, and the same stretches.
10. Unless a frame was forged, each answer is just what I'd get by decoding every kept frame in order and picking by the question's rule, whatever I asked before. For both questions, it's marked just if bytes were skipped after its frame, and before the next stored snapshot with a greater time, or before the end if there's none.
11. A question that needs a frame that can't be decoded fails as decoding does, and spoils no later question.
12. A time affects no price or listing, and a snapshot without one takes no bytes for it. On a steady clock a time takes at most 3 bytes a frame on average, though a key frame's and the next one may take more.
13. With a period, a snapshot gets a key frame when its slot differs from that of the last accepted snapshot that had a time. Restarting forgets neither the period nor that slot.
14. Opening decodes no quotes, and a question decodes nothing before its key frame. Stepping through by rising times costs about one replay in all, where the clock is seldom set back or recordings are joined, and stepping by windows costs about one decoding for each answer. That's within a recording's limit of 32 decoders and 250,000 quotes, which leaves a large grid as few as two. If I follow more places than it has decoders, even on a steady clock, or times run backward or are shuffled throughout, each question may decode from its key frame. Apart from that, the time that windows take grows about in step with the recording's length, whatever its times are.
15. No frame is larger than the limit that I gave for it, counting its size, time and checksum. If the frame that I'd get without a limit fits, I get just that frame. Otherwise the snapshot is refused with that frame's exact size and the limit, even if it's a key frame. No quote is dropped or changed to make it fit.
16. A snapshot that's out of order is refused for that, whatever the limit.

## Other rules
- A listed contract with no bid and no ask keeps what was learned about it. One that's left out of a snapshot has expired, and is new if it comes back.
- A contract that expires in a snapshot isn't a starting point for one that's listed in it.
- The "nearest quoted" strikes are those of the same expiry and right (call or put) that have a bid or an ask. A lower strike counts if this snapshot quotes it, and a higher one if the last snapshot did, since its sides aren't decoded yet. The choice is made when the new contract gets its first quote, from the latest prices that have been decoded.
- A new contract with no quoted strike in its expiry and right starts from a price of 0.
- The caller gives the underlying price, and the shared move is its change. It may be missing, and may use other steps than the quotes. The move is 0 unless this snapshot and the last both have one. Beyond 2^20 steps, the forecasts see its move only to about a millionth of the price. They see no more than 32,767 of those steps or parts, which is about 3% of a large price.
- A contract learns its sensitivity from moves of any size that the forecasts can see, but not from a change in which a side comes or goes. A lone odd quote doesn't replace a sensitivity that's well established.
- One bad underlying price is stored as it was given. It usually costs little once 100 snapshots have passed, but that isn't promised (README.md). The encoder has every contract learn faster for a while whenever a sample of them seems stuck on wrong sensitivities, whatever the cause. They keep their prices and start from the sensitivities that they had.
- A forged frame whose time can't be read counts as a snapshot with no time. The times after it may be wrong until the next key frame, but a question that picks one of those fails.
- When a snapshot from one time to another can't be decoded, asking again goes on to the next one.
- The encoder may write different bytes or a new format, and older readers may refuse those. But recordings have to stay readable, so any change to the forecasts has to be marked in the frame. A decoder refuses a flag or a pace that it doesn't know, and a change of format anywhere but at a key frame.
- `salvage_frames` skips a frame whose body is empty or begins with four bytes of 0xff, even if its size and checksum are good. No encoder writes one, and repeated or erased bytes can make one by accident, which would break rule 8.
- A frame gives way to a key frame that crosses its end only if no sound frame comes directly after it. It stays if one does, even if that one then gives way itself. A key frame that's given way to can give way in turn, as when two recorders in a row are killed, and all that's skipped is then one stretch.
- Windows that overlap follow one more place than those that don't, since each has to go back to where the last began. So they're slow on 32 joined recordings that have the same times, or on two of a large grid.
