# Notes

## Rules that must always hold
1. I get back exactly the snapshots that I put in, with their times, even where a quote is missing, crossed, negative or absurd. That holds for recordings that I've already stored, in any format.
2. When contracts are listed or expire, the others keep their prices and all that was learned about them.
3. A new contract starts from its nearest quoted strike, and the encoder and the decoder choose the same one. A tie goes to the lower strike.
4. A frame that's damaged, repeated or out of order is refused, and isn't turned into wrong prices. But an undamaged key frame is always accepted, even if it's repeated or late, since that's how a replay seeks.
5. No bytes, prices, times, limits or questions crash my program, and a small frame can't fill its memory.
6. A snapshot that's out of order is refused for that, whatever limit I gave. Any other gets just the frame that it would without a limit, if that whole frame fits. If it doesn't, even as a key frame, it's refused with that frame's exact size and the limit. After either refusal, later frames are the same as if I'd never offered it.
7. In a native build, decoding delivers millions of quotes a second. So does encoding the demo's market with a limit.
8. Saving (`salvage_frames`) and opening keep the same frames and skip the same stretches, which together make up the recording, each byte once. They never fail, take seconds at most on 10 MB of anything, and keep an undamaged recording whole, whatever its frames contain. Unless a frame was forged, a new decoder turns the kept frames into the snapshots that they were made from.
9. Unless a frame was forged, each answer is just what I'd get by decoding every kept frame in order and picking by the question's rule, whatever I asked before. Its `has_gap_after` is true just if bytes were skipped after its frame, and before the next stored snapshot with a greater time, or before the end if there's none. A question that needs a frame that can't be decoded fails as decoding does, and spoils no later question.
10. A time affects no price or listing, and a snapshot without one takes no bytes for it. On a steady clock a time takes at most 3 bytes a frame on average, though a key frame's and the next one may take more.
11. With a period, a snapshot gets a key frame when its time is in another interval than the last accepted time. A time's interval is the time divided by the period, rounded down. Restarting forgets neither the period nor that time.
12. Opening decodes no quotes, and a question decodes nothing before its key frame. Stepping by rising times costs about one replay in all, where the clock is seldom set back or recordings are joined, and stepping by windows costs about one decoding for each answer. That takes a decoder for each place that I follow, and one more if windows overlap. A recording keeps at most 32, which hold at most 250,000 quotes unless there are just two. If that's too few, or times run backward or are shuffled throughout, each question may decode from its key frame. Apart from that, the time that windows take grows about in step with the recording's length, whatever its times are.

## Other rules
- A listed contract with no bid and no ask keeps what was learned about it. One that's left out of a snapshot has expired, and is new if it comes back.
- The "nearest quoted" strikes are those of the same expiry and right (call or put) that have a bid or an ask. A lower strike counts if this snapshot quotes it, and a higher one if the last snapshot did, since its sides aren't decoded yet. One that expires in this snapshot doesn't count. The choice is made when the new contract gets its first quote, from the latest prices that have been decoded. If there's no such strike, it starts from a price of 0.
- The shared move is the change in the underlying price, and is 0 unless this snapshot and the last both have one. If that price is beyond 2^20 steps, the forecasts see its move only to about a millionth of the price, and see no more than about 3% of it.
- A contract learns its sensitivity from moves of any size that the forecasts can see, but not from a change in which a side comes or goes. A lone odd quote doesn't replace a sensitivity that's well established.
- The encoder has every contract learn faster for a while whenever a sample of them seems stuck on wrong sensitivities, whatever the cause. They keep their prices and start from the sensitivities that they had.
- A forged frame whose time can't be read counts as a snapshot with no time. The times after it may be wrong until the next key frame, but a question that picks one of those fails.
- When a window's next snapshot can't be decoded, asking again goes on to the one after it.
- A decoder refuses a frame with flags that it doesn't know, and a change of format anywhere but at a key frame.
- Saving skips a frame whose body is empty or begins with four bytes of 0xff, even if its size and checksum are good. No encoder writes one, and repeated or erased bytes can make one by accident, which would break rule 8.
- In saving, a frame that a key frame crosses is kept if a good frame directly follows it, even if that one is then skipped as cut short. The key frame that cuts one short can be cut short in turn, as when two recorders in a row are killed, and all that's skipped is then one stretch.
