# Notes

## Open questions about the spec
- **May a faster coder write different bytes?** It's taken that it may, since the spec asks for exact quotes and doesn't fix a format. The encoder writes only the format in lanes, under its own flag. The decoder reads the first format too, but a program that was built before the lanes can't read new recordings.
- **Does it have to learn from large moves?** The spec says that it learns each contract's sensitivity. The lanes learn nothing from a change that escapes, so a contract that always moves by more than about 128 steps never learns one, as it did in the first format. Its quotes are still exact, but take more bytes (README.md has figures). The alternative is to learn from escapes too, in a third format, which today's readers would refuse.
- **Where does the shared move come from?** The caller gives the underlying price with each snapshot, and the move is its change. The package doesn't infer it from the quotes.
- **Which way does a tie go, and what are "both ends"?** They're taken to be the encoder and the decoder. Of two quoted strikes that are equally near, the lower wins.
- **Which strikes count as "nearest quoted"?** Those of the same expiry and right (call or put) that have a bid or an ask. A lower strike counts if this snapshot quotes it, and a higher one if the last snapshot did, since its sides aren't decoded yet. The choice is made when the new contract gets its first quote, from the latest prices that have been decoded.
- **Should a misplaced key frame be refused?** It's accepted, since that's how a caller seeks, and frames have no numbers. So one that's delivered twice or late gives its old prices with no error, and frames that were lost just before one aren't noticed. The alternative is a new format that numbers its frames, with a separate call to seek.
- **What should a recording that's cut short or has a damaged size give?** `split_frames` refuses all of it, so that no loss is silent, and `frame_size` can't tell a damaged size from a frame that's still coming. The caller has to recover the sound frames, as README.md describes. The alternative is a call that does so, and says what it skipped.

## Rules that must always hold
1. I get back exactly the snapshots that I put in, even where a quote is missing, crossed, negative or absurd.
2. When contracts are listed or expire, the others keep their prices and all that was learned about them.
3. A new contract starts from its nearest quoted strike, and the encoder and the decoder choose the same one.
4. A frame that's damaged, repeated or out of order is refused, and isn't turned into wrong prices. A key frame is only checked for damage.
5. No bytes and no prices crash my program, and a small frame can't fill its memory.
6. A snapshot that's refused doesn't spoil the recording.
7. Decoding delivers millions of quotes a second.

## Other rules
- A listed contract with no bid and no ask keeps what was learned about it. One that's left out of a snapshot has expired, and is new if it comes back.
- A contract that expires in a snapshot isn't a starting point for one that's listed in it.
- A new contract with no quoted strike in its expiry and right starts from a price of 0.
- The underlying price may be missing, and may use other steps than the quotes. The move is 0 unless this snapshot and the last both have one. Beyond 2^20 steps, the forecasts see its move only to about a millionth of the price. They see no more than 32,767 of those steps or parts, which is about 3% of a large price.
- Snapshots have no time. A caller that needs one keeps it beside the frame.
- Recordings have to stay readable, so any change to the forecasts needs a new flag in the frame. A decoder refuses a flag that it doesn't know, and a change of format anywhere but at a key frame.
