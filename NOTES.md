# Notes

## Open questions about the spec
- **Where does the shared move come from?** The caller gives the underlying price with each snapshot, and the move is its change. The package doesn't infer it from the quotes.
- **Which way does a tie go, and what are "both ends"?** They're taken to be the encoder and the decoder. Of two quoted strikes that are equally near, the lower wins.
- **Which strikes count as "nearest quoted"?** Those of the same expiry and right (call or put) that have a bid or an ask. Lower strikes count as this snapshot quotes them, and higher ones, which aren't decoded yet, as the last snapshot did.

## Rules that must always hold
1. I get back exactly the snapshots that I put in, even where a quote is missing, crossed, negative or absurd.
2. When contracts are listed or expire, the others keep their prices and all that was learned about them.
3. A new contract starts from its nearest quoted strike, and the encoder and the decoder choose the same one.
4. A frame that's damaged, repeated or out of order is refused, and isn't turned into wrong prices.
5. No bytes and no prices crash my program, and a small frame can't fill its memory.
6. A snapshot that's refused doesn't spoil the recording.
7. Decoding delivers millions of quotes a second.
