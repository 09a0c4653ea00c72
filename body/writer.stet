// Writes frames' bodies in the third format. body/flags.stet has their layout.

import leb128
import ../coder/listing { OutOfOrder, ordered_contracts }
import ../coder/quotes { Snapshot, is_ordered }
import ../coder/stamps { Stamps }
import ../coder/zigzag
import ../lanes/audit { Audit }
import ../lanes/chain { Chain }
import ../lanes/tracks
import ../lanes/watch { Watch }
import ./flags { Flags, has_key_flag }

// What an encoder has learned since the last key frame.
pub type BodyWriter {
  chain: Chain = Chain(),
  watch: Watch = Watch(),
  audit: Audit = Audit(),
  stamps: Stamps = Stamps(),
  underlying: Int? = none,
}

// It's inline since a writer is large, and each restart would otherwise copy one.
pub inline fn BodyWriter.new() -> BodyWriter { BodyWriter {} }

// A key frame's body has to be the first that this writer writes.
pub fn BodyWriter.write(edit self, snapshot: Snapshot, is_key: Bool) -> List<u8> fails OutOfOrder {
  claim succeeds == is_ordered(snapshot.quotes.map(quote => quote.contract))
  claim if fails { identical(self, old self) }
  claim if succeeds { has_key_flag(result) == is_key }

  // The first byte is kept for the flags, which aren't all known until the rest is written.
  var body: List<u8> = [0]
  var flags = Flags { is_key, has_underlying: snapshot.underlying is not none, coding: :third }
  if snapshot.underlying is some(price) {
    leb128.put(edit body, zigzag.to_code(price, @underlying else 0))
  }

  changes = @chain.changes_to(snapshot.quotes) else {
    contracts = ordered_contracts(snapshot)
    flags.has_listing = true
    listing.write(@chain.book.contracts, contracts, edit body)
    @chain.relist(contracts)
    @chain.changes_to(snapshot.quotes) else never
  }

  move = tracks.move_between(@underlying, snapshot.underlying)
  if @audit.observe(@chain, changes, move) is some(limit) {
    flags.coding = :third_with_limit
    body.put_le32(limit)
    @chain.relearn(limit)
  }

  @watch.observe(changes, snapshot.quotes.size)
  flags.pace = Int(@chain.write(snapshot.quotes, changes, move, edit body, @watch.is_wild()))
  body[0] = flags.to_byte()
  @underlying = snapshot.underlying

  if snapshot.time is some(time) {
    var stamp = @stamps.write(time)
    stamp[0] |= u8(is_key)
    body = stamp + body
  }

  body
}
