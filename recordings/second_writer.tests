// Writes the second format, which the package now only reads. Tests compare its bytes with those
// that the package wrote at the time, and so notice any change to how they'd be read.

import leb128
import optiongrid { Snapshot }
import ../coder/framing
import ../coder/listing
import ../coder/zigzag
import ../lanes/chain { Chain }
import ../lanes/tracks

// body/flags.stet describes the layout and the flags.
pub fn second_frames(snapshots: [Snapshot]) -> List<List<u8>> {
  var chain = Chain(:second), underlying: Int? = none, checksum: u32 = 0, frames = List<List<u8>>()
  for snapshot in snapshots {
    var body: List<u8> = [if frames.is_empty() { 17 } else { 16 }]
    if snapshot.underlying is some(price) {
      body[0] |= 2
      leb128.put(edit body, zigzag.to_code(price, underlying else 0))
    }

    contracts = snapshot.quotes.map(quote => quote.contract)
    if contracts != chain.book.contracts {
      body[0] |= 4
      listing.write(chain.book.contracts, contracts, edit body)
      chain.relist(contracts)
    }

    changes = chain.changes_to(snapshot.quotes) else panic("they're listed")
    move = tracks.move_between(underlying, snapshot.underlying)
    pace = chain.write(snapshot.quotes, changes, move, edit body)
    body[0] |= u8(Int(pace)) << 5
    underlying = snapshot.underlying

    var frame = List<u8>()
    checksum = framing.write(body, checksum, edit frame)
    frames.push(frame)
  }

  frames
}
