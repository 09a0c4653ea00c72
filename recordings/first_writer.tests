// Writes the first format, which the package now only reads. It codes one quote at a time, so it's
// also the plain version that the encoder is compared with.

import leb128
import optiongrid { OutOfOrder, Snapshot }
import ../coder/entropy
import ../coder/framing
import ../coder/listing
import ../coder/zigzag
import ../first_format/serial { Serial }
import ../first_format/track

pub type FirstWriter { model: Serial = Serial {}, underlying: Int? = none, checksum: u32? = none }

pub fn FirstWriter.new() -> FirstWriter { FirstWriter {} }

// body/flags.stet describes the layout and the flags.
pub fn FirstWriter.encode(edit self, snapshot: Snapshot) -> List<u8> fails OutOfOrder {
  var body: List<u8> = [if @checksum is none { 1 } else { 0 }]
  if snapshot.underlying is some(price) {
    body[0] |= 2
    leb128.put(edit body, zigzag.to_code(price, @underlying else 0))
  }

  contracts = snapshot.quotes.map(quote => quote.contract)
  if contracts != @model.grid.contracts {
    if listing.find_disorder(contracts) is some(position) { fail OutOfOrder { position } }
    body[0] |= 4
    listing.write(@model.grid.contracts, contracts, edit body)
    @model.grid.relist(contracts)
  }

  var writer = entropy.Writer()
  @model.grid.advance(track.serial_move(@underlying, snapshot.underlying), (i, forecast) => {
    prices = forecast.last.after(snapshot.quotes[i])
    @model.odds.write(edit writer, forecast, prices)
    prices
  })

  @underlying = snapshot.underlying
  writer.finish(edit body)

  var frame = List<u8>()
  @checksum = framing.write(body, @checksum else 0, edit frame)
  frame
}

pub fn first_frames(snapshots: [Snapshot]) -> List<List<u8>> {
  var encoder = FirstWriter()
  snapshots.map(snapshot => encoder.encode(snapshot))
}
