// A lossless coder for snapshots of option prices. Each snapshot becomes one frame, which builds on
// the frames before it. A frame's body is:
//
//   1 byte    the flags below
//   varint    the zigzag code of the underlying price against the last one or 0, if it has one
//   edits     to the list of contracts, if that has changed (coder/listing.stet)
//   the rest  each contract's quote against its forecast (coder/residuals.stet)

pub module

// No bytes and no prices may crash the caller, here or in the modules that this imports.
must not panic

import cursor
import leb128
import ./coder/entropy
import ./coder/framing
import ./coder/grid { Grid }
import ./coder/listing
import ./coder/quotes
import ./coder/residuals { Odds }
import ./coder/track { Move, move_between }
import ./coder/zigzag

pub type Right = quotes.Right
pub type Contract = quotes.Contract
pub type Quote = quotes.Quote
pub type Snapshot = quotes.Snapshot

const is_key: u8 = 1  // The frame builds on no other.
const has_underlying: u8 = 2
const has_listing: u8 = 4
const known_flags = is_key | has_underlying | has_listing

// The quote at this position repeats a contract, or belongs earlier.
pub data OutOfOrder { position: Size }

OutOfOrder is Shown {
  fn text(self) -> Text {
    "quote {@position} doesn't come after the one before it, by expiry, strike and then right"
  }
}

pub type BadFrame = wrong_size | needs_key_frame | wrong_checksum | malformed

BadFrame is Shown {
  fn text(self) -> Text {
    match self {
      :wrong_size => "the bytes aren't exactly one frame"
      :needs_key_frame => "decoding has to start at a key frame"
      :wrong_checksum => "the frame is damaged, or doesn't follow the last one that was decoded"
      :malformed => "the frame has a good checksum, but isn't in this format"
    }
  }
}

// What both ends know after a frame.
type History { grid: Grid = Grid(), odds: Odds = Odds(), underlying: Int? = none }

pub type Encoder { history: History, checksum: u32?, writer: entropy.Writer }

pub fn Encoder.new() -> Encoder {
  Encoder { history: History {}, checksum: none, writer: entropy.Writer() }
}

// Returns the snapshot's frame. Its quotes have to be in the order of `Contract.sort_key`, with no
// contract twice. If they aren't, the encoder is left as it was.
pub fn Encoder.encode(edit self, snapshot: Snapshot) -> List<u8> fails OutOfOrder {
  claim if quotes.is_ordered(snapshot.quotes.map(quote => quote.contract)) { succeeds }
  claim if fails { identical(self, old self) }

  var body: List<u8> = [if @checksum is none { is_key } else { 0 }]
  if snapshot.underlying is some(price) {
    body[0] |= has_underlying
    leb128.put(edit body, zigzag.to_code(price, @history.underlying else 0))
  }

  if not has_contracts(snapshot.quotes, @history.grid.contracts) {
    contracts = snapshot.quotes.map(quote => quote.contract)
    if listing.find_disorder(contracts) is some(position) { fail OutOfOrder { position } }
    body[0] |= has_listing
    listing.write(@history.grid.contracts, contracts, edit body)
    @history.grid.relist(contracts)
  }

  move = move_between(@history.underlying, snapshot.underlying)
  @history.write_quotes(snapshot.quotes, move, edit @writer)
  @history.underlying = snapshot.underlying
  @writer.finish(edit body)

  var frame = List<u8>()
  @checksum = framing.write(body, @checksum else 0, edit frame)
  frame
}

// Makes the next frame a key frame, where decoding can start. It forgets all that was learned, so
// that frame and the next few are larger.
pub fn Encoder.restart(edit self) { self = Encoder() }

fn has_contracts(given: [Quote], contracts: [Contract]) -> Bool {
  given.size == contracts.size and every i in 0..given.size { given[i].contract == contracts[i] }
}

simd fn History.write_quotes(edit self, given: [Quote], move: Move, edit writer: entropy.Writer) {
  require given.size == @grid.contracts.size

  @grid.advance(move, (i, forecast) => {
    prices = forecast.last.after(given[i])
    @odds.write(edit writer, forecast, prices)
    prices
  })
}

pub type Decoder { history: History, checksum: u32? }

pub fn Decoder.new() -> Decoder { Decoder { history: History {}, checksum: none } }

// Returns the frame's snapshot. After a :malformed frame the decoder needs a key frame. Any other
// failure leaves it as it was.
pub fn Decoder.decode(edit self, bytes: [u8]) -> Snapshot fails BadFrame {
  claim if fails :wrong_size | :needs_key_frame | :wrong_checksum { identical(self, old self) }
  claim if fails :malformed { @checksum is none }
  claim if succeeds and (old @checksum) is none { is_key_frame(bytes) }

  // A small frame can't make a large grid.
  claim if succeeds {
    result.quotes.size <= (old @history.grid.contracts).size + bytes.size
  }

  frame = framing.read(bytes) else fail :wrong_size
  starts_over = has_key_flag(frame.body)
  previous = if starts_over { 0 } else { @checksum else fail :needs_key_frame }
  if not frame.follows(previous) { fail :wrong_checksum }

  if starts_over { @history = History {} }
  @checksum = none
  snapshot = @history.read_body(frame.body) catch _ { fail :malformed }
  @checksum = frame.checksum
  snapshot
}

fn History.read_body(edit self, body: [u8]) -> Snapshot {
  var input = cursor.new(body)
  flags = input.u8()
  if flags & ~known_flags != 0 { fail BadFrame.malformed }

  var underlying: Int? = none
  if flags & has_underlying != 0 {
    underlying = zigzag.from_code(input.varint(), @underlying else 0)
  }

  if flags & has_listing != 0 { @grid.relist(listing.read(@grid.contracts, edit input)) }

  restored = @read_quotes(input.rest, move_between(@underlying, underlying))
  @underlying = underlying
  Snapshot { underlying, quotes: restored }
}

simd fn History.read_quotes(edit self, stream: [u8], move: Move) -> List<Quote> {
  claim if succeeds { result.size == (old @grid.contracts).size }

  var reader = entropy.Reader(stream)
  var restored = @grid.contracts.map(contract => Quote { contract })
  @grid.advance(move, (i, forecast) => {
    prices = @odds.read(edit reader, forecast)
    restored[i].bid = prices.quoted_bid()
    restored[i].ask = prices.quoted_ask()
    prices
  })

  if not reader.is_finished() { fail BadFrame.malformed }
  restored
}

// Returns the size of the frame that a stream's bytes begin with, or none if it hasn't all come.
pub fn frame_size(bytes: [u8]) -> Size? { framing.first_size(bytes) }

// Splits frames that were stored end to end, without decoding or checking them.
pub fn split_frames(recording: [u8]) -> List<[u8]> fails BadFrame {
  var frames = List<[u8]>(), rest = recording
  while not rest.is_empty() {
    size = frame_size(rest) else fail :wrong_size
    frames.push(rest[..size])
    rest = rest[size..]
  }

  frames
}

// Whether the bytes are an undamaged frame that any decoder can start from.
pub fn is_key_frame(bytes: [u8]) -> Bool {
  framing.read(bytes) is some(frame) and has_key_flag(frame.body) and frame.follows(0)
}

fn has_key_flag(body: [u8]) -> Bool { body.first() is some(flags) and flags & is_key != 0 }
