// Reads frames' bodies in any of the three formats. body/flags.stet has their layout.

import cursor { Cursor }
import ../coder/listing
import ../coder/quotes { Quote, Snapshot }
import ../coder/stamps { Stamps }
import ../coder/zigzag
import ../first_format/serial { Serial }
import ../first_format/track
import ../lanes/chain { Chain, Format, Pace }
import ../lanes/tracks
import ./flags { Flags }

// The flags have a pace that their format doesn't, or another format than the key frame's.
pub type InvalidFlags {}

// The key frame's format decides which of these a reader has.
type Model = empty | serial(Serial) | lanes(Chain)

// What a decoder has learned since the last key frame.
pub type BodyReader { model: Model = :empty, stamps: Stamps = Stamps(), underlying: Int? = none }

// It's inline since a reader is large, and each key frame would otherwise copy one.
pub inline fn BodyReader.new() -> BodyReader { BodyReader {} }

pub spec fn BodyReader.contract_count(self) -> Size {
  match @model {
    :empty => 0
    :serial(model) => model.grid.contracts.size
    :lanes(model) => model.book.contracts.size
  }
}

// A key frame's body needs a new reader. One that has failed can't be used again.
pub fn BodyReader.read(edit self, body: [u8]) -> Snapshot {
  var input = cursor.new(body)
  time = @stamps.read(edit input)
  flags = Flags.from_byte(input.u8())
  var underlying: Int? = none
  if flags.has_underlying {
    underlying = zigzag.from_code(input.varint(), @underlying else 0)
  }

  before = replace(edit @underlying, underlying)
  quotes = match flags.coding {
    :first => @read_first_format(flags, before, edit input)
    :second => @read_in_lanes(:second, flags, before, edit input)
    :third | :third_with_limit => @read_in_lanes(:third, flags, before, edit input)
  }

  Snapshot { underlying, quotes, time }
}

// `before` is the last snapshot's underlying price.
fn BodyReader.read_in_lanes(
  edit self,
  format: Format,
  flags: Flags,
  before: Int?,
  edit input: Cursor,
) -> List<Quote> {
  if @model is :empty { @model = :lanes(Chain(format)) }
  :lanes(model) = edit @model else fail InvalidFlags {}
  if model.format != format { fail InvalidFlags {} }
  pace = Pace.all.get(flags.pace) else fail InvalidFlags {}

  if flags.has_listing { model.relist(listing.read(model.book.contracts, edit input)) }
  if flags.coding == :third_with_limit { model.relearn(input.le32()) }
  model.read(input.rest, pace, tracks.move_between(before, @underlying))
  model.book.quotes
}

fn BodyReader.read_first_format(
  edit self,
  flags: Flags,
  before: Int?,
  edit input: Cursor,
) -> List<Quote> {
  if @model is :empty { @model = :serial(Serial {}) }
  :serial(model) = edit @model else fail InvalidFlags {}
  if flags.pace != 0 { fail InvalidFlags {} }

  if flags.has_listing {
    model.grid.relist(listing.read(model.grid.contracts, edit input))
  }

  model.read_quotes(input.rest, track.serial_move(before, @underlying))
}
