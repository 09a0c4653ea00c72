// Turns frames back into snapshots, once it has checked that each may come next.

part of optiongrid

// What a decoder has learned since the last key frame, in that frame's format.
type Model = empty | serial(Serial) | lanes(Chain)

spec fn Model.contract_count(self) -> Size {
  match self {
    :empty => 0
    :serial(model) => model.grid.contracts.size
    :lanes(model) => model.book.contracts.size
  }
}

type History { model: Model = :empty, stamps: Stamps = Stamps(), underlying: Int? = none }

pub type Decoder { history: History, checksum: u32? }

pub fn Decoder.new() -> Decoder { Decoder { history: History {}, checksum: none } }

spec fn comes_after(bytes: [u8], last: u32?) -> Bool {
  framing.read(bytes) is some(frame)
    and not has_key_flag(frame.body)
    and last is some(checksum)
    and frame.follows(checksum)
}

// Returns the frame's snapshot. After a :malformed frame the decoder needs a key frame. Any other
// failure leaves it as it was.
pub fn Decoder.decode(edit self, bytes: [u8]) -> Snapshot fails BadFrame {
  claim if fails :wrong_size | :needs_key_frame | :wrong_checksum { identical(self, old self) }

  claim if fails :malformed { @checksum is none }
  claim if succeeds and (old @checksum) is none { is_key_frame(bytes) }

  // The frames that get past the checksum are just the key frames, and those that come next.
  claim (succeeds or fails :malformed) == (is_key_frame(bytes) or comes_after(bytes, old @checksum))
  claim if succeeds {
    framing.read(bytes) is some(frame) and @checksum == frame.checksum
  }

  // A small frame can't make a large grid.
  claim if succeeds {
    result.quotes.size <= (old @history.model).contract_count() + bytes.size
  }

  frame = framing.read(bytes) else fail :wrong_size
  starts_over = has_key_flag(frame.body)
  previous = if starts_over { 0 } else { @checksum else fail :needs_key_frame }
  if not frame.follows(previous) { fail :wrong_checksum }

  if starts_over { @history = History {} }
  @checksum = none
  snapshot = @history.read_body(frame.body) catch _ { fail :malformed }
  @checksum = frame.checksum
  snapshot
}

fn History.read_body(edit self, body: [u8]) -> Snapshot {
  var input = cursor.new(body)
  time = @stamps.read(edit input)
  flags = input.u8()
  var underlying: Int? = none
  if flags & has_underlying != 0 {
    underlying = zigzag.from_code(input.varint(), @underlying else 0)
  }

  before = replace(edit @underlying, underlying)
  format = lanes_format(flags)
  if @model is :empty {
    @model = if format is some(known) { :lanes(Chain(known)) } else { :serial(Serial {}) }
  }

  if edit @model is :lanes(model) and format == model.format {
    pace = Pace.all.get(flags >> pace_shift) else fail BadFrame.malformed
    if flags & has_listing != 0 { model.relist(listing.read(model.book.contracts, edit input)) }
    if format == :third and flags & has_evidence_limit != 0 { model.relearn(input.le32()) }
    model.read(input.rest, pace, tracks.move_between(before, underlying))
    return Snapshot { underlying, quotes: model.book.quotes, time }
  }

  if edit @model is :serial(model) and flags & ~shared_flags == 0 {
    if flags & has_listing != 0 {
      model.grid.relist(listing.read(model.grid.contracts, edit input))
    }

    restored = model.read_quotes(input.rest, track.move_between(before, underlying))
    return Snapshot { underlying, quotes: restored, time }
  }

  fail BadFrame.malformed
}

// Returns none unless the flags are those of a frame in lanes.
fn lanes_format(flags: u8) -> Format? {
  if flags & in_third_format != 0 {
    :third
  } else if flags & in_second_format != 0 {
    :second
  } else {
    none
  }
}
