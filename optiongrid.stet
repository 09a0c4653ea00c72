// A lossless coder for snapshots of option prices. Each snapshot becomes one frame, which builds on
// the frames before it. A frame's body is:
//
//   stamp     the snapshot's time, if it has one (coder/stamps.stet)
//   1 byte    the flags below
//   varint    the zigzag code of the underlying price against the last one or 0, if it has one
//   edits     to the list of contracts, if that has changed (coder/listing.stet)
//   4 bytes   a limit on each contract's evidence, if it has to learn again (lanes/audit.stet)
//   the rest  each contract's quote against its forecast (lanes/chain.stet)
//
// The encoder writes the third format. A frame with neither format's flag is in the first, whose
// quotes coder/serial.stet reads.

pub module

part proofs/limits, proofs/replay, proofs/salvage, replay/bookmarks, replay/player, replay/recording

// No bytes, prices, times, limits or questions may crash the caller, here or in what this imports.
must not panic

import cursor
import leb128
import ./coder/checksums { Checksums }
import ./coder/framing
import ./coder/listing
import ./coder/quotes
import ./coder/serial { Serial }
import ./coder/slots { Period, Slots }
import ./coder/stamps { Stamps }
import ./coder/track
import ./coder/zigzag
import ./lanes/audit { Audit }
import ./lanes/chain { Chain, Format, Pace }
import ./lanes/tracks
import ./lanes/watch { Watch }
import ./replay/timeline { Timeline }

pub type Right = quotes.Right
pub type Contract = quotes.Contract
pub type Quote = quotes.Quote
pub type Snapshot = quotes.Snapshot

const is_key: u8 = 1  // The frame builds on no other. A stamp has this flag too.
const has_underlying: u8 = 2
const has_listing: u8 = 4
const in_third_format: u8 = 8
const in_second_format: u8 = 16
const has_evidence_limit: u8 = 16  // That's what the same bit means in the third format.
const pace_shift = 5  // In those two formats, the top three bits hold the snapshot's Pace.
const shared_flags = is_key | has_underlying | has_listing

// The quote at this position repeats a contract, or belongs earlier.
pub data OutOfOrder { position: Size }

OutOfOrder is Shown {
  fn text(self) -> Text {
    "quote {@position} doesn't come after the one before it, by expiry, strike and then right"
  }
}

// The snapshot's whole frame would have taken `size` bytes, which is more than the limit.
pub data TooLarge { size: Size, limit: Int }

TooLarge is Shown {
  fn text(self) -> Text {
    "the frame would take {@size} bytes, but the limit is {@limit}"
  }
}

pub data BadPeriod { period: Int }

BadPeriod is Shown {
  fn text(self) -> Text { "the period has to be at least 1, but is {@period}" }
}

pub type BadFrame = wrong_size | needs_key_frame | wrong_checksum | malformed

BadFrame is Shown {
  fn text(self) -> Text {
    match self {
      :wrong_size => "the bytes aren't exactly one frame"
      :needs_key_frame => "decoding has to start at a key frame"
      :wrong_checksum => "the frame is damaged, or doesn't follow the last one that was decoded"
      :malformed => "the frame has a good checksum, but isn't in this format"
    }
  }
}

pub type Encoder {
  chain: Chain = Chain(),
  watch: Watch = Watch(),
  audit: Audit = Audit(),
  stamps: Stamps = Stamps(),
  underlying: Int? = none,
  checksum: u32? = none,
  slots: Slots = Slots(),
}

pub fn Encoder.new() -> Encoder { Encoder {} }

// This encoder also makes a key frame of each snapshot whose time is in another slot than the last
// time that it accepted. A time's slot is the time divided by the period, rounded down.
pub fn Encoder.with_period(period: Int) -> Encoder fails BadPeriod {
  claim fails == (period < 1)
  claim if succeeds {
    result.checksum is none and result.slots.period == period and result.slots.last_time is none
  }

  Encoder { slots: Slots(Period.of(period) else fail BadPeriod { period }) }
}

// Returns the snapshot's frame. Its quotes have to be in the order of `Contract.sort_key`, with no
// contract twice. If they aren't, the encoder is left as it was.
pub fn Encoder.encode(edit self, snapshot: Snapshot) -> List<u8> fails OutOfOrder {
  claim succeeds == quotes.is_ordered(snapshot.quotes.map(quote => quote.contract))
  claim if fails { identical(self, old self) }

  // The first frame is a key frame, and so is one in a new slot. Any other's checksum runs on from
  // the last one's.
  spec last = if (old @slots).is_new(snapshot.time) { none } else { old @checksum }

  claim if succeeds {
    if last is none { is_key_frame(result) } else { comes_after(result, last) }
  }

  claim if succeeds {
    framing.read(result) is some(frame) and @checksum == frame.checksum
  }

  claim if succeeds {
    @slots.period == (old @slots).period
      and @slots.last_time == (snapshot.time else (old @slots).last_time)
  }

  // A snapshot that's about to be refused mustn't restart the encoder.
  if @slots.is_new(snapshot.time) {
    _ = ordered_contracts(snapshot)
    @restart()
  }

  var body: List<u8> = [if @checksum is none { is_key } else { 0 }]
  body[0] |= in_third_format
  if snapshot.underlying is some(price) {
    body[0] |= has_underlying
    leb128.put(edit body, zigzag.to_code(price, @underlying else 0))
  }

  changes = @chain.changes_to(snapshot.quotes) else {
    contracts = ordered_contracts(snapshot)
    body[0] |= has_listing
    listing.write(@chain.book.contracts, contracts, edit body)
    @chain.relist(contracts)
    @chain.changes_to(snapshot.quotes) else never
  }

  move = tracks.move_between(@underlying, snapshot.underlying)
  if @audit.observe(@chain, changes, move) is some(limit) {
    body[0] |= has_evidence_limit
    body.put_le32(limit)
    @chain.relearn(limit)
  }

  @watch.observe(changes, snapshot.quotes.size)
  pace = @chain.write(snapshot.quotes, changes, move, edit body, @watch.is_wild())
  body[0] |= u8(Int(pace)) << pace_shift
  @underlying = snapshot.underlying
  @slots.accept(snapshot.time)

  if snapshot.time is some(time) {
    var stamp = @stamps.write(time)
    stamp[0] |= body[0] & is_key
    body = stamp + body
  }

  var frame = List<u8>()
  @checksum = framing.write(body, @checksum else 0, edit frame)
  frame
}

// The same as `encode`, but it refuses a snapshot whose whole frame would take more than `limit`
// bytes. That leaves the encoder as it was too.
pub fn Encoder.encode_within(edit self, snapshot: Snapshot, limit: Int) -> List<u8>
    fails OutOfOrder | TooLarge {
  // No frame is too large to send, and a refusal leaves no trace in later ones.
  claim if succeeds { result.size <= limit }
  claim if fails { identical(self, old self) }

  // It does just what `encode` would, unless that frame is over the limit.
  claim match encoded(old self, snapshot) {
    :disordered(position) => fails OutOfOrder(refusal) and refusal.position == position
    :framed(frame, after) if frame.size <= limit =>
      succeeds and result == frame and identical(self, after)
    :framed(frame, _) =>
      fails TooLarge(refusal) and refusal.size == frame.size and refusal.limit == limit
  }

  // A frame's size isn't known until the encoder has learned from its snapshot, and no decoder will
  // see one that's refused. So it's tried on a copy.
  var trial = copy self
  frame = trial.encode(snapshot)
  if frame.size > limit { fail TooLarge { size: frame.size, limit } }
  self = trial
  frame
}

fn ordered_contracts(snapshot: Snapshot) -> List<Contract> fails OutOfOrder {
  contracts = snapshot.quotes.map(quote => quote.contract)
  if listing.find_disorder(contracts) is some(position) { fail OutOfOrder { position } }
  contracts
}

// Makes the next frame a key frame, where decoding can start. It forgets all that was learned, so
// that frame and the next few are larger. It keeps the period and the last slot.
pub fn Encoder.restart(edit self) {
  claim @checksum is none and identical(@slots, old @slots)

  self = Encoder { slots: @slots }
}

// What a decoder has learned since the last key frame, in that frame's format.
type Model = empty | serial(Serial) | lanes(Chain)

spec fn Model.contract_count(self) -> Size {
  match self {
    :empty => 0
    :serial(model) => model.grid.contracts.size
    :lanes(model) => model.book.contracts.size
  }
}

type History { model: Model = :empty, stamps: Stamps = Stamps(), underlying: Int? = none }

pub type Decoder { history: History, checksum: u32? }

pub fn Decoder.new() -> Decoder { Decoder { history: History {}, checksum: none } }

spec fn comes_after(bytes: [u8], last: u32?) -> Bool {
  framing.read(bytes) is some(frame)
    and not has_key_flag(frame.body)
    and last is some(checksum)
    and frame.follows(checksum)
}

// Returns the frame's snapshot. After a :malformed frame the decoder needs a key frame. Any other
// failure leaves it as it was.
pub fn Decoder.decode(edit self, bytes: [u8]) -> Snapshot fails BadFrame {
  claim if fails :wrong_size | :needs_key_frame | :wrong_checksum { identical(self, old self) }

  claim if fails :malformed { @checksum is none }
  claim if succeeds and (old @checksum) is none { is_key_frame(bytes) }

  // The frames that get past the checksum are just the key frames, and those that come next.
  claim (succeeds or fails :malformed) == (is_key_frame(bytes) or comes_after(bytes, old @checksum))
  claim if succeeds {
    framing.read(bytes) is some(frame) and @checksum == frame.checksum
  }

  // A small frame can't make a large grid.
  claim if succeeds {
    result.quotes.size <= (old @history.model).contract_count() + bytes.size
  }

  frame = framing.read(bytes) else fail :wrong_size
  starts_over = has_key_flag(frame.body)
  previous = if starts_over { 0 } else { @checksum else fail :needs_key_frame }
  if not frame.follows(previous) { fail :wrong_checksum }

  if starts_over { @history = History {} }
  @checksum = none
  snapshot = @history.read_body(frame.body) catch _ { fail :malformed }
  @checksum = frame.checksum
  snapshot
}

fn History.read_body(edit self, body: [u8]) -> Snapshot {
  var input = cursor.new(body)
  time = @stamps.read(edit input)
  flags = input.u8()
  var underlying: Int? = none
  if flags & has_underlying != 0 {
    underlying = zigzag.from_code(input.varint(), @underlying else 0)
  }

  before = replace(edit @underlying, underlying)
  format = lanes_format(flags)
  if @model is :empty {
    @model = if format is some(known) { :lanes(Chain(known)) } else { :serial(Serial {}) }
  }

  if edit @model is :lanes(model) and format == model.format {
    pace = Pace.all.get(flags >> pace_shift) else fail BadFrame.malformed
    if flags & has_listing != 0 { model.relist(listing.read(model.book.contracts, edit input)) }
    if format == :third and flags & has_evidence_limit != 0 { model.relearn(input.le32()) }
    model.read(input.rest, pace, tracks.move_between(before, underlying))
    return Snapshot { underlying, quotes: model.book.quotes, time }
  }

  if edit @model is :serial(model) and flags & ~shared_flags == 0 {
    if flags & has_listing != 0 {
      model.grid.relist(listing.read(model.grid.contracts, edit input))
    }

    restored = model.read_quotes(input.rest, track.move_between(before, underlying))
    return Snapshot { underlying, quotes: restored, time }
  }

  fail BadFrame.malformed
}

// Returns none unless the flags are those of a frame in lanes.
fn lanes_format(flags: u8) -> Format? {
  if flags & in_third_format != 0 {
    :third
  } else if flags & in_second_format != 0 {
    :second
  } else {
    none
  }
}

// Returns the size of the frame that a stream's bytes begin with, or none if it hasn't all come.
pub fn frame_size(bytes: [u8]) -> Size? { framing.first_size(bytes) }

// Splits frames that were stored end to end, without decoding or checking them.
pub fn split_frames(recording: [u8]) -> List<[u8]> fails BadFrame {
  var frames = List<[u8]>(), rest = recording
  while not rest.is_empty() {
    size = frame_size(rest) else fail :wrong_size
    frames.push(rest[..size])
    rest = rest[size..]
  }

  frames
}

// The bytes of a recording from `start` up to `end`, which isn't included.
pub data Stretch { start: Size, end: Size }

// Both lists are in order, and together they have each byte of the recording once.
pub data Salvage { frames: List<[u8]>, skipped: List<Stretch> }

// Saves what it can of a recording that may be cut short or damaged, without decoding it. It keeps
// each sound key frame, and the sound frames that follow on from it. At anything else it skips to
// the next sound key frame, at whatever byte that begins.
//
// A frame that was cut short is sound if the next key frame begins with the bytes that it lost. So
// one that's followed by nothing sound gives way to the first key frame that crosses its end.
pub fn salvage_frames(recording: [u8]) -> Salvage {
  claim terminates

  // The stretches are in order, and are never empty or touching. The frames are all the rest.
  claim are_apart(result.skipped, recording.size + 1)
  claim result.frames.flat_map(frame => frame) == without(recording, result.skipped, recording.size)

  // A new decoder that's given the frames in order finds each one's checksum good.
  claim follow_on(result.frames)

  // Nothing sound is skipped but a cut frame and what's inside it, and only a key frame ends a
  // stretch early.
  claim every stretch in result.skipped { is_lost(recording, stretch) }

  // No frame is kept at the cost of a key frame that cut it short.
  claim every start in starts_of(result.frames, result.skipped, recording.size) {
    not is_cut(recording, start)
  }

  checksums = Checksums(recording)
  var frames = List<[u8]>(), skipped = List<Stretch>()
  var at: Size = 0, kept_end: Size = 0, found = sound_frame_at(checksums, 0, none)
  spec var last: u32? = none
  while at < recording.size {
    invariant kept_end <= at <= recording.size and are_apart(skipped, kept_end)
    invariant frames.flat_map(frame => frame) == without(recording, skipped, kept_end)
    invariant follow_on(frames)
    invariant if last is not none {
      frames.size > 0 and last == checksum_of(frames[frames.size - 1])
    }

    invariant every stretch in skipped { is_lost(recording, stretch) }
    invariant every start in starts_of(frames, skipped, kept_end) { not is_cut(recording, start) }
    invariant last == if at == kept_end { checksum_before(recording, at) } else { none }
    invariant is_frame_at(recording, at, last, found)
    invariant has_nothing_to_keep(recording, kept_end, at)
    decreases recording.size - at

    (end, checksum) = found else {
      at += 1
      found = sound_frame_at(checksums, at, none)
      spec last = none
      continue
    }

    found = sound_frame_at(checksums, end, checksum)
    if found is none and first_key_across(checksums, at, end) is some(key) {
      (at, found) = (key, sound_frame_at(checksums, key, none))
      spec last = none
      continue
    }

    if kept_end < at { skipped.push(Stretch { start: kept_end, end: at }) }
    frames.push(recording[at..end])
    (at, kept_end) = (end, end)
    spec last = checksum
  }

  if kept_end < at { skipped.push(Stretch { start: kept_end, end: at }) }
  Salvage { frames, skipped }
}

// Returns the end and the checksum of the frame that begins here, if it's a sound key frame or
// follows the frame whose checksum was `last`.
fn sound_frame_at(checksums: Checksums, at: Size, last: u32?) -> (Size, u32)? {
  require at <= checksums.bytes.size

  claim is_frame_at(checksums.bytes, at, last, result)

  end = at + try frame_size(checksums.bytes[at..])
  frame = try framing.read(checksums.bytes[at..end])
  if is_accident(frame.body) { return none }
  previous = if has_key_flag(frame.body) { 0 } else { try last }
  if frame.follows_in(checksums, end, previous) { (end, frame.checksum) } else { none }
}

// Finds the first sound key frame that begins inside these bytes and ends after them.
fn first_key_across(checksums: Checksums, start: Size, end: Size) -> Size? {
  require end <= checksums.bytes.size

  claim if result is some(key) { start < key < end and key_crosses(checksums.bytes, key, end) }
  claim every at in start + 1..(result else end) { not key_crosses(checksums.bytes, at, end) }

  if end == checksums.bytes.size { return none }
  for at in start + 1..end {
    if sound_frame_at(checksums, at, none) is some((key_end, _)) and key_end > end { return at }
  }

  none
}

// No encoder writes these bodies, and damage can easily give them a good checksum. An empty one's
// is the last frame's. Four bytes of 0xff, which is what erased flash holds, are their own.
fn is_accident(body: [u8]) -> Bool { body.is_empty() or body.le32(0) == u32.max_value() }

// Whether the bytes are an undamaged frame that any decoder can start from.
pub fn is_key_frame(bytes: [u8]) -> Bool {
  framing.read(bytes) is some(frame) and has_key_flag(frame.body) and frame.follows(0)
}

fn has_key_flag(body: [u8]) -> Bool { body.first() is some(flags) and flags & is_key != 0 }
