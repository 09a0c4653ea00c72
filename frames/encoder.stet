// Turns each snapshot into a frame, and decides which of those are key frames.

part of optiongrid

pub type Encoder {
  chain: Chain = Chain(),
  watch: Watch = Watch(),
  audit: Audit = Audit(),
  stamps: Stamps = Stamps(),
  underlying: Int? = none,
  checksum: u32? = none,
  slots: Slots = Slots(),
}

pub fn Encoder.new() -> Encoder { Encoder {} }

// This encoder also makes a key frame of each snapshot whose time is in another slot than the last
// time that it accepted. A time's slot is the time divided by the period, rounded down.
pub fn Encoder.with_period(period: Int) -> Encoder fails BadPeriod {
  claim fails == (period < 1)
  claim if succeeds {
    result.checksum is none and result.slots.period == period and result.slots.last_time is none
  }

  Encoder { slots: Slots(Period.of(period) else fail BadPeriod { period }) }
}

// Returns the snapshot's frame. Its quotes have to be in the order of `Contract.sort_key`, with no
// contract twice. If they aren't, the encoder is left as it was.
pub fn Encoder.encode(edit self, snapshot: Snapshot) -> List<u8> fails OutOfOrder {
  claim succeeds == quotes.is_ordered(snapshot.quotes.map(quote => quote.contract))
  claim if fails { identical(self, old self) }

  // The first frame is a key frame, and so is one in a new slot. Any other's checksum runs on from
  // the last one's.
  spec last = if (old @slots).is_new(snapshot.time) { none } else { old @checksum }

  claim if succeeds {
    if last is none { is_key_frame(result) } else { comes_after(result, last) }
  }

  claim if succeeds {
    framing.read(result) is some(frame) and @checksum == frame.checksum
  }

  claim if succeeds {
    @slots.period == (old @slots).period
      and @slots.last_time == (snapshot.time else (old @slots).last_time)
  }

  // A snapshot that's about to be refused mustn't restart the encoder.
  if @slots.is_new(snapshot.time) {
    _ = ordered_contracts(snapshot)
    @restart()
  }

  var body: List<u8> = [if @checksum is none { is_key } else { 0 }]
  body[0] |= in_third_format
  if snapshot.underlying is some(price) {
    body[0] |= has_underlying
    leb128.put(edit body, zigzag.to_code(price, @underlying else 0))
  }

  changes = @chain.changes_to(snapshot.quotes) else {
    contracts = ordered_contracts(snapshot)
    body[0] |= has_listing
    listing.write(@chain.book.contracts, contracts, edit body)
    @chain.relist(contracts)
    @chain.changes_to(snapshot.quotes) else never
  }

  move = tracks.move_between(@underlying, snapshot.underlying)
  if @audit.observe(@chain, changes, move) is some(limit) {
    body[0] |= has_evidence_limit
    body.put_le32(limit)
    @chain.relearn(limit)
  }

  @watch.observe(changes, snapshot.quotes.size)
  pace = @chain.write(snapshot.quotes, changes, move, edit body, @watch.is_wild())
  body[0] |= u8(Int(pace)) << pace_shift
  @underlying = snapshot.underlying
  @slots.accept(snapshot.time)

  if snapshot.time is some(time) {
    var stamp = @stamps.write(time)
    stamp[0] |= body[0] & is_key
    body = stamp + body
  }

  var frame = List<u8>()
  @checksum = framing.write(body, @checksum else 0, edit frame)
  frame
}

// The same as `encode`, but it refuses a snapshot whose whole frame would take more than `limit`
// bytes. That leaves the encoder as it was too.
pub fn Encoder.encode_within(edit self, snapshot: Snapshot, limit: Int) -> List<u8>
    fails OutOfOrder | TooLarge {
  // No frame is too large to send, and a refusal leaves no trace in later ones.
  claim if succeeds { result.size <= limit }
  claim if fails { identical(self, old self) }

  // It does just what `encode` would, unless that frame is over the limit.
  claim match encoded(old self, snapshot) {
    :disordered(position) => fails OutOfOrder(refusal) and refusal.position == position
    :framed(frame, after) if frame.size <= limit =>
      succeeds and result == frame and identical(self, after)
    :framed(frame, _) =>
      fails TooLarge(refusal) and refusal.size == frame.size and refusal.limit == limit
  }

  // A frame's size isn't known until the encoder has learned from its snapshot, and no decoder will
  // see one that's refused. So it's tried on a copy.
  var trial = copy self
  frame = trial.encode(snapshot)
  if frame.size > limit { fail TooLarge { size: frame.size, limit } }
  self = trial
  frame
}

fn ordered_contracts(snapshot: Snapshot) -> List<Contract> fails OutOfOrder {
  contracts = snapshot.quotes.map(quote => quote.contract)
  if listing.find_disorder(contracts) is some(position) { fail OutOfOrder { position } }
  contracts
}

// Makes the next frame a key frame, where decoding can start. It forgets all that was learned, so
// that frame and the next few are larger. It keeps the period and the last slot.
pub fn Encoder.restart(edit self) {
  claim @checksum is none and identical(@slots, old @slots)

  self = Encoder { slots: @slots }
}
