// Turns each snapshot into a frame, and decides which of those are key frames.

part of optiongrid

pub type Encoder {
  writer: BodyWriter = BodyWriter(),
  checksum: u32? = none,  // The last frame's, or none if the next is a key frame.
  schedule: Schedule = Schedule(),
}

pub fn Encoder.new() -> Encoder { Encoder {} }

// This encoder also makes a key frame of each snapshot whose time is in another interval than the
// last time that it accepted. A time's interval is the time divided by the period, rounded down.
pub fn Encoder.with_period(period: Int) -> Encoder fails BadPeriod {
  claim fails == (period < 1)
  claim if succeeds {
    result.checksum is none
      and result.schedule.period == period
      and result.schedule.last_time is none
  }

  Encoder { schedule: Schedule(Period.of(period) else fail BadPeriod { period }) }
}

// Returns the snapshot's frame. Its quotes have to be in the order of `Contract.sort_key`, with no
// contract twice. If they aren't, the encoder is left as it was.
pub fn Encoder.encode(edit self, snapshot: Snapshot) -> List<u8> fails OutOfOrder {
  claim succeeds == quotes.is_ordered(snapshot.quotes.map(quote => quote.contract))
  claim if fails { identical(self, old self) }

  // The first frame is a key frame, and so is one in a new interval. Any other's checksum runs on
  // from the last one's.
  spec last = if (old @schedule).is_key_due(snapshot.time) { none } else { old @checksum }

  claim if succeeds {
    if last is none { is_key_frame(result) } else { comes_after(result, last) }
  }

  claim if succeeds {
    framing.read(result) is some(frame) and @checksum == frame.checksum
  }

  claim if succeeds {
    @schedule.period == (old @schedule).period
      and @schedule.last_time == (snapshot.time else (old @schedule).last_time)
  }

  // A snapshot that's about to be refused mustn't restart the encoder.
  if @schedule.is_key_due(snapshot.time) {
    _ = ordered_contracts(snapshot)
    @restart()
  }

  body = @writer.write(snapshot, is_key: @checksum is none)
  @schedule.accept(snapshot.time)

  var frame = List<u8>()
  @checksum = framing.write(body, @checksum else 0, edit frame)
  frame
}

// The same as `encode`, but it refuses a snapshot whose whole frame would take more than `limit`
// bytes. That leaves the encoder as it was too.
pub fn Encoder.encode_within(edit self, snapshot: Snapshot, limit: Int) -> List<u8>
    fails OutOfOrder | TooLarge {
  // No frame is too large to send, and a refusal leaves no trace in later ones.
  claim if succeeds { result.size <= limit }
  claim if fails { identical(self, old self) }

  // It does just what `encode` would, unless that frame is over the limit.
  claim match encoded(old self, snapshot) {
    :disordered(position) => fails OutOfOrder(refusal) and refusal.position == position
    :framed(frame, after) if frame.size <= limit =>
      succeeds and result == frame and identical(self, after)
    :framed(frame, _) =>
      fails TooLarge(refusal) and refusal.size == frame.size and refusal.limit == limit
  }

  // A frame's size isn't known until the encoder has learned from its snapshot, and no decoder will
  // see one that's refused. So it's tried on a copy.
  var trial = copy self
  frame = trial.encode(snapshot)
  if frame.size > limit { fail TooLarge { size: frame.size, limit } }
  self = trial
  frame
}

// Makes the next frame a key frame, where decoding can start. It forgets all that was learned, so
// that frame and the next few are larger. It keeps the period and the last time.
pub fn Encoder.restart(edit self) {
  claim @checksum is none and identical(@schedule, old @schedule)

  self = Encoder { schedule: @schedule }
}
