import random
import ./demo/market { Market, Settings }
import ./recordings/first_writer { FirstWriter, first_frames }
import ./recordings/second_writer { second_frames }

fn call(strike: Int, bid: Int?, ask: Int?) -> Quote {
  Quote { contract: Contract { expiry: 20270319, strike, right: :call }, bid, ask }
}

fn put(strike: Int, bid: Int?, ask: Int?) -> Quote {
  Quote { contract: Contract { expiry: 20270319, strike, right: :put }, bid, ask }
}

fn snapshot_of(underlying: Int?, take given: List<Quote>) -> Snapshot {
  Snapshot { underlying, quotes: given }
}

// Returns the snapshots' frames, once it has checked that they decode, as the older formats' do.
fn round_trip(snapshots: [Snapshot]) -> List<List<u8>> {
  var encoder = Encoder(), decoder = Decoder()
  frames = snapshots.map(snapshot => encoder.encode(snapshot))
  for recording in [frames, first_frames(snapshots), second_frames(snapshots)] {
    expect recording.map(frame => decoder.decode(frame)) == snapshots
  }

  frames
}

fn sample_in_each_format() -> List<List<List<u8>>> {
  [first_frames(sample()), second_frames(sample()), round_trip(sample())]
}

// Tests of the decoder run on every format.
fn sample_frames() -> List<List<u8>> { sample_in_each_format()[each(0..3)] }

// This has a crossed quote, missing sides, a missing underlying, and contracts that come and go.
fn sample() -> List<Snapshot> {
  [
    snapshot_of(5000, [call(50, 210, 214), put(50, 190, 194), call(55, none, 3)]),
    snapshot_of(5010, [call(50, 215, 220), put(50, 185, 189), call(55, 1, 4)]),
    snapshot_of(5004, [call(50, 213, 211), put(50, none, none), call(55, 1, 4), put(55, 520, 530)]),
    snapshot_of(none, [call(45, 560, 570), put(50, 188, 192), put(55, -7, 1 << 60)]),
    snapshot_of(4990, []),
  ]
}

test "a small recording is restored exactly" { _ = round_trip(sample()) }

// With so few contracts, the same ones often come, go and come back.
type Few = Int where 0 <= it <= 2
type Step = quote(Few, Few, Right, Int?, Int?) | expire(Few) | send(Int?)

test "any snapshots are restored exactly" (steps: List<Step>) {
  var listed = Map<Contract, Quote>(), snapshots = List<Snapshot>()
  for step in steps + [:send(0)] {
    match step {
      :quote(expiry, strike, right, bid, ask) => {
        contract = Contract { expiry, strike, right }
        listed[contract] = Quote { contract, bid, ask }
      }
      :expire(expiry) => listed.retain((contract, _) => contract.expiry != expiry)
      :send(underlying) => {
        snapshots.push(
          snapshot_of(underlying, listed.values().sorted_by(q => q.contract.sort_key()))
        )
      }
    }
  }

  _ = round_trip(snapshots)
}

test "the encoder refuses just what the plain version does" (given: List<(Few, Few, Right)>) {
  listed =
    given.map(((expiry, strike, right)) => Quote { contract: Contract { expiry, strike, right } })
  snapshot = snapshot_of(1, listed.first_items(each(2, 3, 9)))
  var fast = Encoder(), plain = FirstWriter()
  _ = plain.encode(snapshot) catch e {
    expect (fast.encode(snapshot).size catch refusal { -1 - refusal.position }) == -1 - e.position
    return
  }

  _ = fast.encode(snapshot)
}

test "a snapshot that's out of order is refused, and the recording carries on" {
  var encoder = Encoder()
  for i, frame in round_trip(sample()) {
    swapped = snapshot_of(1, [put(50, 1, 2), call(50, 1, 2)])
    repeated = snapshot_of(1, [call(50, 1, 2), put(50, 1, 2), put(50, 3, 4)])
    expect encoder.encode(swapped) fails OutOfOrder { position: 1 }
    expect encoder.encode(repeated) fails OutOfOrder { position: 2 }
    expect encoder.encode(sample()[i]) == frame
  }
}

test "a frame that's cut short or has any bit flipped is refused, and does no harm" {
  var decoder = Decoder()
  for i, frame in sample_frames() {
    for size in 0..frame.size { expect decoder.decode(frame[..size]) fails :wrong_size }
    for bit in 0..8 * frame.size {
      var damaged = copy frame
      damaged[bit / 8] ^= u8(1) << (bit % 8)
      expect decoder.decode(damaged) fails :wrong_size | :needs_key_frame | :wrong_checksum
    }

    expect decoder.decode(frame) == sample()[i]
  }
}

test "a frame that's early or repeated is refused, and does no harm" {
  frames = sample_frames()
  var decoder = Decoder()
  expect decoder.decode(frames[1]) fails :needs_key_frame
  expect decoder.decode(frames[0]) == sample()[0]
  expect decoder.decode(frames[2]) fails :wrong_checksum
  expect decoder.decode(frames[1]) == sample()[1]
  expect decoder.decode(frames[1]) fails :wrong_checksum
  expect decoder.decode(frames[2]) == sample()[2]
}

test "a market takes about as many bytes as in the plain version" {
  settings = Settings { expiries: 5, strikes: 60, roll_period: 40, refresh_chance: each(1.0, 0.6) }
  var market = Market(settings)
  snapshots = market.snapshots(60)
  plain_size = first_frames(snapshots).sum(frame => frame.size)
  expect round_trip(snapshots).sum(frame => frame.size) < plain_size * 115 / 100
}

// Anyone can give any bytes a good checksum, so these get past it.
fn sealed(body: [u8], previous: u32 = 0) -> List<u8> {
  var frame = List<u8>()
  _ = framing.write(body, previous, edit frame)
  frame
}

test "a malformed frame is refused, and so is the rest until a key frame" {
  frames = sample_frames()
  var decoder = Decoder()
  _ = decoder.decode(frames[0])

  // These have an unknown flag, a stream that's too long, and no stream.
  expect decoder.decode(sealed(each([is_key | 32, 0], [is_key, 0, 0], [is_key]))) fails :malformed
  expect decoder.decode(frames[1]) fails :needs_key_frame
  expect decoder.decode(frames[0]) == sample()[0]
}

test "a frame in lanes is malformed with an unknown pace, or the wrong bytes" {
  start = is_key | each(in_second_format, in_third_format)
  still = start | u8(Int(Pace.still)) << pace_shift
  var decoder = Decoder()
  expect decoder.decode(sealed([still])) == Snapshot {}
  body: [u8] = each(
    [start | 6 << pace_shift],
    [start | 7 << pace_shift],
    [still, 0],
    [start],
    [start, 0x80, 0],
  )
  expect decoder.decode(sealed(body)) fails :malformed
}

test "a stamp has to be whole, and be followed by flags with a known pace" {
  still = is_key | in_third_format | u8(Int(Pace.still)) << pace_shift
  var decoder = Decoder()
  expect decoder.decode(sealed([0xdf, 10, still])) == Snapshot { time: 5 }
  body: [u8] = each([0xdf], [0xdf, 0x80], [0xdf, 10], [0xc1, 0xc9, still], [0xc1, 0xe9])
  expect decoder.decode(sealed(body)) fails :malformed
}

test "a frame that says it has an evidence limit has to have one" {
  flags = is_key | in_third_format | has_evidence_limit | u8(Int(Pace.still)) << pace_shift
  var decoder = Decoder()
  expect decoder.decode(sealed([flags, 1, 2, 3, 4])) == Snapshot {}
  expect decoder.decode(sealed([flags, 1, 2, 3][..each(1..=4)])) fails :malformed
}

test "the format can only change at a key frame" {
  (recordings, from) = (sample_in_each_format(), each(0..3))
  (first, second) = (recordings[from][0], recordings[(from + each(1, 2)) % 3][1])
  key = framing.read(first) else panic("it's a whole frame")
  next = framing.read(second) else panic("it's a whole frame")
  var decoder = Decoder()
  _ = decoder.decode(first)
  expect decoder.decode(sealed(next.body, key.checksum)) fails :malformed
}

test "a forged frame can't crash the decoder" (noise: List<u8>, kept: u8) {
  frames = sample_frames()
  first = framing.read(frames[0]) else panic("it's a whole frame")
  second = framing.read(frames[1]) else panic("it's a whole frame")
  body = concat([second.body.first_items(kept % 8), noise])

  var decoder = Decoder()
  _ = decoder.decode(frames[0])
  snapshot = decoder.decode(sealed(body, first.checksum)) catch _ { Snapshot {} }
  expect snapshot.quotes.size <= 3 + body.size
}

test "decoding can start at a key frame, whatever the decoder has seen" {
  var encoder = Encoder(), frames = List<List<u8>>()
  for i, snapshot in sample() {
    if i == 2 { encoder.restart() }
    frames.push(encoder.encode(snapshot))
  }

  expect frames.map(frame => is_key_frame(frame)) == [true, false, true, false, false]
  var decoder = Decoder()
  for frame in frames[..each(0..=5)] { _ = decoder.decode(frame) }
  for i in 2..5 { expect decoder.decode(frames[i]) == sample()[i] }
}

test "frames that are stored end to end can be split again" {
  frames = sample_frames()
  recording = frames.flat_map(frame => frame)
  expect split_frames(recording).map(frame => copy frame) == frames
  expect split_frames([]).is_empty()
  expect split_frames(recording[..recording.size - 1]) fails :wrong_size
  expect frame_size(recording) == frames[0].size
}

test "a recording in any format can be saved, even if it changes format" {
  frames = sample_in_each_format().flat_map(recording => recording)
  recording = concat([[0xff], frames.flat_map(frame => frame)])
  saved = salvage_frames(recording)
  expect saved.frames.map(frame => copy frame) == frames
  expect saved.skipped == [Stretch { start: 0, end: 1 }]
}

fn pinned_snapshots() -> List<Snapshot> {
  var rng = random.new(7), price = 10_000, snapshots = List<Snapshot>()
  for round in 0..200 {
    price += rng.between(-20, 20)
    shift = rng.between(-2, 2)
    var given = List<Quote>()
    for k in round / 50..12 {
      value = k * (price - 9000) / 8 + shift + if rng.chance(0.01) { 1 << 40 } else { 0 }
      if not rng.chance(0.02) { given.push(call(5 * k, value - rng.below(2), value + 2)) }
      given.push(put(5 * k, if rng.chance(0.1) { none } else { 3000 - value }, 3020 - value))
    }

    snapshots.push(snapshot_of(if round % 30 == 29 { none } else { price }, given))
  }

  snapshots
}

// The last checksum covers every frame.
fn fingerprint(frames: [List<u8>]) -> (Int, u32?) {
  recording = frames.flat_map(frame => frame)
  (recording.size, recording.le32(recording.size - 4))
}

// Every detail of the forecasts is part of the format. If one of these fails, old recordings would
// decode wrongly, so the change needs a new flag in the frame.
test "the first format hasn't changed, and is still read" {
  expect fingerprint(first_frames(pinned_snapshots())) == (4978, 3_510_812_203)
  _ = round_trip(pinned_snapshots())
}

// This fills every lane, has every pace, and runs until the odds only count some rows.
fn pinned_wide_snapshots() -> List<Snapshot> {
  var rng = random.new(8), price = 5_000_000, listed = List<Quote>(), snapshots = List<Snapshot>()
  for k in 0..1040 { listed += [call(k, none, none), put(k, none, none)] }
  for round in 0..20 {
    price += rng.between(-3000, 3000)
    for i, edit quote in listed {
      if rng.chance([1.0, 0.5, 0.25, 0.1, 0.0][round % 5]) {
        value = (i - 1000) * (price - 4_000_000) / 100_000 + rng.below(1 + i % 3 * i / 100)
        (quote.bid, quote.ask) = (if value < -9000 { none } else { value }, value + rng.below(3))
      }
    }

    snapshots.push(snapshot_of(price, listed[round / 8 * 3..]))
  }

  snapshots
}

test "the second format hasn't changed, and is still read" {
  expect fingerprint(second_frames(pinned_snapshots())) == (5272, 2_205_122_247)
  expect fingerprint(second_frames(pinned_wide_snapshots())) == (20_765, 1_945_793_124)
  _ = round_trip(pinned_wide_snapshots())
}
