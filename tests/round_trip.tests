// Snapshots that are encoded and decoded again, in every format.

import optiongrid {
  Contract, Decoder, Encoder, OutOfOrder, Quote, Right, Snapshot, frame_size, is_key_frame,
  split_frames,
}
import ../demo/market { Market, Settings }
import ../recordings/first_writer { FirstWriter, first_frames }
import ../samples/recorder { frames_of, joined }
import ./each_format { call, expect_restored, put, sample, sample_frames, snapshot_of }

test "a small recording is restored exactly" { expect_restored(sample()) }

// With so few contracts, the same ones often come, go and come back.
type Few = Int where 0 <= it <= 2
type Step = quote(Few, Few, Right, Int?, Int?) | expire(Few) | send(Int?)

test "any snapshots are restored exactly" (steps: List<Step>) {
  var listed = Map<Contract, Quote>(), snapshots = List<Snapshot>()
  for step in steps + [:send(0)] {
    match step {
      :quote(expiry, strike, right, bid, ask) => {
        contract = Contract { expiry, strike, right }
        listed[contract] = Quote { contract, bid, ask }
      }
      :expire(expiry) => listed.retain((contract, _) => contract.expiry != expiry)
      :send(underlying) => {
        snapshots.push(
          snapshot_of(underlying, listed.values().sorted_by(q => q.contract.sort_key()))
        )
      }
    }
  }

  expect_restored(snapshots)
}

test "the encoder refuses just what the plain version does" (given: List<(Few, Few, Right)>) {
  listed =
    given.map(((expiry, strike, right)) => Quote { contract: Contract { expiry, strike, right } })
  snapshot = snapshot_of(1, listed.first_items(each(2, 3, 9)))
  var fast = Encoder(), plain = FirstWriter()
  _ = plain.encode(snapshot) catch e {
    expect (fast.encode(snapshot).size catch refusal { -1 - refusal.position }) == -1 - e.position
    return
  }

  _ = fast.encode(snapshot)
}

test "a snapshot that's out of order is refused, and the recording carries on" {
  var encoder = Encoder()
  for i, frame in frames_of(sample()) {
    swapped = snapshot_of(1, [put(50, 1, 2), call(50, 1, 2)])
    repeated = snapshot_of(1, [call(50, 1, 2), put(50, 1, 2), put(50, 3, 4)])
    expect encoder.encode(swapped) fails OutOfOrder { position: 1 }
    expect encoder.encode(repeated) fails OutOfOrder { position: 2 }
    expect encoder.encode(sample()[i]) == frame
  }
}

test "a market takes about as many bytes as in the first format" {
  settings = Settings { expiries: 5, strikes: 60, roll_period: 40, refresh_chance: each(1.0, 0.6) }
  var market = Market(settings)
  snapshots = market.snapshots(60)
  plain_size = first_frames(snapshots).sum(frame => frame.size)
  expect_restored(snapshots)
  expect frames_of(snapshots).sum(frame => frame.size) < plain_size * 115 / 100
}

test "decoding can start at a key frame, whatever the decoder has seen" {
  var encoder = Encoder(), frames = List<List<u8>>()
  for i, snapshot in sample() {
    if i == 2 { encoder.restart() }
    frames.push(encoder.encode(snapshot))
  }

  expect frames.map(frame => is_key_frame(frame)) == [true, false, true, false, false]
  var decoder = Decoder()
  for frame in frames[..each(0..=5)] { _ = decoder.decode(frame) }
  for i in 2..5 { expect decoder.decode(frames[i]) == sample()[i] }
}

test "frames that are stored end to end can be split again" {
  frames = sample_frames()
  recording = joined(frames)
  expect split_frames(recording).map(frame => copy frame) == frames
  expect split_frames([]).is_empty()
  expect split_frames(recording[..recording.size - 1]) fails :wrong_size
  expect frame_size(recording) == frames[0].size
}
