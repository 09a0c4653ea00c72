// Records a made-up market, and then replays it from a key frame in the middle.

import optiongrid { Contract, Decoder, Encoder }
import ./market { Market, Settings }

const snapshot_count = 200
const key_frame_period = 100

fn main() {
  recording = record()
  Console.print("{snapshot_count} snapshots took {recording.size.with_commas()} bytes")

  // To show snapshot 150, start decoding at the last key frame that isn't after it.
  frames = optiongrid.split_frames(recording)
  start = frames[..=150].find_last_where(frame => optiongrid.is_key_frame(frame))
    else panic("the first frame is a key frame")
  watched = Contract { expiry: 14, strike: 50_000, right: :call }
  var decoder = Decoder()
  for i in start..155 {
    snapshot = decoder.decode(frames[i])
    if i >= 150 and snapshot.quotes.first_where(quote => quote.contract == watched) is some(quote) {
      prices = "bid {dollars(quote.bid)}, ask {dollars(quote.ask)}"
      Console.print(
        "{i}: with the fund at {dollars(snapshot.underlying)}, the $500 call is {prices}"
      )
    }
  }
}

fn record() -> List<u8> {
  var market = Market(Settings { expiries: 4, strikes: 50 })
  var encoder = Encoder(), recording = List<u8>()
  for i in 0..snapshot_count {
    if i % key_frame_period == 0 { encoder.restart() }
    recording.extend(encoder.encode(market.next_snapshot()))
  }

  recording
}

fn dollars(price: Int?) -> Text {
  cents = price else return "missing"
  "${cents / 100}.{(cents % 100).zero_pad(2)}"
}
