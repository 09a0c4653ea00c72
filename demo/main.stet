// Records a made-up market with a snapshot each second, and then replays it from the middle.

import optiongrid { Contract, Encoder, Recording, Snapshot, Window }
import ./market { Market, Settings }

const snapshot_count = 200
const key_frame_period = 100

fn main() {
  bytes = record()
  Console.print("{snapshot_count} snapshots took {bytes.size.with_commas()} bytes")

  var recording = Recording.open(bytes), window = Window(150, 154)
  while recording.next_in(edit window) is some(answer) { show(answer.snapshot) }
  if recording.as_of(42) is some(answer) { show(answer.snapshot) }
}

fn record() -> List<u8> {
  var market = Market(Settings { expiries: 4, strikes: 50 })
  var encoder = Encoder.with_period(key_frame_period), bytes = List<u8>()
  for time in 0..snapshot_count {
    bytes.extend(encoder.encode(Snapshot { ..market.next_snapshot(), time }))
  }

  bytes
}

fn show(snapshot: Snapshot) {
  watched = Contract { expiry: 14, strike: 50_000, right: :call }
  time = snapshot.time else panic("an answer always has a time")
  quote = snapshot.quotes.first_where(quote => quote.contract == watched) else return
  prices = "bid {dollars(quote.bid)}, ask {dollars(quote.ask)}"
  Console.print(
    "{time} s: with the fund at {dollars(snapshot.underlying)}, the $500 call is {prices}"
  )
}

fn dollars(price: Int?) -> Text {
  cents = price else return "missing"
  "${cents / 100}.{(cents % 100).zero_pad(2)}"
}
