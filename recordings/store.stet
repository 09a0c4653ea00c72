// Records some drawn markets in a new folder. Run it once for each new format, and add that folder
// to store.tests. Never write a folder again: it stands for the recordings that users have kept.

import io
import optiongrid { Snapshot }
import ../samples/recorder { record }
import ./drawn

data Market { seed: Int, strikes: Size, count: Size }

// Hundreds of small edits to the forecasts were tried on 400 markets. These few were chosen since
// they notice nearly every edit that any of the 400 did.
const markets = markets_of([16, 48, 94, 154, 198], strikes: 2, count: 200)
  + markets_of([226, 254, 267, 296, 339, 345], strikes: 8, count: 60)
  + markets_of([357, 384], strikes: 70, count: 20)
  + markets_of([391], strikes: 1200, count: 6)

fn markets_of(seeds: [Int], strikes: Size, count: Size) -> List<Market> {
  seeds.map(seed => Market { seed, strikes, count })
}

fn Market.file_name(self) -> Text { "{@seed}.frames" }

fn Market.snapshots(self) -> List<Snapshot> { drawn.snapshots(@seed, @strikes, @count) }

fn Market.timed_snapshots(self) -> List<Snapshot> { drawn.with_times(@seed, @snapshots()) }

fn main() -> u8 {
  [folder] = Env.args() else {
    Log.line("usage: store NEW_FOLDER")
    return 2
  }

  io.make_folders("{folder}")
  for market in markets {
    io.save_new("{folder}/{market.file_name()}", record(market.timed_snapshots()))
  }

  0
}
