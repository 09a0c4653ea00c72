// Spoils a snapshot as a broken feed might, so that nothing about its prices can be forecast.

import optiongrid { Snapshot }
import random

// Each bid and ask becomes a random 64-bit number.
pub fn with_junk_prices(take snapshot: Snapshot, seed: Int = 1) -> Snapshot {
  var rng = random.new(seed)
  for edit quote in snapshot.quotes {
    (quote.bid, quote.ask) = (Int.wrap(rng.next()), Int.wrap(rng.next()))
  }

  snapshot
}
