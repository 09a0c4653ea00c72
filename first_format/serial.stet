// Reads the quotes of the first format, which codes one contract after another. Nothing writes it
// any more, but recordings that were made in it have to stay readable. This folder has all the
// code that serves only that format.

import ../coder/entropy
import ../coder/quotes { Quote }
import ../coder/residuals { Odds }
import ./grid { Grid }
import ./track { Move }

pub type InvalidQuotes {}

pub data Serial { grid: Grid = Grid(), odds: Odds = Odds() }

pub simd fn Serial.read_quotes(edit self, stream: [u8], move: Move) -> List<Quote> {
  claim if succeeds { result.size == (old @grid.contracts).size }

  var reader = entropy.Reader(stream)
  var restored = @grid.contracts.map(contract => Quote { contract })
  @grid.advance(move, (i, forecast) => {
    prices = @odds.read(edit reader, forecast)
    restored[i].bid = prices.quoted_bid()
    restored[i].ask = prices.quoted_ask()
    prices
  })

  if not reader.is_finished() { fail InvalidQuotes {} }
  restored
}
