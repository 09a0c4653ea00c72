// Codes one quote against its forecast, for an escape from the lanes and for the whole of the first
// format. The first symbol says what kind of change it is:
//
//   0        none, and nothing follows
//   1        a side came or went, so the new sides follow, and then the spread and bid as numbers
//   2 to 15  the zigzag code of the spread's change, plus 2, and then the bid's error follows
//
// A last symbol of 15 means "that or more", and a number says how much more. Price arithmetic
// wraps, so every quote has a code however far it is from its forecast.

import ./distribution { Distribution, symbol_count }
import ./entropy { Reader, Writer }
import ./quotes { Quote }
import ./zigzag

// Forecasts are in 256ths of a price step.
pub const fraction_bits = 8
pub const one_step = 1 << fraction_bits

pub const context_count = 256

pub type Drift = Int where -(1 << 40) <= it <= 1 << 40
pub type Scale = Int where 0 <= it <= 1 << 32
pub type Context = Int where 0 <= it < context_count

pub table Sides | has_bid: Bool | has_ask: Bool {
  neither       | false         | false
  bid_only      | true          | false
  ask_only      | false         | true
  both          | true          | true
}

// A missing side still has a price here, which keeps its distance from the other side.
pub data Prices { sides: Sides = :neither, bid: Int = 0, spread: Int = 0 }

pub fn Prices.quoted_bid(self) -> Int? {
  if @sides.has_bid { @bid } else { none }
}

pub fn Prices.quoted_ask(self) -> Int? {
  if @sides.has_ask { @bid +% @spread } else { none }
}

// Returns the prices that a quote leads to.
pub fn Prices.after(self, quote: Quote) -> Prices {
  claim result.quoted_bid() == quote.bid and result.quoted_ask() == quote.ask

  match (quote.bid, quote.ask) {
    (some(bid), some(ask)) => Prices { sides: :both, bid, spread: ask -% bid }
    (some(bid), none) => Prices { sides: :bid_only, bid, spread: @spread }
    (none, some(ask)) => Prices { sides: :ask_only, bid: ask -% @spread, spread: @spread }
    (none, none) => Prices { ..self, sides: :neither }
  }
}

// How far the midpoint has moved. It wraps, as the prices do.
pub inline fn Prices.half_steps_from(self, last: Prices) -> Int {
  2 *% (@bid -% last.bid) +% (@spread -% last.spread)
}

pub data Forecast {
  last: Prices,
  drift: Drift,      // How far the midpoint should move from `last`.
  scale: Scale,      // How far off that's likely to be.
  context: Context,  // Quotes with the same context tend to change in the same way.
  is_new: Bool,      // The contract has never been quoted, so `last` isn't its own.
}

const unchanged = 0
const new_sides = 1
const same_spread = 2
const last_symbol = symbol_count - 1

// An error's odds depend on the forecast's scale, and on where it falls between two steps.
const scale_classes = 8
const rounding_classes = 8

// A scale of this many bits is under 2 steps. Beyond it, an error's low bits are written plainly.
const widest_scale = fraction_bits + 1

// What has been learned about the symbols. A pair is for old contracts, and then new ones.
pub type Odds {
  changes: [Distribution; context_count] = [Distribution(); context_count],
  errors: [Distribution; scale_classes * rounding_classes] =
    [Distribution(); scale_classes * rounding_classes],
  sides: [Distribution; 4] = [Distribution(); 4],
  opening_spreads: [Distribution; 2] = [Distribution(); 2],
  opening_bids: [Distribution; 2] = [Distribution(); 2],
  large_spreads: Distribution = Distribution(),
  large_errors: Distribution = Distribution(),
}

pub fn Odds.new() -> Odds { Odds {} }

// The likeliest bid, and how to code the difference from it.
type Target { bid: Int, class: Size, plain_bits: Size }

// The bid and the ask share a change in the spread equally.
inline fn Forecast.target(self, spread: Int) -> Target {
  widening = spread -% @last.spread
  rounded = @drift + (1 - (widening & 1)) * (one_step / 2)
  steps = rounded >> fraction_bits

  // With the same spread, the bid must have moved, so a forecast of no move is known to be wrong.
  is_ruled_out = (widening == 0) & (steps == 0)
  rounding = (rounded & (one_step - 1)) / (one_step / 4) + 4 * Int(is_ruled_out)

  width = u64(@scale).bit_width()
  scale_class = (width - widest_scale + scale_classes - 2).clamp(0, scale_classes - 1)
  Target {
    bid: @last.bid -% (widening >> 1) +% steps,
    class: scale_class * rounding_classes + rounding,
    plain_bits: max(width - widest_scale, 0),
  }
}

pub inline fn Odds.write(edit self, edit writer: Writer, forecast: Forecast, prices: Prices) {
  last = forecast.last
  spread_code = zigzag.to_code(prices.spread, last.spread)
  if prices.sides != last.sides {
    writer.symbol(edit @changes[forecast.context], new_sides)
    writer.symbol(edit @sides[Int(last.sides)], Int(prices.sides))
    age = Int(forecast.is_new)
    if prices.sides == :both { writer.number(edit @opening_spreads[age], spread_code) }
    if prices.sides != :neither {
      bid_code = zigzag.to_code(prices.bid, forecast.target(prices.spread).bid)
      writer.number(edit @opening_bids[age], bid_code)
    }
  } else if prices == last {
    writer.symbol(edit @changes[forecast.context], unchanged)
  } else {
    change = Int(min(spread_code, last_symbol - same_spread)) + same_spread
    writer.symbol(edit @changes[forecast.context], change)
    if change == last_symbol {
      writer.number(edit @large_spreads, spread_code - (last_symbol - same_spread))
    }

    target = forecast.target(prices.spread)
    bid_code = zigzag.to_code(prices.bid, target.bid)
    high = bid_code >> target.plain_bits
    writer.symbol(edit @errors[target.class], Int(min(high, last_symbol)))
    if high >= last_symbol { writer.number(edit @large_errors, high - last_symbol) }
    writer.bits(bid_code, target.plain_bits)
  }
}

pub inline fn Odds.read(edit self, edit reader: Reader, forecast: Forecast) -> Prices {
  last = forecast.last
  change = reader.symbol(edit @changes[forecast.context])
  if change == unchanged { return last }
  if change == new_sides { return @read_new_sides(edit reader, forecast) }

  var spread_code = u64(change - same_spread)
  if change == last_symbol { spread_code +%= reader.number(edit @large_spreads) }
  spread = zigzag.from_code(spread_code, last.spread)

  target = forecast.target(spread)
  var high = u64(reader.symbol(edit @errors[target.class]))
  if high == last_symbol { high +%= reader.number(edit @large_errors) }
  bid_code = (high <<% target.plain_bits) | reader.bits(target.plain_bits)
  Prices { sides: last.sides, bid: zigzag.from_code(bid_code, target.bid), spread }
}

inline fn Odds.read_new_sides(edit self, edit reader: Reader, forecast: Forecast) -> Prices {
  // Only a symbol's low two bits count, so that any symbol has a meaning.
  sides = Sides.all[reader.symbol(edit @sides[Int(forecast.last.sides)]) % 4]
  age = Int(forecast.is_new)
  var prices = Prices { ..forecast.last, sides }
  if sides == :both {
    prices.spread = zigzag.from_code(reader.number(edit @opening_spreads[age]), prices.spread)
  }

  if sides != :neither {
    bid_code = reader.number(edit @opening_bids[age])
    prices.bid = zigzag.from_code(bid_code, forecast.target(prices.spread).bid)
  }

  prices
}
