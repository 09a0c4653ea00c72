// What the first format knows about one contract, and how it learns. All of it is integer
// arithmetic, so every machine makes the same forecasts. lanes/tracks.stet does this job now.
//
// The limits here only bound what's learned from a wild price. The price itself is coded exactly.

import ../coder/residuals { Context, Drift, Prices, fraction_bits, one_step }

const max_move = 1 << 20
const max_error = 1 << 26

// A sensitivity is in 2^-24ths of a price step for each step of the underlying, so it has this many
// more fraction bits than a forecast.
const extra_bits = 16
const max_sensitivity = 1 << 34
const max_evidence = 128 * max_move * max_move

const max_excess = 8 * one_step

// A change in the underlying price, in its own steps.
pub type Move = Int where -max_move <= it <= max_move

// A difference between a midpoint and its forecast, in 256ths of a step.
pub type Error = Int where -max_error <= it <= max_error

// The usual size of an Error.
pub type ErrorSize = Int where 0 <= it <= max_error

type Sensitivity = Int where -max_sensitivity <= it <= max_sensitivity
type Evidence = Int where 0 <= it <= max_evidence
type Excess = Int where -max_excess <= it <= max_excess
type Activity = Int where 0 <= it < 256
type Remainder = Int where -one_step <= it <= one_step

pub data SerialTrack {
  prices: Prices = Prices {},
  is_new: Bool = true,  // It has never been quoted, so what's here is borrowed from another strike.

  // How far the underlying has moved since the prices last changed. A quote that's stale or missing
  // catches up with all of it at once.
  pending: Move = 0,
  sensitivity: Sensitivity = 0,

  // A fading sum of the squared moves that the sensitivity was learned from. The less there is, the
  // faster it learns.
  evidence: Evidence = 0,

  // The part of a step by which the contract's value seems to be above its rounded midpoint.
  remainder: Remainder = 0,
  usual_miss: ErrorSize = 2 * one_step,

  // How much wider the spread is than it has been lately, in 256ths of a step.
  excess: Excess = 0,

  // How often the quote has changed lately, out of 256.
  activity: Activity = 128,
}

// A new contract gets this one's prices and habits. It has less evidence, so it soon learns its
// own.
pub fn SerialTrack.for_new_contract(self) -> SerialTrack {
  SerialTrack {
    ..self,
    prices: Prices { ..@prices, sides: :neither },
    is_new: true,
    evidence: @evidence / 8,
  }
}

// There's no move unless both snapshots have an underlying price.
pub fn serial_move(before: Int?, after: Int?) -> Move {
  (some(from), some(to)) = (before, after) else return 0
  Int((i128(to) - from).clamp(-max_move, max_move))
}

pub inline fn SerialTrack.add_move(edit self, move: Move) {
  @pending = (@pending + move).clamp(-max_move, max_move)
}

// How far the underlying alone should have moved the midpoint.
pub inline fn SerialTrack.drift(self) -> Int {
  ((@sensitivity * @pending) >> extra_bits) + @remainder
}

// How far the midpoint of these prices is from the one that's `drift` beyond the last. A miss far
// beyond the usual is cut down, so that an absurd quote doesn't spoil later forecasts.
pub inline fn SerialTrack.miss(self, prices: Prices, drift: Int, scale: ErrorSize) -> Error {
  half_steps = prices.half_steps_from(@prices)
  limit = min(4 * scale + (1 + @pending.abs()) * one_step, max_error)
  (half_steps *% (one_step / 2) -% drift).clamp(-limit, limit)
}

pub inline fn to_error(difference: Int) -> Error { difference.clamp(-max_error, max_error) }

// Sorts the quote by what makes it likely to change: its sides and spread, its own habits, how far
// it should have moved, and whether the quote before it changed.
pub inline fn SerialTrack.context(self, drift: Drift, follows_change: Bool) -> Context {
  excess = ((@excess + one_step / 4) >> (fraction_bits - 1)).clamp(-2, 2)
  shape = if @prices.sides == :both {
    5 + excess
  } else if @prices.sides != :neither {
    2
  } else {
    Int(@is_new)
  }

  pull = min(u64(drift.abs() / (one_step / 4)).bit_width(), 3)
  ((shape * 4 + @activity / 64) * 4 + pull) * 2 + Int(follows_change)
}

// Takes in prices that have changed, whose midpoint was `error` from this track's own drift, and
// `miss` from the corrected forecast.
pub inline fn SerialTrack.learn(edit self, prices: Prices, error: Error, miss: Error) {
  // This is least squares that slowly forgets, since a sensitivity changes with the price.
  @evidence = @evidence - @evidence / 128 + @pending * @pending
  adjustment = (error * @pending * (1 << extra_bits)) / (@evidence + 1)
  @sensitivity = (@sensitivity + adjustment).clamp(-max_sensitivity, max_sensitivity)

  // A miss of more than a step isn't down to rounding.
  @remainder = if -one_step <= miss <= one_step { -miss / 2 } else { 0 }
  @usual_miss = (7 * @usual_miss + miss.abs()) / 8

  widening = (prices.spread -% @prices.spread).clamp(-max_excess, max_excess) * one_step
  @excess = ((@excess + widening) * 7 / 8).clamp(-max_excess, max_excess)
  @activity = @activity * 7 / 8 + 32
  @prices = prices
  @pending = 0
}

// Takes in a quote that hasn't changed.
pub inline fn SerialTrack.rest(edit self) { @activity = @activity * 7 / 8 }

// Takes in prices whose sides have changed. Their midpoint says little, so nothing is learned.
pub inline fn SerialTrack.reopen(edit self, prices: Prices) {
  @prices = prices
  if prices.sides != :neither { (@is_new, @pending, @remainder) = (false, 0, 0) }
}
