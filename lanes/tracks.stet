// What's known about a row of contracts, how it forecasts their changes, and how it learns. All of
// it is integer arithmetic, so every machine makes the same forecasts.
//
// A forecast that saturates or wraps only costs bits. The price itself is coded exactly.

import ./changes { ErrorBits, Forecasts, Outcomes, SpreadBits }
import ./odds { Context }
import ./rows { Lane, Row, lane_count, row }

// Errors and forecasts are in 32nds of a price step.
pub const fraction_bits = 5
pub const one_step = 1 << fraction_bits

const sensitivity_bits = 16
const unit_sensitivity = 1 << sensitivity_bits
const max_miss = 125 * one_step
const max_rounding = 3 * one_step / 4  // Any more of a miss isn't down to rounding.
const max_evidence = 1 << 31

// A quote whose midpoint was nearer than this to its forecast has escaped for its spread.
const least_jump = 32 * one_step

// An underlying price beyond this is in finer steps than any forecast needs.
const finest_price = 1 << 20

// How quickly the tracks adapt. Large moves keep changing the sensitivities and the spreads, so the
// errors are large too, but they're nearly the same from one strike to the next.
pub data Tempo {
  memory_bits: MemoryBits,  // The evidence lasts for about 2^memory_bits snapshots.
  miss_allowance: Miss,     // A miss is only cut down if it's this far beyond the usual.

  // What the newest error and the newest spread count for in a trail's averages, in 2^-15ths.
  error_weight: i16,
  spread_weight: i16,
}

type MemoryBits = u32 where it < 32
type Miss = u16 where it <= max_miss

pub const steady = Tempo {
  memory_bits: 7,
  miss_allowance: 4 * one_step,
  error_weight: 3 << 12,
  spread_weight: 0,
}

pub const quick = Tempo {
  memory_bits: 2,
  miss_allowance: max_miss,
  error_weight: 5 << 12,
  spread_weight: 2 << 12,
}

// There's no move unless both snapshots have an underlying price. A large price's move is measured
// in parts of `finest_price`.
pub fn move_between(before: Int?, after: Int?) -> i16 {
  (some(from), some(to)) = (before, after) else return 0
  var move = i128(to) - from
  size = i128(from).abs()
  if size > finest_price { move = move * finest_price / size }
  i16(move.clamp(i16.min_value(), i16.max_value()))
}

pub data Track {
  // How far the underlying has moved since the prices last changed. A quote that's stale or missing
  // catches up with all of it at once.
  pending: i16 = 0,
  sensitivity: i32 = 0,  // In 2^-16ths of a price step for each step of the underlying.

  // A fading sum of the squared moves that the sensitivity was learned from. The less there is, the
  // faster it learns.
  evidence: u32 = 0,

  // How far the contract's value seems to be above its midpoint, apart from the pending move.
  // That's its rounding, and the corrections that it has missed while its quote stood still.
  remainder: i16 = 0,

  // These are in 256ths of a step.
  usual_miss: u16 = 512,
  excess: i16 = 0,       // How much wider the spread is than it has been lately.
  spread_miss: u16 = 0,  // How far the spread usually is from the two that were expected.
}

// How far the midpoint should have moved, without any correction.
pub fn Track.drift(self) -> Int {
  ((Int(@sensitivity) * @pending) >> (sensitivity_bits - fraction_bits)) + @remainder
}

// A new contract gets this one's habits. It has less evidence, so it soon learns its own.
pub fn Track.for_new_contract(self) -> Track { Track { ..self, evidence: @evidence / 8 } }

// The track after an escape that has given it a price, if nothing is learned from it.
pub fn Track.caught_up(self) -> Track { Track { ..self, pending: 0, remainder: 0 } }

// The track after an escape that has moved its midpoint by this many half steps. One escape may be
// an odd quote, so each only wears the evidence down. Once the move outweighs what's left, the
// sensitivity starts again from this change alone. That adds no evidence, since the move may be
// false.
pub fn Track.after_jump(self, half_steps: Int) -> Track {
  track = @caught_up()
  error = i128(half_steps) * (one_step / 2) - @drift()
  if @pending == 0 or error.abs() < least_jump { return track }
  sensitivity = i32.of(i128(half_steps) * (unit_sensitivity / 2) / @pending) else return track

  // It takes more escapes to believe that a contract is far steeper than it seemed.
  is_plausible = (Int(sensitivity) - @sensitivity).abs() <= unit_sensitivity + @sensitivity.abs()
  weight = Int(@pending) * @pending / if is_plausible { 1 } else { 16 }
  evidence = u32(Int(@evidence) * 3 / 4)
  Track {
    ..track,
    evidence,
    sensitivity: if evidence <= weight { sensitivity } else { @sensitivity },
  }
}

// A row of tracks. A lane with no contract keeps these values, and looks like a steady quote.
pub type Tracks {
  pending: Row<i16> = [0; lane_count],
  sensitivity: Row<i32> = [0; lane_count],
  evidence: Row<u32> = [0; lane_count],
  remainder: Row<i16> = [0; lane_count],
  usual_miss: Row<u16> = [0; lane_count],
  excess: Row<i16> = [0; lane_count],
  spread_miss: Row<u16> = [0; lane_count],
}

pub fn Tracks.new() -> Tracks { Tracks {} }

pub inline fn Tracks.get(self, k: Lane) -> Track {
  Track {
    pending: @pending[k],
    sensitivity: @sensitivity[k],
    evidence: @evidence[k],
    remainder: @remainder[k],
    usual_miss: @usual_miss[k],
    excess: @excess[k],
    spread_miss: @spread_miss[k],
  }
}

pub inline fn Tracks.set(edit self, k: Lane, track: Track) {
  claim every lane in 0..lane_count {
    @get(lane) == if lane == k { track } else { (old self).get(lane) }
  }

  @pending[k] = track.pending
  @sensitivity[k] = track.sensitivity
  @evidence[k] = track.evidence
  @remainder[k] = track.remainder
  @usual_miss[k] = track.usual_miss
  @excess[k] = track.excess
  @spread_miss[k] = track.spread_miss
}

// The sensitivities stay, but later moves will count for more against them.
pub fn Tracks.limit_evidence(edit self, limit: u32) {
  @evidence = row(k => min(@evidence[k], limit))
}

// Each lane goes through its contracts in order, so its rows are calls and puts in turn. These are
// the errors that it has just seen, as they bear on its next row.
pub data Trail {
  latest: Row<i16> = [0; lane_count],   // The other right's. For a put, that's its own call's.
  average: Row<i16> = [0; lane_count],  // A fading average over the lower strikes of its own right.

  // A fading average of how much wider those strikes' spreads were than they had been lately.
  excess: Row<i16> = [0; lane_count],

  // The same three for the row after the next.
  other_latest: Row<i16> = [0; lane_count],
  other_average: Row<i16> = [0; lane_count],
  other_excess: Row<i16> = [0; lane_count],
}

// How much of a trail's errors to expect again, in 2^-15ths.
pub data Blend { latest: Row<i16> = [0; lane_count], average: Row<i16> = [1 << 14; lane_count] }

pub data Outlook {
  forecasts: Forecasts,
  contexts: Row<Context>,  // Quotes with the same context tend to change in the same way.
  fractions: Row<i16>,     // How far each forecast is beyond its whole steps.
  corrections: Row<i16>,
  pending: Row<i16>,
}

const bit_widths: [ErrorBits; 64] = make_bit_widths()

fn make_bit_widths() -> [ErrorBits; 64] {
  var widths = [ErrorBits(0); 64]
  for n in 0..64 { widths[n] = u16(n.bit_width()) }
  widths
}

const small_bit_widths: Row<SpreadBits> = row(n => u16(n.bit_width()))

pub inline fn Tracks.outlook(self, move: i16, trail: Trail, blend: Blend) -> Outlook {
  pending = row(k => @pending[k].saturating_add(move))
  drifts = row(k => @sensitivity[k] *% i32(pending[k]))
  whole = row(k => i16(drifts[k] >> sensitivity_bits))
  parts = row(k => u16.wrap(drifts[k]))
  corrections = row(k => {
    part_of(trail.latest[k], blend.latest[k])
      .saturating_add(part_of(trail.average[k], blend.average[k]))
  })

  offsets = row(k => {
    part = i16(parts[k] >> (sensitivity_bits - fraction_bits))
    part.saturating_add(@remainder[k]).saturating_add(corrections[k])
  })

  // A spread should return to its usual one, and widen as its neighbors' have.
  excess = row(k => @excess[k] -% trail.excess[k])
  forecasts = Forecasts {
    steps: row(k => whole[k] +% (offsets[k] >> fraction_bits)),
    widening: row(k => (0 -% excess[k]) >> 8),
    error_bits: row(k => bit_widths[min(@usual_miss[k] >> 8, 63)]),
    spread_bits: row(k => small_bit_widths[min(@spread_miss[k] >> 7, 31)]),
  }

  Outlook {
    forecasts,
    contexts: contexts_for(forecasts, offsets, excess),
    fractions: row(k => offsets[k] & (one_step - 1)),
    corrections,
    pending,
  }
}

// Multiplies by a number of 2^-15ths, to the nearest.
inline fn part_of(value: i16, weight: i16) -> i16 {
  i16.wrap((i32(value) * i32(weight) + (1 << 14)) >> 15)
}

// Sorts each quote by how far its spread is from its usual one, whether it should move by a whole
// step, and where its forecast falls between two steps. Where cells are wider than a step, their
// width takes the place of that last one.
inline fn contexts_for(
  forecasts: Forecasts,
  offsets: Row<i16>,
  excesses: Row<i16>,
) -> Row<Context> {
  row(k => {
    excess = excesses[k].abs()
    narrow: u16 = if excess < 48 { 0 } else if excess < 112 { 8 } else { 16 }
    wide: u16 = (if excess < 48 { 24 } else { 26 }) + u16(forecasts.error_bits[k] > 1)
    direction = forecasts.steps[k] >> 15
    quarter = u16.wrap(offsets[k] ^ direction) % one_step / (one_step / 4)
    kind = if forecasts.error_bits[k] == 0 { narrow + quarter } else { wide }
    if forecasts.steps[k] == direction { kind } else { kind + 4 }
  })
}

pub inline fn Tracks.learn(
  edit self,
  outlook: Outlook,
  outcomes: Outcomes,
  edit trail: Trail,
  edit blend: Blend,
  tempo: Tempo,
) {
  // A miss far beyond the usual is cut down, so that an odd quote doesn't spoil later forecasts.
  misses = row(k => {
    half_steps = (outcomes.errors[k] <<% 1) +% i16(outcomes.symbols[k] % 2)
    limit = i16(min(@usual_miss[k] / 2 + tempo.miss_allowance, max_miss))
    miss = ((half_steps <<% (fraction_bits - 1)) -% outlook.fractions[k]).clamp(-limit, limit)
    if outcomes.has_moved(k) { miss } else { 0 }
  })

  errors = row(k => misses[k].saturating_add(outlook.corrections[k]))
  nudges = row(k => misses[k].clamp(-max_rounding, max_rounding))
  blend.latest = row(k => nudged(blend.latest[k], trail.latest[k], nudges[k]))
  blend.average = row(k => nudged(blend.average[k], trail.average[k], nudges[k]))
  excess = row(k => @excess[k].saturating_add(outcomes.widening[k].clamp(-127, 127) << 8))
  trail = Trail {
    latest: row(k => if outcomes.has_moved(k) { errors[k] } else { trail.other_latest[k] }),
    average: trail.other_average,
    excess: trail.other_excess,
    other_latest: trail.latest,
    other_average: averaged(trail.average, errors, tempo.error_weight, outcomes),
    other_excess: averaged(trail.excess, excess, tempo.spread_weight, outcomes),
  }

  moves = row(k => if outcomes.has_moved(k) { outlook.pending[k] } else { 0 })
  @learn_sensitivity(moves, errors, tempo)
  @pending = row(k => if outcomes.has_moved(k) { 0 } else { outlook.pending[k] })
  @remainder = row(k => {
    missed = @remainder[k].saturating_add(outlook.corrections[k])
    if outcomes.has_moved(k) { -nudges[k] >> 1 } else { missed }
  })

  @usual_miss = row(k => {
    faded = (@usual_miss[k] - @usual_miss[k] / 8).saturating_add(misses[k].abs())
    if outcomes.has_moved(k) { faded } else { @usual_miss[k] }
  })

  @learn_spread(outlook.forecasts, outcomes, excess)
}

// Takes the newest numbers into fading averages, in the lanes whose quotes have moved.
inline fn averaged(
  averages: Row<i16>,
  newest: Row<i16>,
  weight: i16,
  outcomes: Outcomes,
) -> Row<i16> {
  row(k => {
    updated = averages[k] +% part_of(newest[k].saturating_sub(averages[k]), weight)
    if outcomes.has_moved(k) { updated } else { averages[k] }
  })
}

// Moves a weight toward what would have missed by less. No one quote can move it far.
inline fn nudged(weight: i16, clue: i16, nudge: i16) -> i16 {
  weight.saturating_add(clue.clamp(-8, 8) *% nudge)
}

// This is least squares that slowly forgets, since a sensitivity changes with the price. Shifts
// take the place of dividing by the evidence.
inline fn Tracks.learn_sensitivity(edit self, moves: Row<i16>, errors: Row<i16>, tempo: Tempo) {
  wide_moves = row(k => i32(moves[k]))
  wide_errors = row(k => i32(errors[k]))
  for k in 0..lane_count {
    move = wide_moves[k]
    faded = @evidence[k] - (@evidence[k] >> tempo.memory_bits)
    evidence = min(faded, max_evidence) + u32(move * move)
    @evidence[k] = evidence

    // The move's square is part of the evidence, so this has at most 16 bits.
    zeros = u32(evidence.leading_zeros())
    scaled = move <<% (zeros >> 1)
    doubled =
      (scaled *% wide_errors[k]) >> (30 - sensitivity_bits + fraction_bits + (zeros >> 1) - zeros)
    @sensitivity[k] +%= doubled - (doubled >> 1)
  }
}

inline fn Tracks.learn_spread(
  edit self,
  forecasts: Forecasts,
  outcomes: Outcomes,
  excess: Row<i16>,
) {
  @spread_miss = row(k => {
    surprise = outcomes.widening[k] -% forecasts.widening[k]
    miss = u16.wrap(max(surprise -% 1, 0 -% surprise))
    faded = @spread_miss[k] - @spread_miss[k] / 16 +% (miss <<% 4)
    if outcomes.has_moved(k) { faded } else { @spread_miss[k] }
  })

  @excess = row(k => if outcomes.has_moved(k) { excess[k] - (excess[k] >> 3) } else { @excess[k] })
}
