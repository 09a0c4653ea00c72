// Corrects the first format's forecast by the errors that were just seen nearby. When volatility
// shifts, or the underlying price is stale, neighboring strikes and both contracts of a pair miss
// alike. lanes/tracks.stet does this job now.

import ./track { Error, ErrorSize }

const weight_bits = 10
const max_weight = 2 << weight_bits

type Weight = Int where -max_weight <= it <= max_weight

// The errors seen so far in one expiry, for its calls or for its puts.
pub data SerialTrail { latest: Error = 0, average: Error = 0, usual_miss: ErrorSize = 0 }

pub inline fn SerialTrail.add(edit self, error: Error, miss: Error) {
  @usual_miss = (3 * @usual_miss + miss.abs()) / 4
  @latest = error
  @average = (3 * @average + error) / 4
}

// What a correction is made from. For a put, the other right's latest error is its own call's. A
// call comes first, so for it that's the error of the put one strike below.
pub type Clues = [Error; 4]

pub inline fn clues_from(own: SerialTrail, other: SerialTrail) -> Clues {
  [own.latest, own.average, other.latest, other.average]
}

// How much each clue counts.
pub data SerialBlend { weights: [Weight; 4] = [0, 1 << (weight_bits - 1), 0, 0] }

pub inline fn SerialBlend.correction(self, clues: Clues) -> Int {
  var sum = 0
  for k in 0..4 { sum += @weights[k] * clues[k] }
  sum >> weight_bits
}

// Nudges each weight toward what would have missed by less. Only signs count, so one wild quote
// can't undo what was learned.
pub inline fn SerialBlend.learn(edit self, clues: Clues, miss: Error) {
  for k in 0..4 {
    @weights[k] = (@weights[k] + (clues[k] * miss).sign()).clamp(-max_weight, max_weight)
  }
}
