// Finds out, for the encoder, whether the tracks are stuck on wrong sensitivities. A bad underlying
// price does that: its false move counts as more evidence than hundreds of real ones. The audit
// goes in rounds, and none of it is part of the format.

import ./chain { Chain }
import ./changes { Changes, out_of_range }
import ./layout
import ./tracks { one_step }

// A round has this many of the snapshots in which some quote has changed.
const round_size = 16

// With fewer changes than this among the samples, the fits could do better by chance.
const min_changes = 8

// One contract in this many is sampled, up to a limit.
const contracts_per_sample = 8
const max_samples = 32

// Fits one contract's errors to its moves by least squares, from the start of the round.
type Fit { products: Int = 0, squares: Int = 0 }

// A round is too short for any of its sums to saturate.
type Round {
  snapshots: Int = 0,
  energy: Int = 0,  // The sum of the underlying's squared moves.
  fits: [Fit; max_samples] = [Fit {}; max_samples],

  // How many times a sample has changed, how far the tracks have missed those changes by in all,
  // and how far they would have with the fits' help.
  changes: Int = 0,
  missed: Int = 0,
  missed_with_fits: Int = 0,
}

pub type Audit {
  round: Round = Round {},
  peak_energy: Int = 0,  // The most of any round. It fades as the evidence does.
}

pub fn Audit.new() -> Audit { Audit {} }

// Takes in a snapshot that the chain is about to write, and returns a limit if the chain should
// first cut its evidence down.
pub fn Audit.observe(edit self, chain: Chain, changes: [Changes], move: i16) -> u32? {
  require changes.size == chain.book.tracks.size

  @round.add(chain, changes, move)
  if @round.snapshots < round_size { return none }

  is_stuck = @round.shows_stuck(@peak_energy)
  @peak_energy = max(@round.energy, if is_stuck { 0 } else { @peak_energy / 8 * 7 })

  // One snapshot's worth is kept, or the noise in the next small move would count for too much.
  kept = u32.of(@round.energy / round_size) else u32.max_value()
  @round = Round {}
  if is_stuck { kept } else { none }
}

// Learning again has a cost, so the fits have to do much better than the tracks. But the further
// that some earlier moves outweigh this round's, the longer a mistake would last.
fn Round.shows_stuck(self, peak_energy: Int) -> Bool {
  if 0 < @energy < peak_energy / 1024 { return true }
  eighths = if @energy < peak_energy / 16 { 7 } else { 6 }
  @changes >= min_changes and @missed_with_fits < @missed / 8 * eighths
}

fn Round.add(edit self, chain: Chain, changes: [Changes], move: i16) {
  require changes.size == chain.book.tracks.size

  count = chain.book.quotes.size
  sample_count = min(count.ceil_div(contracts_per_sample), max_samples)
  for i in 0..sample_count {
    at = i * ((count / sample_count) | 1) % count  // An odd stride takes calls and puts in turn.
    (row, lane) = (at % changes.size, at / changes.size)
    (bid, ask) = (changes[row].bid[lane], changes[row].ask[lane])
    if bid == out_of_range or bid | ask == 0 { continue }

    track = chain.track_after(move, row, lane)
    @compare(i, track.pending, (Int(bid) + ask) * (one_step / 2) - track.drift())
  }

  @energy = @energy.saturating_add(Int(move) * move)
  if layout.changed_count(changes) > 0 { @snapshots = @snapshots.saturating_add(1) }
}

// The fit has to make its guess before it sees the error, as the track did.
fn Round.compare(edit self, sample: Size, move: i16, error: Int) {
  require sample < max_samples

  edit fit = @fits[sample]
  fit.squares = fit.squares.saturating_add(Int(move) * move)
  guess = fit.products.saturating_mul(move).checked_div(fit.squares) else 0
  fit.products = fit.products.saturating_add(error.saturating_mul(move))
  @changes = @changes.saturating_add(1)
  @missed = @missed.saturating_add(distance(error, 0))
  @missed_with_fits = @missed_with_fits.saturating_add(distance(error, guess))
}

fn distance(a: Int, b: Int) -> Int { max(a, b).saturating_sub(min(a, b)) }
