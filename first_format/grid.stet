// Forecasts each quote in the first format, and learns from it. That format's encoder ran this same
// code on the same prices, so it can't change while its recordings have to be read.

import ../coder/nearest { Search, is_nearest }
import ../coder/quotes { Contract, is_ordered }
import ../coder/residuals { Forecast, Prices }
import ./neighbors { SerialBlend, SerialTrail, clues_from }
import ./track { Move, SerialTrack, to_error }

pub type Grid {
  pub readonly contracts: List<Contract> = [],
  tracks: List<SerialTrack> = [],
  blends: [SerialBlend; 2] = [SerialBlend {}; 2],
} where tracks.size == contracts.size
  claim is_ordered(@contracts)

pub fn Grid.new() -> Grid { Grid {} }

// Replaces the list of contracts.
pub fn Grid.relist(edit self, take contracts: List<Contract>) {
  proved require is_ordered(contracts)

  claim @contracts == old contracts and @blends == old @blends

  // A contract that stays keeps its whole track, wherever it now is in the list.
  claim every now in 0..@contracts.size {
    every was in 0..(old @contracts).size {
      if @contracts[now] == (old @contracts)[was] { @tracks[now] == (old @tracks)[was] }
    }
  }

  var tracks = List<SerialTrack>(), from: Size = 0
  for at, contract in contracts {
    invariant at == contracts.size
      or every was in 0..from { @contracts[was].is_before(contracts[at]) }

    while from < @contracts.size and @contracts[from].is_before(contract) { from += 1 }

    is_kept = from < @contracts.size and @contracts[from] == contract
    tracks.push(if is_kept { @tracks[from] } else { SerialTrack {} })
  }

  self = Grid { contracts, tracks, blends: @blends }
}

// Moves on by one snapshot. `observe` gets each contract's position and forecast in turn, and
// returns its real prices.
pub inline fn Grid.advance(edit self, move: Move, observe: fn(Size, Forecast) -> Prices) {
  var trails = [SerialTrail {}; 2], follows_change = false, search = Search()
  for i in 0..@tracks.size {
    invariant search.is_ready(@contracts, i, k => is_quoted(@tracks, k))

    if i > 0 and @contracts[i].expiry != @contracts[i - 1].expiry { trails = [SerialTrail {}; 2] }
    right = Int(@contracts[i].right)
    if @tracks[i].is_new { @start_from_nearest(i, move, edit search) }
    edit track = @tracks[i]
    track.add_move(move)
    last = track.prices

    clues = clues_from(trails[right], trails[1 - right])
    correction = @blends[right].correction(clues)
    drift = track.drift() + correction
    scale = (track.usual_miss + trails[right].usual_miss) / 2
    context = track.context(drift, follows_change)
    prices = observe(i, Forecast { last, drift, scale, context, is_new: track.is_new })
    follows_change = prices != last
    if prices.sides != last.sides {
      track.reopen(prices)
    } else if prices != last {
      miss = track.miss(prices, drift, scale)
      error = to_error(miss + correction)
      @blends[right].learn(clues, miss)
      trails[right].add(error, miss)
      track.learn(prices, error, miss)
    } else {
      track.rest()
    }
  }
}

// This is repeated in each snapshot until the contract has a quote of its own.
fn Grid.start_from_nearest(edit self, at: Size, move: Move, edit search: Search) {
  require at < @tracks.size
  proved require search.is_ready(@contracts, at, i => is_quoted(@tracks, i))

  claim any choice: Size? {
    is_nearest(@contracts, at, i => is_quoted(old @tracks, i), choice)
      and @tracks[at].prices
        == if choice is some(i) {
          Prices { ..(old @tracks)[i].prices, sides: :neither }
        } else {
          (old @tracks)[at].prices
        }
  }

  claim search.is_ready(@contracts, at, i => is_quoted(@tracks, i))

  nearest = search.find(@contracts, at, i => is_quoted(@tracks, i)) else return
  @tracks[at] = @tracks[nearest].for_new_contract()

  // A lower strike has already taken in this snapshot's move, which is about to be added again.
  if nearest < at { @tracks[at].add_move(-move) }
}

fn is_quoted(tracks: [SerialTrack], at: Size) -> Bool {
  tracks.get(at) is some(track) and track.prices.sides != :neither
}
