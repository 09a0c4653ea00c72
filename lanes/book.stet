// The listed contracts, with their latest quotes and all that has been learned about each.

import ../coder/nearest { Search, is_nearest }
import ../coder/quotes { Contract, Quote, is_ordered }
import ../coder/residuals { Forecast, Prices }
import ./changes { Changes }
import ./escapes { rise }
import ./layout
import ./rows { Group, Lane, lane_count }
import ./tracks { Track, Tracks }

// What a quote doesn't say. Only an escape changes a quote's sides, so only an escape updates this.
data Supplement {
  prices: Prices = Prices {},  // It has the prices of the sides that are missing.
  is_new: Bool = true,         // The contract has never been quoted.
}

type Place = (Size, Lane)  // A track's row and lane.

pub type Book {
  pub readonly contracts: List<Contract> = [],
  pub readonly quotes: List<Quote> = [],
  supplements: List<Supplement> = [],
  pub tracks: List<Tracks> = [],
}
  where quotes.size == contracts.size
    and supplements.size == contracts.size
    and contracts.size <= lane_count * tracks.size
  claim is_ordered(@contracts)
  claim every i in 0..@quotes.size { @quotes[i].contract == @contracts[i] }

pub fn Book.new() -> Book { Book {} }

spec fn Book.entry(self, at: Size) -> (Quote, Supplement, Track) {
  (@quotes[at], @supplements[at], track_at(@tracks, at))
}

// Replaces the list of contracts.
pub fn Book.relist(edit self, take contracts: List<Contract>) {
  proved require is_ordered(contracts)

  claim @contracts == old contracts

  // A contract that stays keeps its quote and all that was learned, wherever it now is in the list.
  claim every now in 0..@contracts.size {
    every was in 0..(old @contracts).size {
      if @contracts[now] == (old @contracts)[was] { @entry(now) == (old self).entry(was) }
    }
  }

  // A new one has no quote, and nothing that was learned about another.
  claim every now, contract in @contracts {
    (old @contracts).has(contract) or @entry(now) == (Quote { contract }, Supplement {}, Track {})
  }

  var quotes = List<Quote>(), supplements = List<Supplement>()
  quotes.reserve_exact(contracts.size)
  supplements.reserve_exact(contracts.size)
  var sources = List<Place>.filled(contracts.size, (@tracks.size, 0))

  var from: Size = 0
  while quotes.size < contracts.size {
    // The old contracts that have been passed can't come up again. Of those that are done, the ones
    // that stay have their old entries, and the rest have new ones.
    invariant quotes.size == contracts.size
      or every was in 0..from { @contracts[was].is_before(contracts[quotes.size]) }
    invariant every now in 0..quotes.size {
      every was in 0..@contracts.size {
        if contracts[now] == @contracts[was] {
          quotes[now] == @quotes[was]
            and supplements[now] == @supplements[was]
            and is_place_of(sources[now], was, @tracks.size)
        }
      }
    }

    invariant every now in 0..quotes.size {
      @contracts.has(contracts[now])
        or quotes[now] == Quote { contract: contracts[now] }
          and supplements[now] == Supplement {}
          and sources[now].0 == @tracks.size
    }

    decreases contracts.size - quotes.size

    to = quotes.size
    while from < @quotes.size and @quotes[from].contract.is_before(contracts[to]) { from += 1 }

    kept = common_size(@quotes[from..], contracts[to..])
    if kept == 0 {
      quotes.push(Quote { contract: contracts[to] })
      supplements.push(Supplement {})
    } else {
      quotes.extend(@quotes[from..from + kept])
      supplements.extend(@supplements[from..from + kept])
      find_places(from, @tracks.size, edit sources[to..to + kept])
      from += kept
    }
  }

  self = Book { contracts, quotes, supplements, tracks: gathered(@tracks, sources) }
}

// How many of the first quotes are for the first contracts.
fn common_size(first: [Quote], second: [Contract]) -> Size {
  claim result <= first.size and result <= second.size
  claim every i in 0..result { first[i].contract == second[i] }
  claim result == min(first.size, second.size) or first[result].contract != second[result]

  size = min(first.size, second.size)
  for i in 0..size {
    if first[i].contract != second[i] { return i }
  }

  size
}

// Fills in the rows and lanes of the positions from `first` on.
fn find_places(first: Size, depth: Size, edit places: [Place]) {
  require first < lane_count * depth
  proved require first + places.size <= lane_count * depth

  claim every i in 0..places.size { is_place_of(places[i], first + i, depth) }

  var (row, lane) = place_of(first, depth)
  for edit place in places {
    place = (row, lane)
    (row, lane) = if row + 1 < depth { (row + 1, lane) } else { (0, (lane + 1) % lane_count) }
  }
}

// Returns the tracks from these places, and a new one for a place beyond the last row. It goes row
// by row, since a lane's tracks are far apart in memory.
simd fn gathered(before: [Tracks], sources: [Place]) -> List<Tracks> {
  claim sources.size <= lane_count * result.size
  claim every at in 0..sources.size { track_at(result, at) == track_in(before, sources[at]) }

  depth = layout.depth_for(sources.size)
  var after = List.filled(depth, Tracks())
  for row, edit tracks in after {
    invariant every at in 0..sources.size {
      if at % depth < row {
        after[at % depth].get(at / depth) == track_in(before, sources[at])
      }
    }

    for k in 0..lane_count {
      invariant every lane in 0..k {
        lane * depth + row < sources.size
          and tracks.get(lane) == track_in(before, sources[lane * depth + row])
      }

      (from, lane) = sources.get(k * depth + row) else break
      tracks.set(k, if from < before.size { before[from].get(lane) } else { Track {} })
    }
  }

  after
}

spec fn is_place_of(place: Place, position: Int, depth: Int) -> Bool {
  place.0 < depth and place.1 * depth + place.0 == position
}

spec fn track_in(tracks: [Tracks], place: Place) -> Track {
  if place.0 < tracks.size { tracks[place.0].get(place.1) } else { Track {} }
}

inline fn place_of(position: Size, depth: Size) -> Place {
  require position < depth * lane_count

  (position % depth, position / depth)
}

fn track_at(tracks: [Tracks], position: Size) -> Track {
  require position < lane_count * tracks.size

  (row, lane) = place_of(position, tracks.size)
  tracks[row].get(lane)
}

fn set_track(edit tracks: [Tracks], position: Size, track: Track) {
  require position < lane_count * tracks.size

  (row, lane) = place_of(position, tracks.size)
  tracks[row].set(lane, track)
}

// Adds a row's changes to the quotes in one group of its lanes.
pub inline fn Book.apply(edit self, changes: Changes, group: Group, row: Size) {
  layout.apply_group(changes, group, row, @tracks.size, edit @quotes)
}

// Takes in all the given quotes but those that escaped.
pub fn Book.copy_all_but(edit self, escapes: [Size], given: [Quote]) {
  require given.size == @quotes.size, escapes.all(at => at < given.size)
  proved require layout.has_same_contracts(@quotes, given)

  escaped = escapes.map(at => @quotes[at])
  @quotes.copy_from(given)
  for i, at in escapes { @quotes[at] = escaped[i] }
}

// Takes in the quotes that escaped, once the others have been applied. `observe` gets each one's
// position and forecast, and returns its real prices.
pub inline fn Book.settle(
  edit self,
  escapes: [Size],
  learns: Bool,
  observe: fn(Size, Forecast) -> Prices,
) {
  require escapes.all(at => at < @quotes.size)
  proved require rise(escapes)

  var search = Search()
  for done, at in escapes {
    invariant done == escapes.size
      or search.is_ready(@contracts, escapes[done], i => is_quoted(@quotes, i))

    is_new = @supplements[at].is_new
    (last, track) = if is_new {
      @start_for(at, edit search)
    } else {
      (@prices_at(at), track_at(@tracks, at))
    }

    drift = track.drift() * (residuals.one_step >> tracks.fraction_bits)
    context = 2 * Int(last.sides) + Int(is_new)
    prices = observe(at, Forecast { last, drift, scale: track.usual_miss, context, is_new })

    (@quotes[at].bid, @quotes[at].ask) = (prices.quoted_bid(), prices.quoted_ask())
    has_price = prices.sides != :neither
    @supplements[at] = Supplement { prices, is_new: is_new and not has_price }
    if not has_price { continue }

    // A midpoint says little when a side has just come or gone.
    if learns and prices.sides == last.sides {
      set_track(edit @tracks, at, track.after_jump(prices.half_steps_from(last)))
    } else {
      set_track(edit @tracks, at, track.caught_up())
    }
  }
}

fn Book.prices_at(self, at: Size) -> Prices {
  require at < @quotes.size

  @supplements[at].prices.after(@quotes[at])
}

// Whether these have the chosen contract's prices and habits, or if there's none, no one's.
spec fn Book.starts_from(self, choice: Size?, prices: Prices, track: Track) -> Bool {
  at = choice else return prices == Prices {} and track == Track {}
  prices.sides == :neither
    and (if @quotes[at].bid is some(bid) { prices.bid == bid })
    and (if @quotes[at].ask is some(ask) { prices.bid +% prices.spread == ask })
    and track == track_at(@tracks, at).for_new_contract()
}

// A new contract starts from the prices and the track of its nearest quoted strike.
fn Book.start_for(self, at: Size, edit search: Search) -> (Prices, Track) {
  require at < @quotes.size
  proved require search.is_ready(@contracts, at, i => is_quoted(@quotes, i))

  claim any choice: Size? {
    is_nearest(@contracts, at, i => is_quoted(@quotes, i), choice)
      and @starts_from(choice, result.0, result.1)
  }

  claim search.is_ready(@contracts, at, i => is_quoted(@quotes, i))

  nearest =
    search.find(@contracts, at, i => is_quoted(@quotes, i)) else return (Prices {}, Track {})
  (Prices { ..@prices_at(nearest), sides: :neither }, track_at(@tracks, nearest).for_new_contract())
}

fn is_quoted(quotes: [Quote], at: Size) -> Bool {
  quotes.get(at) is some(quote) and (quote.bid is not none or quote.ask is not none)
}
