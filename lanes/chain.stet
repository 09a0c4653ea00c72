// Codes a snapshot's quotes, a row at a time. The encoder and the decoder make the same forecasts
// from the same prices, and learn the same things. Unless no quote has changed, the bytes are:
//
//   a symbol for each contract, row by row (lanes/changes.stet and lanes/streams.stet)
//   each quote that escaped, in the contracts' order, if any did (coder/residuals.stet)

import ../coder/entropy
import ../coder/quotes { Contract, Quote, is_ordered }
import ../coder/residuals { Forecast, Prices }
import ./book { Book }
import ./changes { Changes }
import ./escapes { Escapes }
import ./layout
import ./odds { Odds }
import ./rows { Lane, group_count }
import ./streams { Codes, InvalidStream }
import ./tracks { Blend, Tempo, Track, Trail }

// How many of a snapshot's quotes have changed. Each pace has its own odds, so that a market can
// turn busy or quiet without the coder having to learn it again. A wild market is one whose quotes
// keep moving a long way. A frame holds its pace's position in this list.
pub type Pace = busy | brisk | slow | quiet | still | wild

const pace_count = 6

fn Pace.tempo(self) -> Tempo {
  if self == :wild { tracks.quick } else { tracks.steady }
}

fn pace_of(changes: [Changes], count: Size, is_wild: Bool) -> Pace {
  changed = layout.changed_count(changes)
  if changed == 0 {
    :still
  } else if is_wild {
    :wild
  } else if changed <= count / 6 {
    :quiet
  } else if changed <= count / 3 {
    :slow
  } else if changed <= count / 5 * 3 {
    :brisk
  } else {
    :busy
  }
}

// The package's formats that are in lanes. The second learns nothing from an escape and has no
// wild pace, and is only read now.
pub type Format = second | third

pub type Chain {
  pub readonly format: Format = :third,
  pub readonly book: Book = Book(),
  odds: [Odds; pace_count] = [Odds(); pace_count],  // Those for :still aren't used.
  blends: [Blend; 2] = [Blend {}; 2],               // For even rows, and then odd ones.
  escape_odds: residuals.Odds = residuals.Odds(),
  held_move: i16 = 0,  // The underlying's move over the snapshots in which no quote has changed.
}

pub fn Chain.new(format: Format = :third) -> Chain { Chain { format } }

pub fn Chain.relist(edit self, take contracts: List<Contract>) {
  proved require is_ordered(contracts)

  @book.relist(contracts)
}

// Lets the tracks get away from wrong sensitivities. The odds have grown used to those, so they
// start again.
pub fn Chain.relearn(edit self, evidence_limit: u32) {
  for edit tracks in @book.tracks { tracks.limit_evidence(evidence_limit) }
  @odds = [Odds(); pace_count]
}

// A track as the next snapshot will find it, if that has this move.
pub fn Chain.track_after(self, move: i16, row: Size, lane: Lane) -> Track {
  require row < @book.tracks.size

  track = @book.tracks[row].get(lane)
  Track { ..track, pending: track.pending.saturating_add(@held_move.saturating_add(move)) }
}

// Returns none unless the quotes are for just the contracts that are listed.
pub fn Chain.changes_to(self, given: [Quote]) -> List<Changes>? {
  layout.changes_between(@book.quotes, given, @book.tracks.size)
}

// Appends the quotes' bytes, and returns the pace that reading them needs. The changes are those
// that `changes_to` gave.
pub fn Chain.write(
  edit self,
  given: [Quote],
  changes: [Changes],
  move: i16,
  edit output: List<u8>,
  is_wild: Bool = false,
) -> Pace {
  require given.size == @book.quotes.size, changes.size == @book.tracks.size
  proved require layout.has_same_contracts(@book.quotes, given)

  pace = pace_of(changes, given.size, is_wild)
  @held_move = @held_move.saturating_add(move)
  if pace == :still { return pace }

  var escapes = Escapes(changes.size)
  streams.write(@to_codes(changes, pace, edit escapes), edit output)
  positions = escapes.positions(given.size)
  @book.copy_all_but(positions, given)
  if not positions.is_empty() {
    var writer = entropy.Writer()
    @book.settle(positions, @format == :third, (at, forecast) => {
      write_escape(edit @escape_odds, edit writer, forecast, given[at])
    })

    writer.finish(edit output)
  }

  pace
}

simd fn write_escape(
  edit odds: residuals.Odds,
  edit writer: entropy.Writer,
  forecast: Forecast,
  quote: Quote,
) -> Prices {
  prices = forecast.last.after(quote)
  odds.write(edit writer, forecast, prices)
  prices
}

simd fn Chain.to_codes(
  edit self,
  changes: [Changes],
  pace: Pace,
  edit escapes: Escapes,
) -> List<Codes> {
  require changes.size == @book.tracks.size, escapes.depth == changes.size

  claim every codes in result { codes.is_valid() }

  (depth, count) = (changes.size, @book.quotes.size)
  (lanes, full_depth) = layout.shape(depth, count)
  move = replace(edit @held_move, 0)
  tempo = pace.tempo()
  edit odds = @odds[Int(pace)]
  var trail = Trail {}, codes = List<Codes>()
  codes.reserve_exact(depth)
  for r, edit tracks in @book.tracks {
    invariant every earlier in codes { earlier.is_valid() }

    outlook = tracks.outlook(move, trail, @blends[r % 2])
    (outcomes, widths, plain) = outlook.forecasts.to_codes(changes[r])
    (start, spare) = odds.spans(outlook.contexts, outcomes.symbols)
    used = if r < full_depth { lanes } else { lanes - 1 }
    codes.push(Codes { lanes: used, start, spare, plain, plain_count: widths.totals() })
    tracks.learn(outlook, outcomes, edit trail, edit @blends[r % 2], tempo)
    odds.learn(outlook.contexts, outcomes.symbols, used)
    escapes.add_row(r, outcomes.symbols)
  }

  codes
}

// Brings the book's quotes up to date.
pub fn Chain.read(edit self, stream: [u8], pace: Pace, move: i16) {
  if pace == :wild and @format == :second { fail InvalidStream {} }
  @held_move = @held_move.saturating_add(move)
  var rest = stream
  if pace != :still {
    var escapes = Escapes(@book.tracks.size)
    rest = @from_codes(stream, pace, edit escapes)
    positions = escapes.positions(@book.quotes.size)
    if not positions.is_empty() {
      var reader = entropy.Reader(rest)
      @book.settle(
        positions,
        @format == :third,
        (_, forecast) => @escape_odds.read(edit reader, forecast),
      )
      if not reader.is_finished() { fail InvalidStream {} }
      return
    }
  }

  if not rest.is_empty() { fail InvalidStream {} }
}

// Applies the changes that have symbols, notes the escapes, and returns the bytes that are left.
simd fn Chain.from_codes(edit self, stream: [u8], pace: Pace, edit escapes: Escapes) -> [u8] {
  require escapes.depth == @book.tracks.size

  (depth, count) = (@book.tracks.size, @book.quotes.size)
  (lanes, full_depth) = layout.shape(depth, count)
  move = replace(edit @held_move, 0)
  tempo = pace.tempo()
  edit odds = @odds[Int(pace)]
  bytes = streams.padded(stream)
  var trail = Trail {}, reader = streams.Reader(bytes, lanes)

  // Each step of a row waits for the one before, which leaves the processor mostly idle. So the
  // last row's changes are applied in between, where they cost little. Their places were found by
  // timing.
  var last = Changes {}, last_row: Size = 0
  for r in 0..depth {
    if r == full_depth { reader.narrow(lanes - 1) }
    outlook = @book.tracks[r].outlook(move, trail, @blends[r % 2])
    @book.apply(last, 0, last_row)
    found = odds.find(outlook.contexts, reader.slots())
    widths = outlook.forecasts.widths(found.symbols)
    @book.apply(last, 1, last_row)
    @book.apply(last, 2, last_row)
    plain = reader.advance(bytes, found.sizes, found.offsets, widths.totals())
    (outcomes, changes) = outlook.forecasts.from_codes(found.symbols, widths, plain)
    @book.apply(last, 3, last_row)
    @book.tracks[r].learn(outlook, outcomes, edit trail, edit @blends[r % 2], tempo)
    (last, last_row) = (changes, r)
    odds.learn(outlook.contexts, found.symbols, reader.lanes)
    escapes.add_row(r, found.symbols)
  }

  for group in 0..group_count { @book.apply(last, group, last_row) }
  reader.finish(stream)
}
