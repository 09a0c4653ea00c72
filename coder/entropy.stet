// An entropy coder (rANS), which spends a fraction of a bit on a likely symbol.
//
// A stream is the coder's last state as a varint, and then 32-bit words in the order that the
// reader needs them. The writer's state starts at 0, so a short stream pays for no unused state.

import cursor
import leb128
import ./distribution { Distribution, Slot, Span, Symbol, slot_bits, slot_count }

// The reader takes another word, if there is one, when its state falls below this.
const low_state: u64 = 1 << 31

pub type BitCount = Int where 0 <= it <= 64

// A number's width is one symbol. This one says that it's at least 15, and 6 plain bits follow.
const long_width = 15
const width_bits = 6

// rANS reads symbols in the opposite order to writing, so they're held until `finish`.
pub type Writer { spans: List<Span> = [] }
  claim every span in @spans { span.is_valid() }

pub fn Writer.new() -> Writer { Writer {} }

pub inline fn Writer.symbol(edit self, edit odds: Distribution, symbol: Symbol) {
  @spans.push(odds.span(symbol))
  odds.learn(symbol)
}

// Writes the low bits of a value, each at even odds.
pub inline fn Writer.bits(edit self, value: u64, count: BitCount) {
  for done in 0..count by slot_bits {
    spare = slot_bits - min(count - done, slot_bits)
    start = ((value >> done) <<% spare) % slot_count
    @spans.push(Span { start: u16(start), size: u16(1) << spare })
  }
}

// Writes a number of any size, as its width and then the bits below its highest.
pub fn Writer.number(edit self, edit widths: Distribution, number: u64) {
  width = number.bit_width()
  @symbol(edit widths, min(width, long_width))
  if width >= long_width { @bits(u64(width - 1), width_bits) }
  if width > 0 { @bits(number, width - 1) }
}

// Appends the stream, and leaves the writer empty.
pub fn Writer.finish(edit self, edit output: List<u8>) {
  var state: u64 = 0, words = List<u32>()
  for span in reverse @spans {
    if state >> (63 - slot_bits) >= span.size {
      words.push(u32.wrap(state))
      state >>= 32
    }

    state = push_span(state, span)
  }

  leb128.put(edit output, state)
  for word in reverse words { output.put_le32(word) }
  @spans.clear()
}

fn push_span(state: u64, span: Span) -> u64 {
  proved require span.is_valid() and state >> (63 - slot_bits) < span.size

  // The reader lands on one of the span's slots, and gets the old state back.
  claim span.start <= result % slot_count < Int(span.start) + span.size
  claim pop_span(result, span) == state
  claim result < 1 << 63

  state / span.size * slot_count + state % span.size + span.start
}

// This wraps only on a stream that no writer made.
fn pop_span(state: u64, span: Span) -> u64 {
  (state >> slot_bits) *% u64(span.size) +% state % slot_count -% u64(span.start)
}

// Any bytes read as some symbols, so only `is_finished` tells whether the stream was whole.
pub type Reader { state: u64, words: [u8] }

pub fn Reader.new(stream: [u8]) -> Reader fails cursor.Error {
  var input = cursor.new(stream)
  state = input.varint()
  Reader { state, words: input.rest }
}

pub inline fn Reader.symbol(edit self, edit odds: Distribution) -> Symbol {
  symbol = odds.symbol_at(@slot())
  @consume(odds.span(symbol))
  odds.learn(symbol)
  symbol
}

pub inline fn Reader.bits(edit self, count: BitCount) -> u64 {
  var value: u64 = 0
  for done in 0..count by slot_bits {
    spare = slot_bits - min(count - done, slot_bits)
    chunk = u64(@slot()) >> spare
    @consume(Span { start: u16.wrap(chunk <<% spare), size: u16(1) << spare })
    value |= chunk <<% done
  }

  value
}

pub inline fn Reader.number(edit self, edit widths: Distribution) -> u64 {
  var width: BitCount = @symbol(edit widths)
  if width == long_width { width = Int(@bits(width_bits) % 64) + 1 }
  if width == 0 { 0 } else { (u64(1) << (width - 1)) | @bits(width - 1) }
}

// Whether the reader is back where the writer began.
pub fn Reader.is_finished(self) -> Bool { @state == 0 and @words.is_empty() }

inline fn Reader.slot(self) -> Slot { Int(@state % slot_count) }

inline fn Reader.consume(edit self, span: Span) {
  @state = pop_span(@state, span)
  if @state < low_state and @words.size >= 4 {
    @state = (@state << 32) | u64(@words.load_le32(0))
    @words = @words[4..]
  }
}
