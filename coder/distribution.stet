// Learns how likely each of 16 symbols is. The odds fit in one 256-bit vector, so finding a symbol
// and learning from it each take a few instructions and no branch.

pub const symbol_count = 16
pub const slot_bits = 15
pub const slot_count = 1 << slot_bits

pub type Symbol = Int where 0 <= it < symbol_count
pub type Slot = Int where 0 <= it < slot_count

// The slots that stand for one symbol. Its probability is size / slot_count.
pub data Span { start: u16, size: u16 }

pub spec fn Span.is_valid(self) -> Bool { @size >= 1 and Int(@start) + @size <= slot_count }

// A distribution moves a quarter of the way toward its first symbols, and later 1/128 of the way.
const first_weight = 2
const last_weight = 127

type Rate = Int where 2 <= it <= 7
type Weight = u8 where first_weight <= it <= last_weight

pub type Distribution {
  // Each symbol's first slot. They rise from 0, so every symbol always has at least one slot.
  starts: [i16; symbol_count] = even_starts,
  weight: Weight = first_weight,
}
  claim rise_from_zero(@starts)

spec fn rise_from_zero(starts: [i16; symbol_count]) -> Bool {
  starts[0] == 0 and every k in 1..symbol_count { starts[k - 1] < starts[k] }
}

const even_starts = make_even_starts()
const certain_starts = make_certain_starts()

fn make_even_starts() -> [i16; symbol_count] {
  var starts = [i16(0); symbol_count]
  for k in 0..symbol_count { starts[k] = i16(k * slot_count / symbol_count) }
  starts
}

// For each symbol, the starts that give it every slot that the others can spare.
fn make_certain_starts() -> [[i16; symbol_count]; symbol_count] {
  var rows = [[i16(0); symbol_count]; symbol_count]
  for symbol in 0..symbol_count {
    for k in 0..symbol_count {
      rows[symbol][k] = i16(if k <= symbol { k } else { slot_count - symbol_count + k })
    }
  }

  rows
}

pub fn Distribution.new() -> Distribution { Distribution {} }

pub inline fn Distribution.span(self, symbol: Symbol) -> Span {
  claim result.is_valid()

  // The last symbol ends at slot_count, which is the first one's start modulo slot_count.
  start = u16.wrap(@starts[symbol])
  end = u16.wrap(@starts[(symbol + 1) % symbol_count])
  Span { start, size: (end -% start) % slot_count }
}

pub inline fn Distribution.symbol_at(self, slot: Slot) -> Symbol {
  claim @span(result).start <= slot < Int(@span(result).start) + @span(result).size

  var later: u32 = 1 << symbol_count
  for k in 0..symbol_count {
    later |= if @starts[k] > i16(slot) { u32(1) << k } else { 0 }
  }

  (later >> 1).trailing_zeros()
}

pub inline fn Distribution.learn(edit self, symbol: Symbol) {
  rate = u64(@weight).bit_width()
  target = certain_starts[symbol]
  spec before = @starts
  var starts = @starts
  for k in 0..symbol_count {
    invariant every j in 0..k { starts[j] == toward(before[j], target[j], rate) }

    starts[k] = toward(@starts[k], target[k], rate)
  }

  proof still_rise(before, starts, symbol, rate)
  @starts = starts
  @weight = min(@weight + 1, last_weight)
}

inline fn toward(start: i16, target: i16, rate: Rate) -> i16 {
  start +% ((target -% start) >> rate)
}

// This is a lemma since `learn` is inline, so its own steps are proved again at every call.
proof fn still_rise(
  before: [i16; symbol_count],
  after: [i16; symbol_count],
  symbol: Symbol,
  rate: Rate,
) {
  require rise_from_zero(before)
  require every k in 0..symbol_count {
    after[k] == toward(before[k], certain_starts[symbol][k], rate)
  }

  claim rise_from_zero(after)

  spec target = certain_starts[symbol]
  prove every k in 0..symbol_count { before[k] >= 0 }
  prove every k in 1..symbol_count { after[k - 1] < after[k] } by {
    keeps_order(before[k - 1], before[k], target[k - 1], target[k], rate)
  }
}

proof fn keeps_order(low: i16, high: i16, low_target: i16, high_target: i16, rate: Rate) {
  require 0 <= low < high, 0 <= low_target < high_target

  claim toward(low, low_target, rate) < toward(high, high_target, rate)
}
