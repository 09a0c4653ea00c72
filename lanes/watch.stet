// Decides, for the encoder, when a market is wild. Each frame has its pace, so none of this is part
// of the format.

import masks
import ./changes { Changes, out_of_range }

// A snapshot is rough if over a quarter of its bids have moved by more than this many steps.
const large_change = 64

pub type Watch {
  rough: u8 = 0,  // It has a bit for each of the last eight snapshots.
}

pub fn Watch.new() -> Watch { Watch {} }

// Takes in the changes to a snapshot's `count` quotes.
pub fn Watch.observe(edit self, changes: [Changes], count: Size) {
  @rough = @rough <<% 1 | u8(large_count(changes) > count / 4)
}

// A market isn't wild for one jump, or a jump and its return. Learning quickly from those would
// only lose what's known.
pub fn Watch.is_wild(self) -> Bool { @rough.count_ones() >= 4 }

simd fn large_count(changes: [Changes]) -> Int {
  var count = 0
  for row in changes {
    large = masks.bitmask_x32(k => (row.bid[k].abs() > large_change) & (row.bid[k] != out_of_range))
    count += large.count_ones()
  }

  count
}
