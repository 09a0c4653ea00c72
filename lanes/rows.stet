// A row holds one number for each of 32 lanes, which work side by side. A row of 16-bit numbers is
// one AVX-512 vector.

import masks

pub const lane_count = 32

// Lanes come in groups of eight. A processor is slower to move numbers between groups.
pub const group_count = 4

pub type Group = Int where 0 <= it < group_count
pub type Lane = masks.Lane32
pub type LaneCount = Int where 0 <= it <= lane_count
pub type Row<T> = [T; lane_count]

// Each call becomes a few vector instructions. Keep the numbers in one call to one width, or all of
// its work is done at the widest.
pub inline fn row<T: Plain>(item: fn(Lane) -> T) -> Row<T> {
  var items = [item(0); lane_count]
  for k in 0..lane_count { items[k] = item(k) }
  items
}

// Adds to each lane the lanes before it in its group, modulo 2^16.
pub inline fn group_totals(items: Row<u16>) -> Row<u16> {
  twos = row(k => items[k] +% if k % 8 >= 1 { items[k - 1] } else { 0 })
  fours = row(k => twos[k] +% if k % 8 >= 2 { twos[k - 2] } else { 0 })
  row(k => fours[k] +% if k % 8 >= 4 { fours[k - 4] } else { 0 })
}

// Adds to each lane all the lanes before it, modulo 2^16.
pub inline fn running_totals(items: Row<u16>) -> Row<u16> {
  eights = group_totals(items)
  totals = row(k => eights[k / 8 * 8 + 7])
  nearer = row(k => eights[k] +% if k >= 8 { totals[k - 8] } else { 0 })
  further = row(k => {
    (if k >= 16 { totals[k - 16] } else { 0 }) +% if k >= 24 { totals[k - 24] } else { 0 }
  })

  row(k => nearer[k] +% further[k])
}

test "running totals match a plain sum" (items: Row<u16>) {
  var sum: u16 = 0
  for k, total in running_totals(items) {
    sum +%= items[k]
    expect total == sum
  }
}
