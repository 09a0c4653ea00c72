// Finds the quoted strike that a new contract starts from.

import ./quotes { Contract, is_ordered }

// A search is asked about positions in rising order. It never looks back, so a whole snapshot's
// searches take linear time, even if every contract is new. Each pair is for calls, and then puts.
pub type Search {
  passed: Size = 0,
  below: [Size?; 2] = [none, none],  // The last quoted contract before `passed`.
  ahead: [Size; 2] = [0, 0],  // No quoted contract lies between the last position and this one.
}

pub fn Search.new() -> Search { Search {} }

// Whether what a search remembers is true, for one at this position or later.
pub spec fn Search.is_ready(
  self,
  contracts: [Contract],
  at: Int,
  is_quoted: fn(Size) -> Bool,
) -> Bool {
  @passed <= at
    and are_last(@below, contracts, @passed, is_quoted)
    and every i in at + 1..contracts.size {
      i >= @ahead[Int(contracts[i].right)] or not is_quoted(i)
    }
}

// Whether these are the last quoted call and put before `end`.
spec fn are_last(
  below: [Size?; 2],
  contracts: [Contract],
  end: Int,
  is_quoted: fn(Size) -> Bool,
) -> Bool {
  end <= contracts.size
    and (every right in 0..2 {
      if below[right] is some(last) {
        last < end and Int(contracts[last].right) == right and is_quoted(last)
      }
    })
    and every i in 0..end {
      if is_quoted(i) { below[Int(contracts[i].right)] is some(last) and i <= last }
    }
}

// The rule: of the other quoted strikes with the same expiry and right, the nearest is chosen, and
// the lower of two that are equally near. There's no choice only if there are no such strikes.
pub spec fn is_nearest(
  contracts: [Contract],
  at: Size,
  is_quoted: fn(Size) -> Bool,
  choice: Size?,
) -> Bool {
  wanted = contracts[at]
  chosen = choice else return every i in 0..contracts.size {
    not (is_quoted(i) and is_sibling(contracts[i], wanted))
  }

  chosen < contracts.size
    and is_quoted(chosen)
    and is_sibling(contracts[chosen], wanted)
    and every i in 0..contracts.size {
      if i != chosen and is_quoted(i) and is_sibling(contracts[i], wanted) {
        is_nearer(contracts[chosen].strike, contracts[i].strike, wanted.strike)
      }
    }
}

spec fn is_sibling(one: Contract, other: Contract) -> Bool {
  one.expiry == other.expiry and one.right == other.right and one.strike != other.strike
}

spec fn is_nearer(one: Int, other: Int, strike: Int) -> Bool {
  (near, far) = ((one - strike).abs(), (other - strike).abs())
  near < far or near == far and one < other
}

// The rule leaves no freedom, so an encoder and a decoder that hold the same quotes choose alike.
pub proof fn has_one_nearest(
  contracts: [Contract],
  at: Size,
  quoted: [Bool],
  one: Size?,
  other: Size?,
) {
  require at < contracts.size, quoted.size == contracts.size
  require is_nearest(contracts, at, i => quoted[i], one),
    is_nearest(contracts, at, i => quoted[i], other)

  claim one == other
}

// Returns the position of the nearest strike that's quoted, with the same expiry and right.
pub inline fn Search.find(
  edit self,
  contracts: [Contract],
  at: Size,
  is_quoted: fn(Size) -> Bool,
) -> Size? {
  require at < contracts.size
  proved require is_ordered(contracts), @is_ready(contracts, at, is_quoted)

  claim is_nearest(contracts, at, is_quoted, result)
  claim @is_ready(contracts, at, is_quoted)

  for i in @passed..at {
    invariant are_last(@below, contracts, i, is_quoted)

    if is_quoted(i) { @below[Int(contracts[i].right)] = i }
  }

  @passed = at
  wanted = contracts[at]
  var next = max(@ahead[Int(wanted.right)], at + 1)
  while next < contracts.size and not (contracts[next].right == wanted.right and is_quoted(next)) {
    next += 1
  }

  @ahead[Int(wanted.right)] = next
  lower = in_expiry(contracts, @below[Int(wanted.right)], wanted.expiry)
  upper = in_expiry(contracts, next, wanted.expiry)
  (some(low), some(high)) = (lower, upper) else return lower else upper
  if prefers_lower(contracts[low].strike, wanted.strike, contracts[high].strike) {
    low
  } else {
    high
  }
}

fn in_expiry(contracts: [Contract], position: Size?, expiry: Int) -> Size? {
  at = try position
  if at < contracts.size and contracts[at].expiry == expiry { at } else { none }
}

// A tie goes to the lower strike, since its prices are always from this snapshot.
fn prefers_lower(low: Int, strike: Int, high: Int) -> Bool {
  i128(strike) - low <= i128(high) - strike
}
