// Finds the quoted strike that a new contract starts from.

import ./quotes { Contract }

// A search is asked about positions in rising order. It never looks back, so a whole snapshot's
// searches take linear time, even if every contract is new. Each pair is for calls, and then puts.
pub type Search {
  passed: Size = 0,
  below: [Size?; 2] = [none, none],  // The last quoted contract before `passed`.
  ahead: [Size; 2] = [0, 0],  // No quoted contract lies between the last position and this one.
}

pub fn Search.new() -> Search { Search {} }

// Returns the position of the nearest strike that's quoted, with the same expiry and right.
pub inline fn Search.find(
  edit self,
  contracts: [Contract],
  at: Size,
  is_quoted: fn(Size) -> Bool,
) -> Size? {
  require at < contracts.size

  for i in @passed..at {
    if is_quoted(i) { @below[Int(contracts[i].right)] = i }
  }

  @passed = at
  wanted = contracts[at]
  var next = max(@ahead[Int(wanted.right)], at + 1)
  while next < contracts.size and not (contracts[next].right == wanted.right and is_quoted(next)) {
    next += 1
  }

  @ahead[Int(wanted.right)] = next
  lower = in_expiry(contracts, @below[Int(wanted.right)], wanted.expiry)
  upper = in_expiry(contracts, next, wanted.expiry)
  (some(low), some(high)) = (lower, upper) else return lower else upper
  if prefers_lower(contracts[low].strike, wanted.strike, contracts[high].strike) {
    low
  } else {
    high
  }
}

fn in_expiry(contracts: [Contract], position: Size?, expiry: Int) -> Size? {
  at = try position
  if at < contracts.size and contracts[at].expiry == expiry { at } else { none }
}

// A tie goes to the lower strike, since its prices are always from this snapshot.
fn prefers_lower(low: Int, strike: Int, high: Int) -> Bool {
  i128(strike) - low <= i128(high) - strike
}
