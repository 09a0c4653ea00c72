// What a snapshot holds.

pub type Right = call | put

// An expiry is any number that rises with the date, such as 20270319.
pub data Contract { expiry: Int, strike: Int, right: Right }

// Contracts are ordered by expiry and then by strike, with a call before its put.
pub fn Contract.sort_key(self) -> (Int, Int, Int) { (@expiry, @strike, Int(@right)) }

pub fn Contract.is_before(self, other: Contract) -> Bool {
  claim result
    == if @expiry != other.expiry {
      @expiry < other.expiry
    } else if @strike != other.strike {
      @strike < other.strike
    } else {
      @right == :call and other.right == :put
    }

  @sort_key() < other.sort_key()
}

// Prices are in whole steps. Either may be missing, and no value is ruled out.
pub data Quote { contract: Contract, bid: Int? = none, ask: Int? = none }

// The underlying price needn't be in the same steps as the quotes. The time is in any unit, and
// needn't be later than the last snapshot's.
pub data Snapshot { underlying: Int? = none, quotes: List<Quote> = [], time: Int? = none }

pub spec fn is_ordered(contracts: [Contract]) -> Bool {
  every j in 0..contracts.size {
    every i in 0..j { contracts[i].is_before(contracts[j]) }
  }
}
