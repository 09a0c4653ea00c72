// Numbers the differences 0, -1, 1, -2, 2… as 0, 1, 2, 3, 4…, so that a small one of either sign
// has a small code. The subtraction wraps, so any two Ints have a code.

pub fn to_code(value: Int, base: Int) -> u64 {
  claim from_code(result, base) == value by bits

  difference = value -% base
  (u64.wrap(difference) <<% 1) ^ u64.wrap(difference >> 63)
}

pub fn from_code(code: u64, base: Int) -> Int {
  base +% Int.wrap((code >> 1) ^ (u64(0) -% (code & 1)))
}

expect [10, 9, 11, 8].map(value => to_code(value, 10)) == [0, 1, 2, 3]
expect to_code(Int.min_value(), Int.max_value()) == 2
