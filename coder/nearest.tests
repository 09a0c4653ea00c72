import ./quotes { Right }

// The plain version looks at every contract.
fn plain_nearest(contracts: [Contract], quoted: [Bool], at: Size) -> Int? {
  wanted = contracts[at]
  List
    .filled_by(contracts.size, i => i)
    .filter(i => i != at and quoted[i])
    .filter(i => contracts[i].expiry == wanted.expiry and contracts[i].right == wanted.right)
    .min_by(i => ((i128(contracts[i].strike) - wanted.strike).abs(), contracts[i].strike))
}

type Expiry = Int where 0 <= it <= 1
type Strike = Int where -4 <= it <= 4

data Entry {
  expiry: Expiry,
  strike: Strike,
  right: Right,
  was_quoted: Bool,
  is_quoted: Bool,
  is_new: Bool,
}

test "a search matches the plain version, as quotes come and go behind it" (entries: List<Entry>) {
  listed = Map.of(entries, entry => {
    (Contract { expiry: entry.expiry, strike: entry.strike, right: entry.right }, entry)
  })

  contracts = listed.keys().sorted_by(contract => contract.sort_key())
  var quoted = contracts.map(contract => listed[contract].was_quoted), search = Search()
  for at, contract in contracts {
    if listed[contract].is_new {
      expect search.find(contracts, at, i => quoted[i]) == plain_nearest(contracts, quoted, at)
    }

    quoted[at] = listed[contract].is_quoted
  }
}

test prefers_lower {
  90, 100, 110                         => true
  89, 100, 110                         => false
  Int.min_value(), 0, Int.max_value()  => false
  Int.min_value(), -1, Int.max_value() => true
}
