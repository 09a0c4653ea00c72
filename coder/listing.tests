fn call(strike: Int) -> Contract { Contract { expiry: 1, strike, right: :call } }
fn put(strike: Int) -> Contract { Contract { expiry: 1, strike, right: :put } }

fn edits(before: [Contract], after: [Contract]) -> List<u8> {
  var output = List<u8>()
  write(before, after, edit output)
  output
}

fn applied(before: [Contract], bytes: [u8]) -> List<Contract> {
  var input = cursor.new(bytes)
  after = read(before, edit input)
  expect input.is_at_end()
  after
}

test "the format, worked by hand" {
  // This drops one, keeps two, and adds two: a call that's 5 further on, and its put.
  before = [call(5), call(10), put(10), call(90)]
  after = [call(10), put(10), call(15), put(15)]
  expect edits(before, after) == [4 + 2, 8 + 1, 8 + 3, 4 + 8, 10, 1, 0]
  expect edits(before, []) == [0]
}

test "any list can be turned into any other" (contracts: List<(Contract, Bool, Bool)>) {
  before = Set.of(contracts.filter(entry => entry.1).map(entry => entry.0))
    .keys()
    .sorted_by(c => c.sort_key())
  after = Set.of(contracts.filter(entry => entry.2).map(entry => entry.0))
    .keys()
    .sorted_by(c => c.sort_key())
  expect applied(before, edits(before, after)) == after
}

test "strikes may be as far apart as Ints allow" {
  after = [call(Int.min_value()), call(0), put(Int.max_value())]
  expect applied([], edits([], after)) == after
}

test "contracts are ordered by expiry, strike and right, and none may repeat" {
  later = Contract { expiry: 2, strike: 1, right: :call }
  expect find_disorder([call(5), put(5), call(6), later]) is none
  expect find_disorder([put(5), call(5)]) == 1
  expect find_disorder([call(5), call(6), call(6)]) == 2
  expect find_disorder([later, call(5)]) == 1
}

test "impossible edits are refused" {
  expect applied([call(5)], [8 + 1, 0]) fails InvalidListing {}
  expect applied([call(5)], [8 + 2, 0]) fails InvalidListing {}

  // This adds a contract that's already listed.
  expect applied([call(5)], [4 + 1, 4 + 3, 0, 0]) fails InvalidListing {}

  // This promises billions of contracts, and has one.
  expect applied([], [0xff, 0xff, 0xff, 0xff, 0x7f, 1]) fails cursor.Error { .. }
}
