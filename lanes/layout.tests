import random
import ../coder/quotes { Contract }
import ../recordings/pins { Pin }

fn quote(strike: Int, bid: Int?, ask: Int?) -> Quote {
  Quote { contract: Contract { expiry: 1, strike, right: :call }, bid, ask }
}

test depth_for {
  0    => 0
  1    => 2
  23   => 24
  40   => 20
  640  => 64
  4000 => 126
}

test "every contract has a row and a lane" (count: u16) {
  depth = depth_for(count)
  (lanes, last_size) = shape(depth, count)
  expect last_size <= depth and max(lanes - 1, 0) * depth + last_size == count
}

test change_between {
  quote(1, 5, 7), quote(1, 4, 9)                             => (-1, 2)
  quote(1, none, 7), quote(1, none, 9)                       => (2, 2)
  quote(1, 5, none), quote(1, 4, none)                       => (-1, -1)
  quote(1, none, none), quote(1, none, none)                 => (0, 0)
  quote(1, none, 7), quote(1, 5, 7)                          => (out_of_range, 0)
  quote(1, 0, 0), quote(1, 32_767, -32_768)                  => (32_767, -32_768)
  quote(1, 0, 0), quote(1, 0, 32_768)                        => (out_of_range, 0)
  quote(1, 0, 0), quote(1, 0, -32_769)                       => (out_of_range, 0)
  quote(1, 0, Int.max_value()), quote(1, 0, Int.min_value()) => (0, 1)
}

test "applying the changes between two lists turns one into the other" {
  count = each(0, 1, 7, 65, 2049, 4099)
  var rng = random.new(count)
  before = List.filled_by(count, i => {
    quote(i, if i % 5 == 0 { none } else { i }, if i % 7 == 0 { none } else { Int.max_value() })
  })

  after = before.map(was => {
    if rng.chance(0.5) { return was }
    Quote { ..was, bid: was.bid.map(bid => bid + rng.below(3)), ask: was.ask.map(ask => ask +% 1) }
  })

  changes =
    changes_between(before, after, depth_for(count)) else panic("the contracts are the same")
  expect changed_count(changes) == List.filled_by(count, i => Int(before[i] != after[i])).sum()
  var applied = copy before
  for row, changed in changes {
    for group in 0..4 { apply_group(changed, group, row, changes.size, edit applied) }
  }

  expect applied == after
}

test "lists with other contracts have no changes between them" {
  before = List.filled_by(70, i => quote(i, 1, 2))
  var after = copy before
  after[each(0, 35, 36, 69)].contract.right = :put
  expect changes_between(before, after, depth_for(70)) is none
  expect changes_between(before, before[1..], depth_for(70)) is none
}

test "no grid's depth has changed, since it's part of the format" {
  var pin = Pin()
  for count in 0..10_000 { pin.add([depth_for(count), depth_for(count * count)]) }
  expect pin.checksum == 2_981_228_194
}
