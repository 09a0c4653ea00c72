import ../coder/quotes { Contract, Quote }

// Writes 64 snapshots of one contract, whose quote moves by half as much as its underlying. Returns
// the snapshots at which the audit gave a limit, and those limits.
fn audited(reported: fn(Int, Int) -> Int) -> List<(Int, u32)> {
  contract = Contract { expiry: 1, strike: 1, right: :call }
  var chain = Chain(), audit = Audit(), bid = 1000, verdicts = List<(Int, u32)>()
  chain.relist([contract])
  for i in 0..64 {
    true_move = [20, 20, -20, 20, -20, -20][i % 6]
    bid += true_move / 2
    given = [Quote { contract, bid, ask: bid + 2 }]
    changes = chain.changes_to(given) else panic("it's listed")
    move = i16(reported(i, true_move))
    if audit.observe(chain, changes, move) is some(limit) {
      verdicts.push((i, limit))
      chain.relearn(limit)
    }

    var stream = List<u8>()
    _ = chain.write(given, changes, move, edit stream)
  }

  verdicts
}

test "tracks that have learned well are left alone" { expect audited((_, move) => move).is_empty() }

test "so are tracks that have no moves to learn from" { expect audited((_, _) => 0).is_empty() }

test "after a false move, the tracks are left with one snapshot's evidence, and only once" {
  expect audited((i, move) => if i == 1 { -30_000 } else { move }) == [(31, 400)]
}

test "a sensitivity that has turned wrong is noticed, though no move stands out" {
  expect audited((i, move) => if i < 33 { move } else { -move }).first() == (47, 400)
}
