// Codes which contracts are listed, as edits to the last snapshot's list.
//
// Each edit is a varint, 4 * count + action. It keeps or drops the next `count` old contracts, or
// adds that many, which follow it. A 0 ends the edits, and drops any old contracts that are left.
//
// An added contract is coded against the one before it in the new list. It has a byte of flags, and
// then the zigzag varints that they call for. So each one takes at least a byte, and a small frame
// can't list a huge grid.

import cursor { Cursor }
import leb128
import ./quotes { Contract, Snapshot, is_ordered }
import ./zigzag

type Action = stop | keep | drop | add

const is_put: u8 = 1
const has_new_expiry: u8 = 2  // The change in expiry follows.
const has_new_strike: u8 = 4  // The strike is one gap further on.
const has_new_gap: u8 = 8     // The change in that gap follows.

pub type InvalidListing {}

// The quote at this position repeats a contract, or belongs earlier.
pub data OutOfOrder { position: Size }

pub OutOfOrder is Shown {
  fn text(self) -> Text {
    "quote {@position} doesn't come after the one before it, by expiry, strike and then right"
  }
}

// Returns the position of the first contract that doesn't come after the one before it.
pub fn find_disorder(contracts: [Contract]) -> Size? {
  claim (result is none) == is_ordered(contracts)

  for i in 1..contracts.size {
    if not contracts[i - 1].is_before(contracts[i]) { return i }
  }

  none
}

pub fn ordered_contracts(snapshot: Snapshot) -> List<Contract> fails OutOfOrder {
  contracts = snapshot.quotes.map(quote => quote.contract)
  if find_disorder(contracts) is some(position) { fail OutOfOrder { position } }
  contracts
}

// Both lists have to be in order.
pub fn write(before: [Contract], after: [Contract], edit output: List<u8>) {
  var from: Size = 0, to: Size = 0, gap = 0
  while to < after.size {
    decreases before.size - from + after.size - to

    action = next_action(before[from..], after[to..])
    (first, start) = (from, to)
    loop {
      decreases before.size - from + after.size - to

      if action != :add { from += 1 }
      if action != :drop { to += 1 }
      if next_action(before[from..], after[to..]) != action { break }
    }

    leb128.put(edit output, u64(4 * max(from - first, to - start) + Int(action)))
    if action == :add {
      for i in start..to {
        write_contract(after[i], last_of(after[..i]), edit gap, edit output)
      }
    }
  }

  output.push(u8(Int(Action.stop)))
}

pub fn read(before: [Contract], edit input: Cursor) -> List<Contract> {
  claim if succeeds { is_ordered(result) }
  claim if succeeds { result.size <= before.size + (old input.rest).size }

  var after = List<Contract>(), rest = before, gap = 0
  loop {
    invariant after.size + rest.size + input.rest.size <= before.size + (old input.rest).size
    decreases input.rest.size

    code = input.varint()
    count = Int(code / 4)
    match Action.all[Int(code % 4)] {
      :stop => break
      :keep | :drop if count > rest.size => fail InvalidListing {}
      :keep => {
        after.extend(rest[..count])
        rest = rest[count..]
      }
      :drop => rest = rest[count..]
      :add => for _ in 0..count {
        after.push(read_contract(last_of(after), edit gap, edit input))
      }
    }
  }

  if find_disorder(after) is not none { fail InvalidListing {} }
  after
}

fn next_action(before: [Contract], after: [Contract]) -> Action {
  wanted = after.first() else return :stop
  listed = before.first() else return :add
  if listed == wanted { :keep } else if listed.is_before(wanted) { :drop } else { :add }
}

fn last_of(contracts: [Contract]) -> Contract {
  contracts.last() else Contract { expiry: 0, strike: 0, right: :call }
}

fn write_contract(contract: Contract, previous: Contract, edit gap: Int, edit output: List<u8>) {
  step = contract.strike -% previous.strike
  var flags: u8 = 0
  if contract.right == :put { flags |= is_put }
  if contract.expiry != previous.expiry { flags |= has_new_expiry }
  if step != 0 {
    flags |= if step == gap { has_new_strike } else { has_new_strike | has_new_gap }
  }

  output.push(flags)

  if flags & has_new_expiry != 0 {
    leb128.put(edit output, zigzag.to_code(contract.expiry, previous.expiry))
  }

  if flags & has_new_gap != 0 {
    leb128.put(edit output, zigzag.to_code(step, gap))
    gap = step
  }
}

fn read_contract(previous: Contract, edit gap: Int, edit input: Cursor) -> Contract {
  claim if succeeds { input.rest.size < (old input.rest).size }

  flags = input.u8()
  var expiry = previous.expiry
  if flags & has_new_expiry != 0 { expiry = zigzag.from_code(input.varint(), expiry) }
  if flags & has_new_gap != 0 { gap = zigzag.from_code(input.varint(), gap) }
  strike = if flags & has_new_strike != 0 { previous.strike +% gap } else { previous.strike }
  Contract { expiry, strike, right: if flags & is_put != 0 { :put } else { :call } }
}
