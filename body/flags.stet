// A frame's body holds one snapshot, and builds on the bodies before it, back to a key frame's:
//
//   stamp     the snapshot's time, if it has one (coder/stamps.stet)
//   1 byte    the flags
//   varint    the zigzag code of the underlying price against the last one or 0, if it has one
//   edits     to the list of contracts, if that has changed (coder/listing.stet)
//   4 bytes   a limit on each contract's evidence, if it has to learn again (lanes/audit.stet)
//   the rest  each quote against its forecast (lanes/chain.stet, or first_format/serial.stet)
//
// From the lowest bit, the flags are `is_key`, `has_underlying`, `has_listing`, two bits for the
// coding, and three for the pace.

// The frame's format, and in the third, whether it has a limit on evidence. The flags hold a
// coding's position in this list.
pub type Coding = first | third | second | third_with_limit

// A position in lanes/chain.stet's list of paces. The first format has none, and leaves it at 0.
pub type PaceNumber = Int where 0 <= it < 8

pub data Flags {
  is_key: Bool,  // The frame builds on no other.
  has_underlying: Bool,
  has_listing: Bool = false,
  coding: Coding,
  pace: PaceNumber = 0,
}

pub fn Flags.to_byte(self) -> u8 {
  claim Flags.from_byte(result) == self

  u8(@is_key)
    | u8(@has_underlying) << 1
    | u8(@has_listing) << 2
    | u8(Int(@coding)) << 3
    | u8(@pace) << 5
}

pub fn Flags.from_byte(byte: u8) -> Flags {
  Flags {
    is_key: byte & 1 != 0,
    has_underlying: byte & 2 != 0,
    has_listing: byte & 4 != 0,
    coding: Coding.all[(byte >> 3) % 4],
    pace: byte >> 5,
  }
}

// A stamp repeats this flag, so it's in a body's lowest bit whether or not that has a time.
pub fn has_key_flag(body: [u8]) -> Bool { body.first() is some(byte) and byte & 1 != 0 }

test Flags.to_byte {
  Flags { is_key: true, has_underlying: false, coding: :first }                      => 1
  Flags { is_key: false, has_underlying: true, coding: :second }                     => 18
  Flags { is_key: false, has_underlying: false, has_listing: true, coding: :third }  => 12
  Flags { is_key: false, has_underlying: false, coding: :third_with_limit, pace: 5 } => 184
}
