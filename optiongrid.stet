// A lossless coder for snapshots of option prices. Each snapshot becomes one frame, which builds on
// the frames before it. A frame's body is:
//
//   stamp     the snapshot's time, if it has one (coder/stamps.stet)
//   1 byte    the flags below
//   varint    the zigzag code of the underlying price against the last one or 0, if it has one
//   edits     to the list of contracts, if that has changed (coder/listing.stet)
//   4 bytes   a limit on each contract's evidence, if it has to learn again (lanes/audit.stet)
//   the rest  each contract's quote against its forecast (lanes/chain.stet)
//
// The encoder writes the third format. A frame with neither format's flag is in the first, whose
// quotes coder/serial.stet reads.

pub module

part frames/decoder, frames/encoder, frames/salvage, frames/splitting
part replay/bookmarks, replay/player, replay/recording
part proofs/limits, proofs/replay, proofs/salvage

// No bytes, prices, times, limits or questions may crash the caller, here or in what this imports.
must not panic

import cursor
import leb128
import ./coder/checksums { Checksums }
import ./coder/framing
import ./coder/listing
import ./coder/quotes
import ./coder/serial { Serial }
import ./coder/slots { Period, Slots }
import ./coder/stamps { Stamps }
import ./coder/track
import ./coder/zigzag
import ./lanes/audit { Audit }
import ./lanes/chain { Chain, Format, Pace }
import ./lanes/tracks
import ./lanes/watch { Watch }
import ./replay/timeline { Timeline }

pub type Right = quotes.Right
pub type Contract = quotes.Contract
pub type Quote = quotes.Quote
pub type Snapshot = quotes.Snapshot

const is_key: u8 = 1  // The frame builds on no other. A stamp has this flag too.
const has_underlying: u8 = 2
const has_listing: u8 = 4
const in_third_format: u8 = 8
const in_second_format: u8 = 16
const has_evidence_limit: u8 = 16  // That's what the same bit means in the third format.
const pace_shift = 5  // In those two formats, the top three bits hold the snapshot's Pace.
const shared_flags = is_key | has_underlying | has_listing

// The quote at this position repeats a contract, or belongs earlier.
pub data OutOfOrder { position: Size }

OutOfOrder is Shown {
  fn text(self) -> Text {
    "quote {@position} doesn't come after the one before it, by expiry, strike and then right"
  }
}

// The snapshot's whole frame would have taken `size` bytes, which is more than the limit.
pub data TooLarge { size: Size, limit: Int }

TooLarge is Shown {
  fn text(self) -> Text {
    "the frame would take {@size} bytes, but the limit is {@limit}"
  }
}

pub data BadPeriod { period: Int }

BadPeriod is Shown {
  fn text(self) -> Text { "the period has to be at least 1, but is {@period}" }
}

pub type BadFrame = wrong_size | needs_key_frame | wrong_checksum | malformed

BadFrame is Shown {
  fn text(self) -> Text {
    match self {
      :wrong_size => "the bytes aren't exactly one frame"
      :needs_key_frame => "decoding has to start at a key frame"
      :wrong_checksum => "the frame is damaged, or doesn't follow the last one that was decoded"
      :malformed => "the frame has a good checksum, but isn't in this format"
    }
  }
}
