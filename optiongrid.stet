// A lossless coder for snapshots of option prices. Each snapshot becomes one frame, which builds on
// the frames before it, back to a key frame. These are the package's calls:
//
//   frames/encoder.stet     Encoder: new, with_period, encode, encode_within, restart
//   frames/decoder.stet     Decoder: new, decode
//   frames/splitting.stet   split_frames, frame_size, is_key_frame
//   frames/salvage.stet     salvage_frames
//   replay/recording.stet   Recording: open, snapshot_count, earliest, latest, as_of, next_in
//                           Window: new
//
// This file has the types that they share, and their failures.

pub module

part frames/decoder, frames/encoder, frames/salvage, frames/splitting
part replay/bookmarks, replay/player, replay/recording
part proofs/limits, proofs/replay, proofs/salvage

// No bytes, prices, times, limits or questions may crash the caller, here or in what this imports.
must not panic

import cursor
import ./body/flags { has_key_flag }
import ./body/reader { BodyReader }
import ./body/writer { BodyWriter }
import ./coder/checksums { Checksums }
import ./coder/framing
import ./coder/listing { ordered_contracts }
import ./coder/quotes
import ./coder/schedule { Period, Schedule }
import ./coder/stamps { Stamps }
import ./replay/timeline { Timeline }

pub type Right = quotes.Right
pub type Contract = quotes.Contract
pub type Quote = quotes.Quote
pub type Snapshot = quotes.Snapshot

// A snapshot's quotes aren't in order. Its `position` is that of the first one that's misplaced.
pub type OutOfOrder = listing.OutOfOrder

// The snapshot's whole frame would have taken `size` bytes, which is more than the limit.
pub data TooLarge { size: Size, limit: Int }

TooLarge is Shown {
  fn text(self) -> Text {
    "the frame would take {@size} bytes, but the limit is {@limit}"
  }
}

pub data BadPeriod { period: Int }

BadPeriod is Shown {
  fn text(self) -> Text { "the period has to be at least 1, but is {@period}" }
}

pub type BadFrame = wrong_size | needs_key_frame | wrong_checksum | malformed

BadFrame is Shown {
  fn text(self) -> Text {
    match self {
      :wrong_size => "the bytes aren't exactly one frame"
      :needs_key_frame => "decoding has to start at a key frame"
      :wrong_checksum => "the frame is damaged, or doesn't follow the last one that was decoded"
      :malformed => "the frame has a good checksum, but isn't in this format"
    }
  }
}
