// Defines the terms in the claims of encoding with a limit.

part of optiongrid

type Encoded = framed(List<u8>, Encoder) | disordered(Size)

// What an encoder gives and becomes without a limit, or the position that it refuses.
fn encoded(take encoder: Encoder, snapshot: Snapshot) -> Encoded {
  frame = encoder.encode(snapshot) catch refusal { return :disordered(refusal.position) }
  :framed(frame, encoder)
}
