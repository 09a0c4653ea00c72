// Decodes any one frame of an opened recording.

part of optiongrid

type Player {
  frames: List<[u8]>,
  keys: List<Size>,  // For each frame, the position of the key frame that it builds on.
} where keys.size == frames.size

fn Player.new(take frames: List<[u8]>) -> Player {
  var keys = List<Size>(), key: Size = 0
  for at, bytes in frames {
    if framing.read(bytes) is some(frame) and has_key_flag(frame.body) { key = at }
    keys.push(key)
  }

  Player { frames, keys }
}

fn Player.snapshot_at(edit self, target: Size) -> Snapshot fails BadFrame {
  require target < @frames.size

  var decoder = Decoder()
  for at in @keys[target]..target { _ = decoder.decode(@frames[at]) }
  decoder.decode(@frames[target])
}
