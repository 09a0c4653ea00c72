// Decodes any one frame of an opened recording. It carries on from the nearest place that an
// earlier question got to, or else starts at the key frame. replay/bookmarks.stet chooses which of
// those places are kept, and no answer depends on its choice.

part of optiongrid

// A decoder that has got as far as the frame at this position, and that frame's snapshot.
type Bookmark { at: Size, decoder: Box<Decoder>, snapshot: Snapshot }

type Player {
  frames: List<[u8]>,
  keys: List<Size>,  // For each frame, the position of the key frame that it builds on.
  bookmarks: Bookmarks = Bookmarks {},

  // For a key frame's position, that of the first frame from there on that couldn't be decoded.
  malformed: Map<Size, Size> = Map(),
} where keys.size == frames.size
  claim every at in 0..@keys.size { @keys[at] == key_for(@frames, at) }
  claim every method {
    if (old self).is_right() { @is_right() }
  }

fn Player.new(take frames: List<[u8]>) -> Player {
  claim result.frames == old frames and result.is_right()

  var keys = List<Size>(), key: Size = 0
  for at, bytes in frames {
    if framing.read(bytes) is some(frame) and has_key_flag(frame.body) { key = at }
    keys.push(key)
  }

  Player { frames, keys }
}

// The timeline and the run are only for choosing which bookmarks to keep.
fn Player.snapshot_at(edit self, target: Size, timeline: Timeline, run: Run?) -> Snapshot
    fails BadFrame {
  require target < @frames.size, target < timeline.times.size

  spec was_right = (old self).is_right()

  claim @frames == old @frames
  claim if was_right { succeeds == (replayed(@frames, target) is not none) }
  claim if was_right and succeeds {
    replayed(@frames, target) is some((_, expected)) and result == expected
  }

  key = @keys[target]
  if @malformed.get(key) is some(at) and at <= target {
    proof failure_carries_on(@frames, at, target)
    fail :malformed
  }

  nearest = @bookmarks.take_nearest(key, target, timeline, run)
  var (next, decoder, snapshot) = match take nearest {
    some(bookmark) => (bookmark.at + 1, bookmark.decoder, bookmark.snapshot)
    none => (key, Box.of(Decoder()), Snapshot {})
  }

  for at in next..target + 1 {
    invariant if at == key {
      identical(decoder.value, Decoder())
    } else if was_right {
      Bookmark { at: at - 1, decoder, snapshot }.is_right(@frames)
    }

    snapshot = decoder.decode(@frames[at]) catch problem {
      proof failure_carries_on(@frames, at, target)
      @malformed[key] = at
      fail problem
    }
  }

  @bookmarks.add(Bookmark { at: target, decoder, snapshot })
  snapshot
}
