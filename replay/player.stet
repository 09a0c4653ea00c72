// Decodes any one frame of an opened recording. It carries on from the nearest place that an
// earlier question got to, or else starts at the key frame.

part of optiongrid

// The bookmarks that were used longest ago are dropped to stay within these, which is about 50 MB.
// But two are kept, however large the grid is.
const max_bookmarks = 32
const max_bookmarked_quotes = 250_000

// A decoder that has got as far as the frame at this position, and that frame's snapshot.
type Bookmark { at: Size, decoder: Box<Decoder>, snapshot: Snapshot }

type Player {
  frames: List<[u8]>,
  keys: List<Size>,  // For each frame, the position of the key frame that it builds on.
  bookmarks: List<Bookmark> = [],  // The one that was used last is at the end.

  // For a key frame's position, that of the first frame from there on that couldn't be decoded.
  malformed: Map<Size, Size> = Map(),
} where keys.size == frames.size
  claim every at in 0..@keys.size { @keys[at] == key_for(@frames, at) }
  claim every method {
    if (old self).is_right() { @is_right() }
  }

fn Player.new(take frames: List<[u8]>) -> Player {
  claim result.frames == old frames and result.is_right()

  var keys = List<Size>(), key: Size = 0
  for at, bytes in frames {
    if framing.read(bytes) is some(frame) and has_key_flag(frame.body) { key = at }
    keys.push(key)
  }

  Player { frames, keys }
}

// This moves the nearest bookmark up to the target. If `is_worth_keeping` is true of the bookmark's
// position, it moves a copy instead. That only affects how long later calls take.
fn Player.snapshot_at(edit self, target: Size, is_worth_keeping: fn(Size) -> Bool) -> Snapshot
    fails BadFrame {
  require target < @frames.size

  spec was_right = (old self).is_right()

  claim @frames == old @frames
  claim if was_right { succeeds == (replayed(@frames, target) is not none) }
  claim if was_right and succeeds {
    replayed(@frames, target) is some((_, expected)) and result == expected
  }

  key = @keys[target]
  if @malformed.get(key) is some(at) and at <= target {
    proof failure_carries_on(@frames, at, target)
    fail :malformed
  }

  var (next, decoder, snapshot) = match take @take_nearest(target, is_worth_keeping) {
    some(bookmark) if bookmark.at >= key => (bookmark.at + 1, bookmark.decoder, bookmark.snapshot)
    else => (key, Box.of(Decoder()), Snapshot {})
  }

  for at in next..target + 1 {
    invariant if at == key {
      identical(decoder.value, Decoder())
    } else if was_right {
      Bookmark { at: at - 1, decoder, snapshot }.is_right(@frames)
    }

    snapshot = decoder.decode(@frames[at]) catch problem {
      proof failure_carries_on(@frames, at, target)
      @malformed[key] = at
      fail problem
    }
  }

  @bookmarks.push(Bookmark { at: target, decoder, snapshot })
  while are_too_many(@bookmarks) { _ = @bookmarks.remove(0) }
  snapshot
}

// Takes out the nearest bookmark that isn't past the target, or a copy of it if it's worth keeping.
fn Player.take_nearest(edit self, target: Size, is_worth_keeping: fn(Size) -> Bool) -> Bookmark? {
  claim @frames == old @frames and @keys == old @keys
  claim if result is some(bookmark) {
    bookmark.at <= target and if (old self).is_right() { bookmark.is_right(@frames) }
  }

  nearest = try @bookmarks.find_max_by(bookmark => (bookmark.at <= target, bookmark.at))
  if @bookmarks[nearest].at > target { return none }

  bookmark = @bookmarks.remove(nearest)
  if is_worth_keeping(bookmark.at) { @bookmarks.push(bookmark) }
  bookmark
}

fn are_too_many(bookmarks: [Bookmark]) -> Bool {
  bookmarks.size > max_bookmarks
    or bookmarks.size > 2
      and bookmarks.sum(bookmark => i128(bookmark.snapshot.quotes.size)) > max_bookmarked_quotes
}
