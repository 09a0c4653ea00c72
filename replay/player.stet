// Decodes any one frame of an opened recording. It carries on from the nearest place that an
// earlier question got to, or else starts at the key frame.

part of optiongrid

// Bookmarks are dropped to stay within these, which is about 50 MB. Those that can be spared go
// first, and then those that were used longest ago. But two are kept, however large the grid is.
const max_bookmarks = 32
const max_bookmarked_quotes = 250_000

// A decoder that has got as far as the frame at this position, and that frame's snapshot.
type Bookmark { at: Size, decoder: Box<Decoder>, snapshot: Snapshot }

type Player {
  frames: List<[u8]>,
  keys: List<Size>,  // For each frame, the position of the key frame that it builds on.
  bookmarks: List<Bookmark> = [],  // In the order that they'd be dropped.

  // For a key frame's position, that of the first frame from there on that couldn't be decoded.
  malformed: Map<Size, Size> = Map(),
} where keys.size == frames.size
  claim every at in 0..@keys.size { @keys[at] == key_for(@frames, at) }
  claim every method {
    if (old self).is_right() { @is_right() }
  }

fn Player.new(take frames: List<[u8]>) -> Player {
  claim result.frames == old frames and result.is_right()

  var keys = List<Size>(), key: Size = 0
  for at, bytes in frames {
    if framing.read(bytes) is some(frame) and has_key_flag(frame.body) { key = at }
    keys.push(key)
  }

  Player { frames, keys }
}

// This moves the nearest bookmark up to the target. If `is_worth_keeping` is true of the bookmark's
// position, it moves a copy instead. That only affects how long later calls take.
fn Player.snapshot_at(edit self, target: Size, is_worth_keeping: fn(Size) -> Bool) -> Snapshot
    fails BadFrame {
  require target < @frames.size

  spec was_right = (old self).is_right()

  claim @frames == old @frames
  claim if was_right { succeeds == (replayed(@frames, target) is not none) }
  claim if was_right and succeeds {
    replayed(@frames, target) is some((_, expected)) and result == expected
  }

  key = @keys[target]
  if @malformed.get(key) is some(at) and at <= target {
    proof failure_carries_on(@frames, at, target)
    fail :malformed
  }

  var (next, decoder, snapshot) = match take @take_nearest(key, target, is_worth_keeping) {
    some(bookmark) => (bookmark.at + 1, bookmark.decoder, bookmark.snapshot)
    none => (key, Box.of(Decoder()), Snapshot {})
  }

  for at in next..target + 1 {
    invariant if at == key {
      identical(decoder.value, Decoder())
    } else if was_right {
      Bookmark { at: at - 1, decoder, snapshot }.is_right(@frames)
    }

    snapshot = decoder.decode(@frames[at]) catch problem {
      proof failure_carries_on(@frames, at, target)
      @malformed[key] = at
      fail problem
    }
  }

  @bookmarks.push(Bookmark { at: target, decoder, snapshot })
  while are_too_many(@bookmarks.size, quotes_in(@bookmarks)) { _ = @bookmarks.remove(0) }
  snapshot
}

// Takes out the nearest bookmark that isn't past the target, or a copy of it if it's worth keeping.
// One that's before the key frame is no use here, so it's just kept or dropped.
fn Player.take_nearest(
  edit self,
  key: Size,
  target: Size,
  is_worth_keeping: fn(Size) -> Bool,
) -> Bookmark? {
  claim @frames == old @frames and @keys == old @keys
  claim if result is some(bookmark) {
    key <= bookmark.at <= target and if (old self).is_right() { bookmark.is_right(@frames) }
  }

  nearest = try @bookmarks.find_max_by(bookmark => (bookmark.at <= target, bookmark.at))
  if @bookmarks[nearest].at > target { return none }

  bookmark = @bookmarks.remove(nearest)
  if bookmark.at < key {
    if is_worth_keeping(bookmark.at) { @bookmarks.push(bookmark) }
    return none
  }

  if is_worth_keeping(bookmark.at) { @bookmarks.push(bookmark) }
  bookmark
}

// Makes the bookmark at this position the first to be dropped.
fn Player.spare(edit self, at: Size) {
  claim @frames == old @frames

  if @bookmarks.find_last_where(bookmark => bookmark.at == at) is some(i) {
    bookmark = @bookmarks.remove(i)
    @bookmarks.insert(0, bookmark)
  }
}

// Whether the last bookmark could be copied without another being dropped.
fn Player.has_room(self) -> Bool {
  copied = @bookmarks.last()?.snapshot.quotes.size else 0
  not are_too_many(@bookmarks.size + 1, quotes_in(@bookmarks) + copied)
}

fn quotes_in(bookmarks: [Bookmark]) -> i128 {
  bookmarks.sum(bookmark => i128(bookmark.snapshot.quotes.size))
}

fn are_too_many(count: Int, quote_count: i128) -> Bool {
  count > max_bookmarks or count > 2 and quote_count > max_bookmarked_quotes
}
