// Decides which bookmarks an opened recording keeps. That only affects how long answers take, since
// replay/player.stet gives the same ones whichever are left. This is the whole policy:
//
// 1. Each answer leaves a bookmark at its frame, and uses up the nearest one before that.
// 2. But that one stays if the clock was set back in between, since rising times will return to it.
// 3. A window's answers come in runs, with a new one wherever the clock was set back, as it is
//    between joined recordings. If windows overlap, each has to go back to where the last began. So
//    such a run has an anchor: its first answer's bookmark stays, and its others are all used up.
// 4. When a run with an anchor ends, its last bookmark is spare, if the window has other runs.
// 5. To stay within the limits, spare bookmarks are dropped, and then those used longest ago.

part of optiongrid

// These come to about 50 MB. But two bookmarks are kept, however large the grid is.
const max_bookmarks = 32
const max_bookmarked_quotes = 250_000

// Decoding this many frames costs too little to spend a bookmark on, as when times jitter.
const short_hop = 32

// Each series of windows that overlap needs two bookmarks, so no more could take turns.
const remembered_windows = max_bookmarks / 2

type Bookmarks {
  kept: List<Bookmark> = [],  // In the order that they'd be dropped.
  recent_windows: Deque<(Int, Int)> = Deque(),
}
  // The policy chooses among the bookmarks that it's given, and never alters one.
  claim every method except [add] {
    every bookmark in @kept { (old self).has(bookmark) }
  }

spec fn Bookmarks.has(self, bookmark: Bookmark) -> Bool {
  any other in @kept { identical(other, bookmark) }
}

// The positions of a run's first answer and its latest.
data Run { first: Size, last: Size, has_anchor: Bool = false }

// What the policy knows of one window.
type Runs {
  current: Run? = none,
  are_several: Bool = false,
  overlap_end: Int? = none,  // The window's times up to this one were in a recent window too.
}

// Returns the nearest bookmark from the key frame up to the target, for the player to move there.
// One that's before the key frame is no use to the player, but is used up just the same. For a
// window's answer, `run` is what `follow` returned.
fn Bookmarks.take_nearest(
  edit self,
  key: Size,
  target: Size,
  timeline: Timeline,
  run: Run?,
) -> Bookmark? {
  require target < timeline.times.size

  claim if result is some(bookmark) { key <= bookmark.at <= target and (old self).has(bookmark) }

  nearest = try @kept.find_max_by(bookmark => (bookmark.at <= target, bookmark.at))
  if @kept[nearest].at > target { return none }

  // These are apart so that a bookmark is only copied if it's both kept and returned.
  bookmark = @kept.remove(nearest)
  is_kept = stays_behind(bookmark.at, target, timeline, run)
  if bookmark.at < key {
    if is_kept { @kept.push(bookmark) }
    return none
  }

  if is_kept { @kept.push(bookmark) }
  bookmark
}

// Whether the bookmark at `start` stays there when the next answer is at `target`.
fn stays_behind(start: Size, target: Size, timeline: Timeline, run: Run?) -> Bool {
  require start <= target < timeline.times.size

  if run is some(Run { first, last, has_anchor: true }) and start == last { return start == first }
  timeline.has_later(start + 1, target)
}

fn Bookmarks.add(edit self, take bookmark: Bookmark) {
  claim every other in @kept { identical(other, old bookmark) or (old self).has(other) }

  @kept.push(bookmark)
  while are_too_many(@kept.size, @quote_count()) { _ = @kept.remove(0) }
}

// Whether the last bookmark could be copied without another being dropped.
fn Bookmarks.has_room(self) -> Bool {
  copied = @kept.last()?.snapshot.quotes.size else 0
  not are_too_many(@kept.size + 1, @quote_count() + copied)
}

fn Bookmarks.quote_count(self) -> i128 {
  @kept.sum(bookmark => i128(bookmark.snapshot.quotes.size))
}

fn are_too_many(count: Int, quote_count: i128) -> Bool {
  count > max_bookmarks or count > 2 and quote_count > max_bookmarked_quotes
}

// Notes a window that's about to give its first answer. It overlaps the recent ones that begin no
// later than it does, up to the greatest of their ends.
fn Bookmarks.start_window(edit self, from: Int, to: Int) -> Runs {
  var overlap_end: Int? = none
  for (earlier_from, earlier_to) in @recent_windows {
    if earlier_from <= from { overlap_end = max(earlier_to, overlap_end else earlier_to) }
  }

  if @recent_windows.size == remembered_windows { _ = @recent_windows.pop_front() }
  @recent_windows.push_back((from, to))
  Runs { overlap_end }
}

// Follows a window to its next answer, whose key frame is at `key`. Returns the run of its last
// answer, which still ends at that one.
fn Bookmarks.follow(edit self, edit runs: Runs, key: Size, at: Size, timeline: Timeline) -> Run? {
  require at < timeline.times.size

  if runs.current is some(run) and run.goes_on_to(at, timeline) {
    // The second answer decides, since a window that only repeats the last one's last answer hasn't
    // gone back.
    has_anchor = if run.last == run.first {
      runs.has_gone_back_to(timeline.times[at]) or @is_worth_a_guess(key, at)
    } else {
      run.has_anchor
    }

    runs.current = Run { first: run.first, last: at, has_anchor }
    return Run { ..run, has_anchor }
  }

  if runs.current is not none { runs.are_several = true }
  ended = @end_run(edit runs)
  runs.current = Run { first: at, last: at }
  ended
}

fn Run.goes_on_to(self, at: Size, timeline: Timeline) -> Bool {
  require at < timeline.times.size

  at - @last <= short_hop or not timeline.has_later(@last, at)
}

// A window that has gone back over a recent one is likely to be followed by another that does.
fn Runs.has_gone_back_to(self, time: Int?) -> Bool {
  time is some(known) and @overlap_end is some(end) and known <= end
}

// Even if this window hasn't gone back, the next may be the first to. An anchor for that is worth
// having far from the key frame, but mustn't push another bookmark out.
fn Bookmarks.is_worth_a_guess(self, key: Size, at: Size) -> Bool {
  at - key > short_hop and @has_room()
}

fn Bookmarks.end_run(edit self, edit runs: Runs) -> Run? {
  run = try runs.current.take()

  // A lone run has no others to make room for, and a later window may begin where it ended.
  if run.has_anchor and runs.are_several { @make_spare(run.last) }
  run
}

fn Bookmarks.make_spare(edit self, at: Size) {
  if @kept.find_last_where(bookmark => bookmark.at == at) is some(i) {
    bookmark = @kept.remove(i)
    @kept.insert(0, bookmark)
  }
}
