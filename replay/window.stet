// A window's progress, and which bookmarks it needs. Those only affect how long answers take.
//
// A window's answers come in runs, with a new one wherever the clock was set back, as it is between
// joined recordings. If windows don't overlap, each run carries on from where the last window left
// it, and needs just that one bookmark. If they do, it has to go back, so it leaves an anchor: a
// bookmark at its first answer. Then the one at its last answer can be spared.

part of optiongrid

// Decoding this many frames costs too little to spend a bookmark on, as when times jitter.
const short_hop = 32

// Each series of windows that overlap needs two bookmarks, so no more could take turns.
const remembered_windows = max_bookmarks / 2

// The times from one to another, both included, and how far `Recording.next_in` has got with them.
pub type Window {
  from: Int,
  to: Int,
  next: Size = 0,
  run: Run? = none,
  has_several_runs: Bool = false,
  overlap_end: Int? = none,  // Its times up to this one were in a recent window too.
}

pub fn Window.new(from: Int, to: Int) -> Window { Window { from, to } }

// The positions of a run's first answer and its latest.
data Run { first: Size, last: Size, has_anchor: Bool = false }

type RecentWindows { times: Deque<(Int, Int)> = Deque() }

// Adds a window, and returns the greatest end of the recent ones that begin no later than it does.
fn RecentWindows.add(edit self, from: Int, to: Int) -> Int? {
  var end: Int? = none
  for (earlier_from, earlier_to) in @times {
    if earlier_from <= from { end = max(earlier_to, end else earlier_to) }
  }

  if @times.size == remembered_windows { _ = @times.pop_front() }
  @times.push_back((from, to))
  end
}

// Moves a window on to its next answer, and returns the run as it was at the last one.
fn Recording.advance(edit self, edit window: Window, at: Size) -> Run? {
  require at < @marks.size

  if window.next == 0 { window.overlap_end = @recent.add(window.from, window.to) }
  window.next = at + 1

  if window.run is some(run)
      and (at - run.last <= short_hop or not @timeline.has_later(run.last, at)) {
    has_anchor = if run.last == run.first { @needs_anchor(window, at) } else { run.has_anchor }
    window.run = Run { first: run.first, last: at, has_anchor }
    return Run { ..run, has_anchor }
  }

  if window.run is not none { window.has_several_runs = true }
  ended = @end_run(edit window)
  window.run = Run { first: at, last: at }
  ended
}

// A run's second answer decides this, since a window that only repeats the last one's last answer
// hasn't gone back. If this one hasn't, the next still may, but an anchor for that mustn't push
// another bookmark out.
fn Recording.needs_anchor(self, window: Window, second: Size) -> Bool {
  require second < @marks.size

  @timeline.times[second] is some(time) and window.overlap_end is some(end) and time <= end
    or second - @player.keys[second] > short_hop and @player.has_room()
}

fn Recording.end_run(edit self, edit window: Window) -> Run? {
  run = try window.run.take()

  // A lone run has no others to make room for, and a later window may begin where it ended.
  if run.has_anchor and window.has_several_runs { @player.spare(run.last) }
  run
}
