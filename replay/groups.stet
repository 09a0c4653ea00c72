// Finds the least position from some start on, in any part of a long list of positions. It looks
// at a few hundred things at most for each 64-fold growth of the list, however they're ordered.
//
// For that it keeps each group of 64 neighbors sorted, and each group of 64 of those, and so on.
// Any part of the list is made of a few whole groups, and a few single positions at its ends.

const branching = 64

// The positions from `start` up to `end` in the list, in rising order.
type Group { start: Size, end: Size, sorted: List<Size> } where start < end

pub type Groups {
  pub readonly positions: List<Size>,
  is_rising: Bool,            // Then it needs no groups.
  levels: List<List<Group>>,  // The smallest groups come first.
}
  claim if @is_rising { rise(@positions) }
  claim every level in @levels {
    every group in level { group.is_from(@positions) }
  }

spec fn rise(positions: [Size]) -> Bool {
  every j in 0..positions.size {
    every i in 0..j { positions[i] <= positions[j] }
  }
}

spec fn Group.is_from(self, positions: [Size]) -> Bool {
  @end <= positions.size
    and rise(@sorted)
    and (every i in @start..@end { @sorted.has(positions[i]) })
    and every position in @sorted {
      any i in @start..@end { positions[i] == position }
    }
}

// `found` is the least of the positions from `low` up to `high` that aren't before `start`.
spec fn is_least(found: Size?, positions: [Size], low: Int, high: Int, start: Size) -> Bool {
  (if found is some(least) {
    least >= start and any i in low..high { positions.get(i) == least }
  })
    and every i in low..high {
      if positions.get(i) is some(other) and other >= start {
        found is some(least) and least <= other
      }
    }
}

pub fn Groups.new(take positions: List<Size>) -> Groups {
  claim result.positions == old positions

  if positions.is_sorted() { return Groups { positions, is_rising: true, levels: [] } }

  var levels = List<List<Group>>(), size = branching
  while size < positions.size {
    decreases positions.size * branching - size

    levels.push(groups_of(positions, size))
    size *= branching
  }

  Groups { positions, is_rising: false, levels }
}

fn groups_of(positions: [Size], size: Size) -> List<Group> {
  require size >= 1

  claim every group in result { group.is_from(positions) }

  var groups = List<Group>(), start: Size = 0
  while start < positions.size {
    decreases positions.size - start

    end = min(start + size, positions.size)
    groups.push(Group(positions, start, end))
    start = end
  }

  groups
}

fn Group.new(positions: [Size], start: Size, end: Size) -> Group {
  require start < end <= positions.size

  claim result.is_from(positions)

  var sorted = copy positions[start..end]
  sorted.sort_by_int(position => position)
  Group { start, end, sorted }
}

pub fn Groups.least(self, low: Size, high: Size, start: Size) -> Size? {
  require high <= @positions.size

  claim is_least(result, @positions, low, high, start)

  if @is_rising and low < high { return least_of(@positions[low..high], start) }

  var least: Size? = none, at = low
  while at < high {
    invariant low <= at
      and (at == low or at <= high)
      and is_least(least, @positions, low, at, start)
    decreases high - at

    (found, end) = if @largest_at(at, high) is some(group) {
      (least_of(group.sorted, start), group.end)
    } else {
      (if @positions[at] >= start { @positions[at] } else { none }, at + 1)
    }

    if found is some(position) { least = min(position, least else position) }
    at = end
  }

  least
}

fn least_of(sorted: [Size], start: Size) -> Size? {
  // If the clock is seldom set back, most groups are wholly after the start, and need no search.
  if sorted.first() is some(first) and first >= start { return first }
  sorted.get(sorted.partition_point(position => position < start))
}

// The largest group that begins just here, and doesn't pass `high`.
fn Groups.largest_at(self, at: Size, high: Size) -> read Group? {
  claim if result is some(group) {
    group.start == at and group.end <= high and group.is_from(@positions)
  }

  var largest: read Group? = none, index = at
  for level in @levels {
    if index % branching != 0 { break }
    index /= branching
    group = level.get(index) else break
    if group.start != at or group.end > high { break }
    largest = group
  }

  largest
}
