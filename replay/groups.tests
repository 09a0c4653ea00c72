import random

test "the least position is the one that looking at them all finds" (seed: Int) {
  var rng = random.new(seed)
  size = [1, 2, branching, branching + 2][rng.below(4)] * branching + rng.between(-1, 1)
  var positions = List<Size>.filled_by(size, _ => rng.below(2 * size))
  if rng.chance(0.2) { positions.sort() }
  groups = Groups(positions)
  for _ in 0..20 {
    (low, high) = (draw_edge(edit rng, size), draw_edge(edit rng, size))
    start = rng.below(2 * size + 1)
    expected = positions[min(low, high)..high].filter(position => position >= start).min()
    expect groups.least(low, high, start) == expected
  }
}

// Most are where a group begins or ends.
fn draw_edge(edit rng: random.Rng, size: Size) -> Size {
  at = rng.below(size + 1)
  [0, size, at, at - at % branching][rng.below(4)]
}
