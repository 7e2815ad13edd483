import graph { UnionFind }
import ./legacy
import ./marks { grid_bounds, max_side }
import ./samples { in_cells, scattered }

test "the pairs link all the rings together" (seed: Int) {
  rings = legacy.trace(scattered(seed, 30))
  var sets = UnionFind()
  for (one, other) in pairs(rings) { _ = sets.union(one, other) }
  for at in 0..rings.size { expect sets.find(at) == sets.find(0) }
}

test "each speck in a row is paired with the next, and not with all the others" {
  (east, north) = each((3, 0), (0, 7), (5, 5))
  rings = List.filled_by(100, i => in_cells([(east * i, north * i)]))
  found = pairs(rings)
  for i in 1..100 { expect found.has((i - 1, i)) }
  expect found.size < 300
}

test "rings may be at the corners of the largest grid" {
  expect pairs(grid_bounds(max_side, max_side).corners().map(point => [point])).size >= 3
}
