import random
import ./geometry { Point, edge_at }
import ./legacy
import ./samples { drawn, model_count, scattered, settled, strip, wild_ring }

fn row_of_four() -> Census { Census(drawn(".#.."), [1, 20, 300, 4000]) }

test "people in marked cells aren't warned needlessly" {
  expect row_of_four().needlessly_warned([strip(1, 2)]) == 0
  expect row_of_four().needlessly_warned([strip(0, 3)]) == 301
}

test "people in two polygons count once" {
  expect row_of_four().needlessly_warned([strip(2, 4), strip(0, 3), strip(2, 3)]) == 4301
}

test "the count matches a model that tries every cell" (seed: Int) {
  var rng = random.new(seed)
  marks = scattered(seed, 7)
  population = settled(seed, marks)
  polygons = List.filled_by(rng.below(4), _ => wild_ring(edit rng))
  expect Census(marks, population).needlessly_warned(polygons)
    == model_count(polygons, marks, population)
}

test "an edge's estimate takes a share of the cell that it cuts" {
  (south, north) = (Point { x: 60, y: 0 }, Point { x: 60, y: 25 })
  expect (row_of_four().west_of(Edge { from: south, to: north }) - 121.0).abs() < 1e-9
  expect (row_of_four().west_of(Edge { from: north, to: south }) + 121.0).abs() < 1e-9
  expect row_of_four().west_of(Edge { from: Point { x: 900, y: -90 }, to: Point { x: 900, y: 90 } })
    == 4301.0
}

// The search prices its changes by these estimates, so a slip would only show as a worse outline.
test "the estimates of a ring that follows the grid's lines add up to its count" (seed: Int) {
  marks = scattered(seed, 9)
  population = settled(seed, marks)
  census = Census(marks, population)
  for ring in legacy.trace(Marks { ..marks, cells: marks.cells.reversed() }) {
    var estimate = 0.0
    for i in 0..ring.size { estimate += census.west_of(edge_at(ring, i)) }
    expect (1000.0 * estimate - F64(model_count([ring], marks, population).units)).abs() < 0.001
  }
}
