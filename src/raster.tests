import random
import ./samples { in_cells, model_covers, wild_ring }

test "a centre on an edge is covered" {
  expect spans(in_cells([(0, 0), (2, 0), (0, 2)]), 5, 5)
    == [Span { row: 0, start: 0, end: 2 }, Span { row: 1, start: 0, end: 1 }]
}

test "spans stop at the edge of the grid" {
  expect spans(in_cells([(-9, -9), (9, -9), (9, 9), (-9, 9)]), 3, 1)
    == [Span { row: 0, start: 0, end: 3 }]
}

test "spans hold exactly the cells whose centres are covered" (seed: Int) {
  var rng = random.new(seed)
  ring = wild_ring(edit rng)
  found = spans(ring, 6, 6)
  for row in 0..6 {
    for column in 0..6 {
      expect found.any(span => span.row == row and span.start <= column < span.end)
        == model_covers(ring, 50 * column + 25, 50 * row + 25)
    }
  }
}
