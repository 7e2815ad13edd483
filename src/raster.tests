import random
import ./samples { block, in_cells, in_units, model_covers_centre, wild_ring, wild_ring_on_lattice }

test "a centre on an edge is covered" {
  expect spans(in_cells([(0, 0), (2, 0), (0, 2)]), 5, 5)
    == [Span { row: 0, start: 0, end: 2 }, Span { row: 1, start: 0, end: 1 }]
}

test "spans stop at the edge of the grid" {
  expect spans(block(-9, -9, 9, 9), 3, 1) == [Span { row: 0, start: 0, end: 3 }]
}

test "spans hold exactly the cells whose centres are covered" (seed: Int) {
  var rng = random.new(seed)
  ring = wild_ring(edit rng)
  found = spans(ring, 6, 6)
  for row in 0..6 {
    for column in 0..6 {
      expect found.any(span => span.row == row and span.start <= column < span.end)
        == model_covers_centre(ring, column, row)
    }
  }
}

test "spans hold the covered centres on any lattice, where an edge may run along them" (seed: Int) {
  var rng = random.new(seed)
  for _ in 0..20 {
    (ring, lattice) = wild_ring_on_lattice(edit rng)
    (found, cell) = (spans(ring, 6, 6, lattice), Int(lattice.cell))
    for row in 0..6 {
      for column in 0..6 {
        expect found.any(span => span.row == row and span.start <= column < span.end)
          == model_covers_centre(in_units(ring, lattice), column, row, cell)
      }
    }
  }
}

test "a lattice's points may be further apart than an Int can count in cells" {
  lattice = Lattice { west: -5, south: -5, step: 10_000_000_000_000_000_000_000, cell: 1 }
  expect spans(in_cells([(-1, -1), (1, -1), (0, 1)]), 3, 1, lattice)
    == [Span { row: 0, start: 0, end: 3 }]
}
