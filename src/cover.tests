import random
import ./crossing
import ./geometry { cell_steps }
import ./samples {
  block, drawn, in_cells, in_units, model_covers, model_covers_centre, wild_ring,
  wild_ring_on_lattice,
}

test "an edge may run along a cell's side or touch its corner" {
  expect first_left_out([in_cells([(0, 0), (2, 0), (0, 2)])], drawn("..\n#.")) is none
}

test "a cell is left out if one step of its corner is cut off" {
  var ring = in_cells([(0, 0), (2, 0), (0, 2)])
  ring[1].x -= 1
  expect first_left_out([ring], drawn("..\n#.")) == Cell { column: 0, row: 0 }
}

test "a cell is left out if a thin inlet reaches it, though its corners are all inside" {
  ring = [(0, 0), (75, 0), (75, 75), (31, 75), (30, 49), (29, 75), (0, 75)].map(((x, y)) => Point {
    x,
    y,
  })

  expect first_left_out([ring], drawn("...\n.#.\n...")) == Cell { column: 1, row: 1 }
}

test "a cell in a bay is left out" {
  ring = in_cells([(0, 0), (3, 0), (3, 2), (2, 2), (2, 1), (1, 1), (1, 2), (0, 2)])
  expect first_left_out([ring], drawn("#.#\n###")) is none
  expect first_left_out([ring], drawn("###\n###")) == Cell { column: 1, row: 1 }
}

test "each cell needs a polygon, and two halves don't make one" {
  west = block(0, 0, 1, 1)
  east = block(2, 0, 3, 1)
  expect first_left_out([west, east], drawn("#.#")) is none
  expect first_left_out([west], drawn("#.#")) == Cell { column: 2, row: 0 }
  expect first_left_out([], drawn("...")) is none

  halves = [in_cells([(0, 0), (1, 0), (1, 1)]), in_cells([(0, 0), (1, 1), (0, 1)])]
  expect first_left_out(halves, drawn("#")) is not none
}

// A simple ring holds a cell if it covers the cell's centre and doesn't meet its border, once the
// cell has been shrunk by a hair. This works at 10,000 times the scale.
fn model_holds(ring: [Point], column: Int, row: Int, cell: Int = cell_steps) -> Bool {
  large = ring.map(point => Point { x: point.x * 10_000, y: point.y * 10_000 })
  (west, south, width) = (column * cell * 10_000 + 1, row * cell * 10_000 + 1, cell * 10_000 - 2)
  square = [(0, 0), (1, 0), (1, 1), (0, 1)].map(((x, y)) => Point {
    x: west + x * width,
    y: south + y * width,
  })

  for i in 0..large.size {
    if model_covers(square, 2 * large[i].x, 2 * large[i].y) { return false }
    for j in 0..4 {
      if edge_at(large, i).meets(edge_at(square, j)) { return false }
    }
  }

  model_covers_centre(ring, column, row, cell)
}

test "a cell passes exactly when the model holds it" (seed: Int) {
  var rng = random.new(seed), ring = wild_ring(edit rng)
  while not crossing.check_is_simple(ring) { ring = wild_ring(edit rng) }
  for index in 0..36 {
    marks = Marks { columns: 6, rows: 6, cells: List.filled_by(36, i => i == index) }
    expect (first_left_out([ring], marks) is none) == model_holds(ring, index % 6, index / 6)
  }
}

test "on any lattice, a cell passes exactly when the model holds it" (seed: Int) {
  var rng = random.new(seed)
  for _ in 0..20 {
    (ring, lattice) = wild_ring_on_lattice(edit rng)
    if not crossing.check_is_simple(ring) { continue }
    for index in 0..36 {
      marks = Marks { columns: 6, rows: 6, cells: List.filled_by(36, i => i == index) }
      expect (first_left_out([ring], marks, lattice) is none)
        == model_holds(in_units(ring, lattice), index % 6, index / 6, Int(lattice.cell))
    }
  }
}

test "a polygon is spare only if larger ones hold all of its marked cells" {
  marks = drawn("#.#.##")
  inside = block(0, 0, 1, 1)
  overlapping = block(4, 0, 6, 1)
  large = block(0, 0, 5, 1)
  expect without_spares([inside, overlapping, large], marks) == [large, overlapping]
}
