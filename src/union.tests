import random
import ./crossing as checked
import ./geometry
import ./samples { block, in_cells, model_covers, wild_ring }

test "rings that cross are followed around the outside" {
  expect outer_boundary([block(1, 1, 3, 3), block(0, 0, 2, 2)])
    == in_cells([(0, 0), (2, 0), (2, 1), (3, 1), (3, 3), (1, 3), (1, 2), (0, 2)])
}

test "a ring within another adds nothing" {
  expect outer_boundary([block(1, 1, 2, 2), block(0, 0, 3, 3)]) == block(0, 0, 3, 3)
}

test "the ground that rings enclose between them is filled" {
  cup = in_cells([(0, 0), (3, 0), (3, 2), (2, 2), (2, 1), (1, 1), (1, 2), (0, 2)])
  expect outer_boundary([cup, block(0, 2, 3, 3)])
    == in_cells([(0, 0), (3, 0), (3, 2), (3, 3), (0, 3), (0, 2)])
}

test "rings that touch at one point have no simple boundary" {
  expect outer_boundary([block(0, 0, 1, 1), block(1, 1, 2, 2)]) is none

  // Here that's the point where the walk starts.
  wedges = [in_cells([(0, 0), (3, 0), (3, 1)]), in_cells([(0, 0), (1, 3), (0, 3)])]
  expect outer_boundary(wedges) is none
}

fn simple_ring(edit rng: random.Rng) -> List<Point> {
  loop {
    ring = wild_ring(edit rng)
    if checked.check_is_simple(ring) and geometry.ring_area(ring) > 0.0 { return ring }
  }
}

test "the boundary of rings that meet is simple and holds them, and is seldom missing" {
  var rng = random.new(1), found = 0, tried = 0
  while tried < 1000 {
    rings = [simple_ring(edit rng), simple_ring(edit rng)]
    if not edges_of(rings[0]).any(edge => edges_of(rings[1]).any(other => edge.meets(other))) {
      continue
    }

    tried += 1
    boundary = outer_boundary(rings) else continue
    found += 1
    expect checked.check_is_simple(boundary)
    for edge in rings.flat_map(ring => edges_of(ring)) {
      expect model_covers(boundary, 2 * edge.from.x, 2 * edge.from.y)
      expect model_covers(boundary, edge.from.x + edge.to.x, edge.from.y + edge.to.y)
    }
  }

  expect found > 950
}

test "the quick test for a simple ring agrees with the proved one" (seed: Int) {
  var rng = random.new(seed)
  ring = wild_ring(edit rng)
  expect is_simple(ring) == checked.check_is_simple(ring)
}
