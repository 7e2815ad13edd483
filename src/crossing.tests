import ./samples { in_cells }

test "convex and bayed polygons are simple, even with a straight corner" {
  expect check_is_simple(in_cells([(0, 0), (1, 0), (0, 1)]))
  expect check_is_simple(in_cells([(0, 0), (4, 0), (4, 4), (2, 1), (0, 4)]))
  expect check_is_simple(in_cells([(0, 0), (1, 0), (2, 0), (3, 0), (0, 1)]))
}

test "a bow tie crosses itself" {
  expect not check_is_simple(in_cells([(0, 0), (2, 2), (2, 0), (0, 2)]))
}

test "a corner mustn't touch a side or another corner" {
  expect not check_is_simple(in_cells([(0, 0), (4, 0), (4, 4), (2, 0), (0, 4)]))
  expect not check_is_simple(in_cells([
    (0, 0),
    (1, 0),
    (1, 1),
    (2, 1),
    (2, 2),
    (1, 2),
    (1, 1),
    (0, 1),
  ]))
}

test "a polygon needs three different corners, and some area" {
  expect not check_is_simple([])
  expect not check_is_simple(in_cells([(0, 0), (1, 0)]))
  expect not check_is_simple(in_cells([(0, 0), (1, 0), (2, 0)]))
  expect not check_is_simple(in_cells([(0, 0), (1, 0), (1, 0), (0, 1)]))
}

// On a board of 3 by 3 points, edges can only meet at fractions whose denominators are at most 8.
fn share_a_point(one: Edge, other: Edge) -> Bool {
  for whole in 1..=8 {
    for s in 0..=whole {
      for t in 0..=whole {
        x = one.from.x * (whole - s) + one.to.x * s - other.from.x * (whole - t) - other.to.x * t
        y = one.from.y * (whole - s) + one.to.y * s - other.from.y * (whole - t) - other.to.y * t
        if x == 0 and y == 0 { return true }
      }
    }
  }

  false
}

test "edges meet exactly when they share a point" {
  points = List.filled_by(9, i => Point { x: i % 3, y: i / 3 })
  edges = points.flat_map(from => points.map(to => Edge { from, to }))
  for one in edges {
    for other in edges { expect one.meets(other) == share_a_point(one, other) }
  }
}
