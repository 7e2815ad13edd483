import ./cover
import ./crossing
import ./legacy
import ./samples { scattered }

const anywhere = Bounds { west: -1000, south: -1000, east: 1000, north: 1000 }

fn stretch(corners: [(Int, Int)]) -> Stretch {
  [a, b, c, d] = corners.map(((x, y)) => Point { x, y }) else panic("a stretch has four corners")
  Stretch { a, b, c, d }
}

test "a notch is bridged, and a headland isn't" {
  notch = stretch([(0, 0), (5, 5), (10, 0), (10, 20)])
  expect notch.bridge() == notch.c and notch.added_area(notch.c) == 50
  expect stretch([(0, 0), (5, -5), (10, 0), (10, 20)]).bridge() is none
}

test "a bevel is replaced with the corner where its neighbours meet" {
  bevel = stretch([(0, 0), (10, 0), (14, 4), (14, 20)])
  expect bevel.join(anywhere) == Point { x: 14, y: 0 }
  expect bevel.join(Bounds { ..anywhere, east: 13 }) is none
}

test "a step is filled by extending the edge before it" {
  expect stretch([(0, 0), (10, 0), (10, 5), (20, -5)]).join(anywhere) == Point { x: 15, y: 0 }
}

test "lines that meet between steps are joined further out" {
  expect stretch([(0, 0), (10, 0), (12, 1), (15, 11)]).join(anywhere) == Point { x: 12, y: 0 }
}

test "lines that meet at a sharp angle are joined several steps further out" {
  expect stretch([(0, 0), (20, 1), (20, 2), (0, 4)]).join(anywhere) == Point { x: 30, y: 1 }
}

test "edges that are parallel or part ways can't be joined" {
  expect stretch([(0, 0), (10, 0), (10, 5), (0, each(5, 1))]).join(anywhere) is none
}

test "with their pinches opened, traces are simple and hold every marked cell" (seed: Int) {
  marks = scattered(seed, 14)
  rings = legacy.trace(marks).map(trace => open_pinches(trace))
  expect rings.all(ring => crossing.check_is_simple(ring))
  expect cover.first_left_out(rings, marks) is none
}
