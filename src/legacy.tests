import ./geometry { hull, turn }
import ./samples { block, drawn, in_cells, model_fits, scattered, tight_limits }

test "a grid with no marks has no patches" { expect trace(drawn("..\n..")).is_empty() }

test "a patch is traced counterclockwise, with a point only where it turns" {
  expect trace(drawn("#..\n###")) == [in_cells([(0, 0), (3, 0), (3, 1), (1, 1), (1, 2), (0, 2)])]
}

test "separate patches are traced separately" {
  expect trace(drawn("#.#")) == [block(0, 0, 1, 1), block(2, 0, 3, 1)]
}

test "cells that share a corner are one patch" {
  expect trace(drawn(".#\n#."))
    == [in_cells([(0, 0), (1, 0), (1, 1), (2, 1), (2, 2), (1, 2), (1, 1), (0, 1)])]
}

test "a lake and its island are inside the patch around them" {
  expect trace(drawn("#####\n#...#\n#.#.#\n#...#\n#####")) == [block(0, 0, 5, 5)]
}

// The cells that can be reached from beyond the grid without stepping on a mark.
fn open_country(marks: Marks) -> Set<(Int, Int)> {
  var reached = Set<(Int, Int)>(), waiting: List<(Int, Int)> = [(-1, -1)]
  while waiting.pop() is some((x, y)) {
    if not (-1 <= x <= marks.columns and -1 <= y <= marks.rows) or reached.has((x, y)) { continue }
    is_on_grid = 0 <= x < marks.columns and 0 <= y < marks.rows
    if is_on_grid and marks.cells[y * marks.columns + x] { continue }
    reached.add((x, y))
    waiting.extend([(x + 1, y), (x - 1, y), (x, y + 1), (x, y - 1)])
  }

  reached
}

// How often the rings go around a cell, counted from the upright edges east of it.
fn windings(rings: Polygons, column: Int, row: Int) -> Int {
  var total = 0
  level = row * cell_steps + 1
  for ring in rings {
    for i, from in ring {
      to = ring[(i + 1) % ring.size]
      if from.x <= column * cell_steps { continue }
      if from.y < level < to.y { total += 1 }
      if to.y < level < from.y { total -= 1 }
    }
  }

  total
}

test "the rings go once around exactly the cells that aren't open country" (seed: Int) {
  marks = scattered(seed, 12)
  rings = trace(marks)
  open = open_country(marks)
  for row in 0..marks.rows {
    for column in 0..marks.columns {
      expect windings(rings, column, row) == if open.has((column, row)) { 0 } else { 1 }
    }
  }
}

fn outline_of(picture: Str, limit: CornerLimit) -> List<Point> {
  convex_outline(trace(drawn(picture))[0], limit)
}

test "the old outline closes a bay, however many corners it may have" {
  expect outline_of("#.#\n#.#\n###", 100) == block(0, 0, 3, 3)
}

test "the edge that adds the least area is dropped" {
  picture = "##..\n####\n####"
  expect outline_of(picture, 5) == in_cells([(0, 0), (4, 0), (4, 2), (2, 3), (0, 3)])
  expect outline_of(picture, 4) == block(0, 0, 4, 3)
}

test "a staircase becomes the triangle along its steps, which is smaller than doubling two sides" {
  expect outline_of("#..\n##.\n###", 3) == in_cells([(0, 0), (4, 0), (0, 4)])
}

test "a trapezium's short side is dropped while that's smaller than doubling two sides" {
  expect convex_outline(in_cells([(0, 0), (5, 0), (3, 2), (0, 2)]), 3)
    == in_cells([(0, 0), (5, 0), (0, 5)])
}

test "a square becomes a triangle of twice its area" {
  [a, b, c] = outline_of("#", 3) else panic("it isn't a triangle")
  expect turn(a, b, c) == 4 * cell_steps * cell_steps
}

test "the old outline is convex, within the limit, and holds its ring" (seed: Int, extra: u8) {
  limit = 3 + Int(extra) % 8
  for ring in trace(scattered(seed, 30)) {
    outline = convex_outline(ring, limit)
    expect 3 <= outline.size <= limit
    for i, from in outline {
      to = outline[(i + 1) % outline.size]
      expect ring.all(point => turn(from, to, point) >= 0)
      expect outline.count(corner => turn(from, to, corner) > 0) == outline.size - 2
    }
  }
}

// A slow model, which tries every limit from the top down.
fn model_fitted(marks: Marks, limits: Limits) -> Polygons {
  for limit in reverse min(limits.corners, 4)..=limits.corners {
    outline = trace(marks).map(ring => convex_outline(ring, limit))
    if model_fits(outline, limits) { return outline }
  }

  var corners = List<(Int, Int)>()
  for index, is_marked in marks.cells {
    (x, y) = (index % marks.columns, index / marks.columns)
    if is_marked {
      corners.extend([(x, y), (x + 1, y), (x, y + 1), (x + 1, y + 1)])
    }
  }

  [convex_outline(in_cells(corners), min(limits.corners, limits.total else Int.max_value()))]
}

test "the old outline has the highest limit that fits, or is one polygon around all" (seed: Int) {
  (marks, limits) = (scattered(seed, 14), tight_limits(seed))
  outline = fitted_outlines(trace(marks), limits)
  expect outline == model_fitted(marks, limits) and model_fits(outline, limits)
}

test "each lower limit is tried, down to 4 and no further" {
  traces = trace(drawn(".#...#.\n###.###\n.#...#."))
  (total, sizes): (Int, List<Int>) =
    each((16, [8, 8]), (15, [7, 7]), (11, [5, 5]), (8, [4, 4]), (7, [7]), (4, [4]))
  limits = Limits(each(8, Int.max_value()), total: total)
  expect fitted_outlines(traces, limits).map(ring => ring.size) == sizes
}

test "the program's own hull is the C module's" (seed: Int) {
  points = trace(scattered(seed, 14)).flat_map(ring => ring)
  if not points.is_empty() { expect hull(points) == convex_outline(points, points.size) }
}
