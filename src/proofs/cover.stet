part of cover

// The waiting cells are the marked ones that none of the polygons holds.
spec fn are_waiting(waiting: [Bool], polygons: Polygons, lattice: Lattice, marks: Marks) -> Bool {
  waiting.size == marks.cells.size and every i, is_marked in marks.cells {
    waiting[i] == (is_marked and not is_covered(polygons, lattice, cell_at(marks, i)))
  }
}

spec fn are_crossed_off(before: [Bool], after: [Bool], spans: [Span], marks: Marks) -> Bool {
  before.size == after.size == marks.cells.size and every i in 0..before.size {
    after[i] == (before[i] and not spans.any(span => span.has(cell_at(marks, i))))
  }
}

spec fn is_in(ranges: [(Int, Int)], column: Int) -> Bool {
  any (start, end) in ranges { start <= column < end }
}

spec fn reaches_row(edge: Edge, lattice: Lattice, row: Index) -> Bool {
  (from, to) = (lattice.spot(edge.from), lattice.spot(edge.to))
  min(from.y, to.y) < (row + 1) * lattice.cell and max(from.y, to.y) > row * lattice.cell
}

spec fn reaches_column(edge: Edge, lattice: Lattice, column: Index) -> Bool {
  (from, to) = (lattice.spot(edge.from), lattice.spot(edge.to))
  min(from.x, to.x) < (column + 1) * lattice.cell and max(from.x, to.x) > column * lattice.cell
}

// Twice the turn from the edge to the cell's centre, so it's positive if that's on the left.
spec fn offset(edge: Edge, lattice: Lattice, cell: Cell) -> Int {
  from = lattice.spot(edge.from)
  (edge.to.x - edge.from.x) * ((2 * cell.row + 1) * lattice.cell - 2 * from.y)
    - (edge.to.y - edge.from.y) * ((2 * cell.column + 1) * lattice.cell - 2 * from.x)
}

spec fn cuts(edge: Edge, lattice: Lattice, cell: Cell) -> Bool {
  // The line misses the cell if the centre's offset is at least what any corner adds to it.
  margin = lattice.cell * ((edge.to.x - edge.from.x).abs() + (edge.to.y - edge.from.y).abs())
  reaches_column(edge, lattice, cell.column)
    and reaches_row(edge, lattice, cell.row)
    and (edge.from == edge.to or offset(edge, lattice, cell).abs() < margin)
}

spec fn Reach.cuts(self, cell: Cell) -> Bool {
  @rows.0 <= cell.row < @rows.1
    and @columns.0 <= cell.column < @columns.1
    and (@course is not some(course)
      or -@margin
        < course.at_first_row + course.per_row * cell.row - course.per_column * cell.column
        < @margin)
}

// An upright or level edge cuts every cell that it reaches.
proof fn straight_edge_cuts(edge: Edge, lattice: Lattice, cell: Cell) {
  require edge.from.x == edge.to.x or edge.from.y == edge.to.y
  claim cuts(edge, lattice, cell)
    == (reaches_column(edge, lattice, cell.column) and reaches_row(edge, lattice, cell.row))

  if not reaches_column(edge, lattice, cell.column) { return }
  if not reaches_row(edge, lattice, cell.row) { return }
  from = lattice.spot(edge.from)
  if edge.from.x == edge.to.x {
    product_is_small(
      edge.to.y - edge.from.y,
      (2 * cell.column + 1) * lattice.cell - 2 * from.x,
      lattice.cell,
    )
  } else {
    product_is_small(
      edge.to.x - edge.from.x,
      (2 * cell.row + 1) * lattice.cell - 2 * from.y,
      lattice.cell,
    )
  }
}

proof fn course_gives_the_offset(course: Course, edge: Edge, lattice: Lattice, cell: Cell) {
  require raster.is_course_of(course, edge, lattice)
  claim course.at_first_row + course.per_row * cell.row - course.per_column * cell.column
    == if edge.from.y < edge.to.y {
      offset(edge, lattice, cell)
    } else {
      -offset(edge, lattice, cell)
    }
}

spec fn is_cut(edges: [Edge], lattice: Lattice, cell: Cell) -> Bool {
  any edge in edges { cuts(edge, lattice, cell) }
}

proof fn product_is_small(factor: Int, value: Int, bound: Int) {
  require -bound < value < bound
  claim (factor * value).abs() <= factor.abs() * (bound - 1)
}

// Seen from a place within the cell, the centre is less than half a cell away along each axis.
proof fn place_within_is_cut(edge: Edge, lattice: Lattice, at: Place, cell: Cell) {
  require is_within(edge, lattice, at, cell)
  claim cuts(edge, lattice, cell)

  (from, to) = (lattice.spot(edge.from), lattice.spot(edge.to))

  // The place is between the edge's ends, along both axes.
  average_is_between(from.x, to.x, at.part, at.whole)
  average_is_between(from.y, to.y, at.part, at.whole)
  prove reaches_column(edge, lattice, cell.column) and reaches_row(edge, lattice, cell.row)

  (run, rise) = (edge.to.x - edge.from.x, edge.to.y - edge.from.y)
  east = (2 * cell.column + 1) * lattice.cell * at.whole
    - 2 * (from.x * (at.whole - at.part) + to.x * at.part)
  north = (2 * cell.row + 1) * lattice.cell * at.whole
    - 2 * (from.y * (at.whole - at.part) + to.y * at.part)

  // So the centre's offset from the edge is made of those two short distances.
  prove offset(edge, lattice, cell) * at.whole == run * north - rise * east
  product_is_small(run, north, lattice.cell * at.whole)
  product_is_small(rise, east, lattice.cell * at.whole)
}

// Seen from an edge's start, in half units, with the cell's centre at (east, north).
spec fn is_near_centre(run: Int, rise: Int, east: Int, north: Int, size: Int, at: Place) -> Bool {
  0 <= at.part <= at.whole
    and -size * at.whole < 2 * run * at.part - east * at.whole < size * at.whole
    and -size * at.whole < 2 * rise * at.part - north * at.whole < size * at.whole
}

// The line is within the cell where it's nearest the centre. If the edge stops short of that place,
// it stops within the cell.
spec fn nearest_place(run: Int, rise: Int, east: Int, north: Int) -> Place {
  part = (if run < 0 { -east } else { east }) + (if rise < 0 { -north } else { north })
  whole = 2 * (run.abs() + rise.abs())
  if part < 0 or whole == 0 {
    Place { part: 0, whole: 1 }
  } else if part > whole {
    Place { part: 1, whole: 1 }
  } else {
    Place { part, whole }
  }
}

proof fn nearest_place_is_near(run: Int, rise: Int, east: Int, north: Int, size: Int) {
  require 2 * min(run, 0) - size < east < 2 * max(run, 0) + size
  require 2 * min(rise, 0) - size < north < 2 * max(rise, 0) + size
  require (run == 0 and rise == 0)
    or (run * north - rise * east).abs() < size * (run.abs() + rise.abs())
  claim is_near_centre(run, rise, east, north, size, nearest_place(run, rise, east, north))
}

proof fn scaling_keeps_the_order(step: Int, value: Int, size: Int, run: Int, rise: Int) {
  require step > 0, value.abs() < size * (run.abs() + rise.abs())
  claim (step * value).abs() < size * ((step * run).abs() + (step * rise).abs())
}

proof fn cut_has_a_place_within(edge: Edge, lattice: Lattice, cell: Cell) {
  require cuts(edge, lattice, cell)
  claim any at: Place { is_within(edge, lattice, at, cell) }

  (from, to) = (lattice.spot(edge.from), lattice.spot(edge.to))
  (run, rise) = (to.x - from.x, to.y - from.y)
  east = (2 * cell.column + 1) * lattice.cell - 2 * from.x
  north = (2 * cell.row + 1) * lattice.cell - 2 * from.y
  prove run * north - rise * east == lattice.step * offset(edge, lattice, cell)
  if edge.from != edge.to {
    scaling_keeps_the_order(
      lattice.step,
      offset(edge, lattice, cell),
      lattice.cell,
      edge.to.x - edge.from.x,
      edge.to.y - edge.from.y,
    )
  }

  nearest_place_is_near(run, rise, east, north, lattice.cell)
}

proof fn cut_tests_agree(edge: Edge, lattice: Lattice, cell: Cell) {
  claim cuts(edge, lattice, cell) == any at: Place { is_within(edge, lattice, at, cell) }

  // The check misses no cut, and it finds none that isn't there.
  prove every at: Place {
    if is_within(edge, lattice, at, cell) { cuts(edge, lattice, cell) }
  } by {
    place_within_is_cut(edge, lattice, at, cell)
  }

  if cuts(edge, lattice, cell) { cut_has_a_place_within(edge, lattice, cell) }
}

proof fn touching_the_centre_cuts(edge: Edge, lattice: Lattice, cell: Cell) {
  claim if raster.touches_centre(edge, lattice, cell) { cuts(edge, lattice, cell) }

  if not raster.touches_centre(edge, lattice, cell) { return }
  prove lattice.step * offset(edge, lattice, cell) == 0
}

proof fn uncut_cells_go_by_their_centres(edges: [Edge], lattice: Lattice, cell: Cell) {
  claim encloses(edges, lattice, cell)
    == (raster.covers_centre(edges, lattice, cell) and not is_cut(edges, lattice, cell))

  prove every edge in edges {
    cuts(edge, lattice, cell) == any at: Place { is_within(edge, lattice, at, cell) }
  } by {
    cut_tests_agree(edge, lattice, cell)
  }

  prove every edge in edges {
    if raster.touches_centre(edge, lattice, cell) { cuts(edge, lattice, cell) }
  } by {
    touching_the_centre_cuts(edge, lattice, cell)
  }
}
