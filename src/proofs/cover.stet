part of cover

// The waiting cells are the marked ones that none of the polygons holds.
spec fn are_waiting(waiting: [Bool], polygons: [List<Point>], marks: Marks) -> Bool {
  waiting.size == marks.cells.size and every i, is_marked in marks.cells {
    waiting[i] == (is_marked and not is_covered(polygons, cell_at(marks, i)))
  }
}

spec fn only_enclosed_go(before: [Bool], after: [Bool], edges: [Edge], marks: Marks) -> Bool {
  before.size == after.size == marks.cells.size and every i in 0..before.size {
    if before[i] != after[i] { before[i] and encloses(edges, cell_at(marks, i)) }
  }
}

// No enclosed cell of the span is still waiting.
spec fn is_searched(waiting: [Bool], span: raster.Span, edges: [Edge], marks: Marks) -> Bool {
  waiting.size == marks.cells.size and every i in 0..waiting.size {
    if waiting[i] and span.has(cell_at(marks, i)) { not encloses(edges, cell_at(marks, i)) }
  }
}

proof fn product_is_small(factor: Int, value: Int, bound: Int) {
  require -bound < value < bound
  claim (factor * value).abs() <= factor.abs() * (bound - 1)
}

// Seen from a place within the cell, the centre is less than half a cell away along each axis.
proof fn place_within_is_cut(edge: Edge, at: Place, cell: Cell) {
  require is_within(edge, at, cell)
  claim cuts(edge, cell)

  prove reaches_column(edge, cell.column) and reaches_row(edge, cell.row)

  (run, rise) = (edge.to.x - edge.from.x, edge.to.y - edge.from.y)
  east = raster.centre(cell.column) * at.whole - 2 * (edge.from.x * at.whole + run * at.part)
  north = raster.centre(cell.row) * at.whole - 2 * (edge.from.y * at.whole + rise * at.part)

  // So the centre's offset from the edge is made of those two short distances.
  prove offset(edge, cell) * at.whole == run * north - rise * east
  product_is_small(run, north, cell_steps * at.whole)
  product_is_small(rise, east, cell_steps * at.whole)
}

// The line is within the cell where it's nearest the centre. If the edge stops short of that place,
// it stops within the cell.
proof fn cut_has_a_place_within(edge: Edge, cell: Cell) {
  require cuts(edge, cell)
  claim any at: Place { is_within(edge, at, cell) }

  (from, to) = (edge.from, edge.to)
  if from == to {
    prove is_within(edge, Place { part: 0, whole: 1 }, cell)
    return
  }

  (run, rise) = (to.x - from.x, to.y - from.y)
  (east, north) = (raster.centre(cell.column) - 2 * from.x, raster.centre(cell.row) - 2 * from.y)
  part = (if run < 0 { -east } else { east }) + (if rise < 0 { -north } else { north })
  whole = 2 * (run.abs() + rise.abs())

  // The place is the edge's start, its end, or the nearest one itself.
  if part < 0 {
    prove is_within(edge, Place { part: 0, whole: 1 }, cell)
  } else if part > whole {
    prove is_within(edge, Place { part: 1, whole: 1 }, cell)
  } else {
    prove is_within(edge, Place { part, whole }, cell)
  }
}

proof fn cut_tests_agree(edge: Edge, cell: Cell) {
  claim cuts(edge, cell) == any at: Place { is_within(edge, at, cell) }

  // The check misses no cut, and it finds none that isn't there.
  prove every at: Place {
    if is_within(edge, at, cell) { cuts(edge, cell) }
  } by {
    place_within_is_cut(edge, at, cell)
  }

  if cuts(edge, cell) { cut_has_a_place_within(edge, cell) }
}

proof fn nearby_edges_decide(edges: [Edge], nearby: [Edge], cell: Cell) {
  require nearby == edges.filter(edge => reaches_row(edge, cell.row))
  claim encloses(edges, cell)
    == (nearby.count(edge => passes_east(edge, cell)) % 2 == 1
      and not nearby.any(edge => cuts(edge, cell)))

  prove every edge in edges {
    crosses_ray(edge, cell) == (reaches_row(edge, cell.row) and passes_east(edge, cell))
  }

  prove edges.count(edge => crosses_ray(edge, cell))
    == nearby.count(edge => passes_east(edge, cell))
  prove every edge in edges {
    cuts(edge, cell) == any at: Place { is_within(edge, at, cell) }
  } by {
    cut_tests_agree(edge, cell)
  }
}
