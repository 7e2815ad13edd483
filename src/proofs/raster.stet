part of raster

spec fn passes_row(edge: Edge, lattice: Lattice, row: Index) -> Bool {
  level = (2 * row + 1) * lattice.cell
  (2 * lattice.spot(edge.from).y < level) != (2 * lattice.spot(edge.to).y < level)
}

spec fn passes_through(edge: Edge, lattice: Lattice, cell: Cell) -> Bool {
  touches_centre(edge, lattice, cell) and passes_row(edge, lattice, cell.row)
}

// The edge touches the centre, and is nowhere south of it.
spec fn rests_on(edge: Edge, lattice: Lattice, cell: Cell) -> Bool {
  touches_centre(edge, lattice, cell) and not passes_row(edge, lattice, cell.row)
}

// The column where an edge's line meets a row's centres, as a fraction.
spec fn crossing_column(edge: Edge, lattice: Lattice, row: Index) -> (Int, Int) {
  (low, high) = if edge.from.y < edge.to.y { (edge.from, edge.to) } else { (edge.to, edge.from) }
  (run, rise) = (high.x - low.x, high.y - low.y)
  numerator = (2 * lattice.spot(low).x - lattice.cell) * rise
    + ((2 * row + 1) * lattice.cell - 2 * lattice.spot(low).y) * run
  (numerator, 2 * lattice.cell * rise)
}

pub spec fn is_course_of(course: Course, edge: Edge, lattice: Lattice) -> Bool {
  run = if edge.from.y < edge.to.y { edge.to.x - edge.from.x } else { edge.from.x - edge.to.x }
  (course.at_first_row, course.per_column) == crossing_column(edge, lattice, 0)
    and course.per_row == 2 * lattice.cell * run
}

spec fn crossing_at(edge: Edge, lattice: Lattice, row: Index) -> Crossing {
  require passes_row(edge, lattice, row)
  claim result.row == row and result.west <= result.east <= result.west + 1

  (numerator, denominator) = crossing_column(edge, lattice, row)
  east = line_from(numerator, denominator)
  Crossing { row, west: if denominator * east == numerator { east } else { east - 1 }, east }
}

// The edge's crossings of the rows below `rows`.
spec fn edge_crossings(edge: Edge, lattice: Lattice, rows: Int) -> [Crossing] {
  require rows <= max_side
  claim every crossing in result {
    crossing.row < rows and crossing.west <= crossing.east <= crossing.west + 1
  }

  if rows <= 0 { return [] }
  earlier = edge_crossings(edge, lattice, rows - 1)
  if passes_row(edge, lattice, rows - 1) {
    earlier + [crossing_at(edge, lattice, rows - 1)]
  } else {
    earlier
  }
}

proof fn rows_not_passed_add_nothing(edge: Edge, lattice: Lattice, from: Int, to: Int) {
  require from <= to <= max_side
  require every row in max(from, 0)..to { not passes_row(edge, lattice, row) }
  claim edge_crossings(edge, lattice, from) == edge_crossings(edge, lattice, to)
  decreases to - from

  if from < to { rows_not_passed_add_nothing(edge, lattice, from, to - 1) }
}

spec fn all_crossings(edges: [Edge], lattice: Lattice, rows: Side) -> [Crossing] {
  claim every crossing in result {
    crossing.row < rows and crossing.west <= crossing.east <= crossing.west + 1
  }

  last = edges.last() else return []
  all_crossings(edges[..edges.size - 1], lattice, rows) + edge_crossings(last, lattice, rows)
}

spec fn Crossing.is_east_of(self, cell: Cell) -> Bool { @row == cell.row and @east > cell.column }

spec fn Crossing.is_at(self, cell: Cell) -> Bool {
  @row == cell.row and @west == cell.column and @east == cell.column
}

// A level edge is all southern end.
spec fn is_on_southern_end(edge: Edge, lattice: Lattice, cell: Cell) -> Bool {
  (x, y) = ((2 * cell.column + 1) * lattice.cell, (2 * cell.row + 1) * lattice.cell)
  (low, high) = ends(edge, lattice)
  other = if edge.from.y == edge.to.y { high } else { low }
  y == 2 * low.y and 2 * min(low.x, other.x) <= x <= 2 * max(low.x, other.x)
}

proof fn resting_is_on_the_southern_end(edge: Edge, lattice: Lattice, cell: Cell) {
  claim rests_on(edge, lattice, cell) == is_on_southern_end(edge, lattice, cell)
}

proof fn line_from_compares(distance: Int, size: Int, line: Index) {
  require size > 0
  claim (line_from(distance, size) <= line) == (distance <= size * line)
  claim if distance == size * line { line_from(distance, size) == line }
}

// Seen from an edge's southern end, and in half units, a point that's level with the edge is west
// of its line or east of it, if it's west or east of both ends.
proof fn side_of_both_ends(x: Int, y: Int, run: Int, rise: Int) {
  require rise > 0, 0 <= y <= 2 * rise
  claim if x < 2 * min(run, 0) { x * rise < y * run }
  claim if x > 2 * max(run, 0) { x * rise > y * run }
}

proof fn crossing_agrees(edge: Edge, lattice: Lattice, cell: Cell) {
  claim crosses_ray(edge, lattice, cell)
    == (passes_row(edge, lattice, cell.row)
      and crossing_at(edge, lattice, cell.row).is_east_of(cell))
  claim passes_through(edge, lattice, cell)
    == (passes_row(edge, lattice, cell.row) and crossing_at(edge, lattice, cell.row).is_at(cell))

  if not passes_row(edge, lattice, cell.row) { return }

  (low, high) = ends(edge, lattice)
  (x, y) = ((2 * cell.column + 1) * lattice.cell, (2 * cell.row + 1) * lattice.cell)
  (numerator, denominator) = crossing_column(edge, lattice, cell.row)
  prove (x - 2 * low.x) * (high.y - low.y) - (y - 2 * low.y) * (high.x - low.x)
    == lattice.step * (denominator * cell.column - numerator)

  // The step is above zero, so the column alone says which side of the edge the centre is on.
  scaling_keeps_the_sign(lattice.step, denominator * cell.column - numerator)
  line_from_compares(numerator, denominator, cell.column)
  side_of_both_ends(x - 2 * low.x, y - 2 * low.y, high.x - low.x, high.y - low.y)
}

proof fn edge_crossings_agree(edge: Edge, lattice: Lattice, rows: Int, cell: Cell) {
  require rows <= max_side

  spec crossings = edge_crossings(edge, lattice, rows)
  claim crossings.count(each => each.row == cell.row)
    == Int(cell.row < rows and passes_row(edge, lattice, cell.row))
  claim crossings.count(each => each.is_east_of(cell))
    == Int(cell.row < rows and crosses_ray(edge, lattice, cell))
  claim crossings.count(each => each.is_at(cell))
    == Int(cell.row < rows and passes_through(edge, lattice, cell))

  crossing_agrees(edge, lattice, cell)
  if rows > 0 { edge_crossings_agree(edge, lattice, rows - 1, cell) }
}

proof fn all_crossings_agree(edges: [Edge], lattice: Lattice, rows: Side, cell: Cell) {
  require cell.row < rows

  spec crossings = all_crossings(edges, lattice, rows)
  claim crossings.count(each => each.row == cell.row)
    == edges.count(edge => passes_row(edge, lattice, cell.row))
  claim crossings.count(each => each.is_east_of(cell))
    == edges.count(edge => crosses_ray(edge, lattice, cell))
  claim crossings.count(each => each.is_at(cell))
    == edges.count(edge => passes_through(edge, lattice, cell))

  last = edges.last() else return
  all_crossings_agree(edges[..edges.size - 1], lattice, rows, cell)
  edge_crossings_agree(last, lattice, rows, cell)
}

// A path passes a row an odd number of times if it ends on the other side, and a ring never does.
proof fn path_passes_by_turns(ring: [Point], lattice: Lattice, size: Int, row: Index) {
  require 0 <= size <= ring.size, ring.size > 0
  claim boundary(ring)[..size].count(edge => passes_row(edge, lattice, row)) % 2
    == Int(passes_row(Edge { from: ring[0], to: ring[size % ring.size] }, lattice, row))

  if size > 0 { path_passes_by_turns(ring, lattice, size - 1, row) }
}

proof fn crossings_come_in_pairs(ring: [Point], lattice: Lattice, rows: Side, end: Int) {
  require 0 <= end <= rows

  spec crossings = all_crossings(boundary(ring), lattice, rows)
  claim crossings.count(each => each.row < end) % 2 == 0

  if end == 0 or ring.size == 0 { return }
  crossings_come_in_pairs(ring, lattice, rows, end - 1)
  path_passes_by_turns(ring, lattice, ring.size, end - 1)
  all_crossings_agree(boundary(ring), lattice, rows, Cell { column: 0, row: end - 1 })
  prove crossings.count(each => each.row < end)
    == crossings.count(each => each.row < end - 1) + crossings.count(each => each.row == end - 1)
}

// In a list where the items that pass a test come first, their count says where they end.
proof fn count_splits(crossings: [Crossing], passes: fn(Crossing) -> Bool) {
  require every i in 1..crossings.size { passes(crossings[i - 1]) or not passes(crossings[i]) }
  claim every i, crossing in crossings { passes(crossing) == (i < crossings.count(passes)) }

  if crossings.size > 0 { count_splits(crossings[..crossings.size - 1], passes) }
}

spec fn pair_holds(crossings: [Crossing], pair: Int, cell: Cell) -> Bool {
  require 0 <= pair < crossings.size / 2

  (enter, leave) = (crossings[2 * pair], crossings[2 * pair + 1])
  enter.row == cell.row and enter.east <= cell.column <= leave.west
}

spec fn is_between_a_pair(crossings: [Crossing], pairs: Int, cell: Cell) -> Bool {
  require pairs <= crossings.size / 2

  any pair in 0..pairs { pair_holds(crossings, pair, cell) }
}

spec fn is_in_order(crossings: [Crossing]) -> Bool {
  every i in 1..crossings.size { not crossings[i] < crossings[i - 1] }
}

// Sorted crossings fall into five runs: rows to the south, west of the centre, at it, east of it,
// and rows to the north. The cell's row starts and ends between two pairs.
proof fn pairs_follow_the_even_odd_rule(crossings: [Crossing], cell: Cell) {
  require is_in_order(crossings)
  require every each in crossings { each.west <= each.east <= each.west + 1 }
  require crossings.count(each => each.row < cell.row) % 2 == 0
  require crossings.count(each => each.row < cell.row + 1) % 2 == 0
  claim is_between_a_pair(crossings, crossings.size / 2, cell)
    == (crossings.count(each => each.is_east_of(cell)) % 2 == 1
      or crossings.count(each => each.is_at(cell)) > 0)

  south = crossings.count(each => each.row < cell.row)
  west = crossings.count(
    each => each.row < cell.row or (each.row == cell.row and each.west < cell.column)
  )
  at = crossings.count(
    each => each.row < cell.row or (each.row == cell.row and each.east <= cell.column)
  )
  east = crossings.count(each => each.row < cell.row + 1)
  count_splits(crossings, each => each.row < cell.row)
  count_splits(
    crossings,
    each => each.row < cell.row or (each.row == cell.row and each.west < cell.column),
  )
  count_splits(
    crossings,
    each => each.row < cell.row or (each.row == cell.row and each.east <= cell.column),
  )
  count_splits(crossings, each => each.row < cell.row + 1)
  prove crossings.count(each => each.is_east_of(cell)) == east - at
  prove crossings.count(each => each.is_at(cell)) == at - west
  prove 0 <= south <= west <= at <= east <= crossings.size
  prove every pair in 0..crossings.size / 2 {
    pair_holds(crossings, pair, cell) == (2 * pair < at and 2 * pair + 1 >= west)
  }

  if at % 2 == 1 or at > west { prove pair_holds(crossings, (at - 1) / 2, cell) }
}

proof fn pairs_hold_the_covered_cells(
  crossings: [Crossing],
  ring: [Point],
  lattice: Lattice,
  rows: Side,
  cell: Cell,
) {
  require is_permutation(crossings, all_crossings(boundary(ring), lattice, rows)),
    is_in_order(crossings)
  require cell.row < rows
  claim covers_centre(boundary(ring), lattice, cell)
    == (is_between_a_pair(crossings, crossings.size / 2, cell)
      or boundary(ring).any(edge => rests_on(edge, lattice, cell)))

  crossings_come_in_pairs(ring, lattice, rows, cell.row)
  crossings_come_in_pairs(ring, lattice, rows, cell.row + 1)
  all_crossings_agree(boundary(ring), lattice, rows, cell)
  pairs_follow_the_even_odd_rule(crossings, cell)
  prove boundary(ring).count(edge => crosses_ray(edge, lattice, cell))
    == boundary(ring).count(edge => crosses_ray_at(edge, lattice, cell.column, cell.row))
  prove every edge in boundary(ring) {
    touches_centre_at(edge, lattice, cell.column, cell.row)
      == (passes_through(edge, lattice, cell) or rests_on(edge, lattice, cell))
  }

  prove (crossings.count(each => each.is_at(cell)) > 0)
    == boundary(ring).any(edge => passes_through(edge, lattice, cell))
  prove boundary(ring).any(edge => touches_centre_at(edge, lattice, cell.column, cell.row))
    == (boundary(ring).any(edge => passes_through(edge, lattice, cell))
      or boundary(ring).any(edge => rests_on(edge, lattice, cell)))
}

// A ray from beyond the grid misses every edge, unless it starts to the west. Then it crosses all
// that pass its row.
proof fn edge_seen_from_beyond(
  edge: Edge,
  lattice: Lattice,
  columns: Side,
  rows: Side,
  column: Int,
  row: Int,
) {
  require lattice.keeps_to_grid(edge.from, columns, rows, :under_half_a_cell),
    lattice.keeps_to_grid(edge.to, columns, rows, :under_half_a_cell)
  require not (0 <= column < columns and 0 <= row < rows)
  claim not touches_centre_at(edge, lattice, column, row)
  claim crosses_ray_at(edge, lattice, column, row)
    == (column < 0 and 0 <= row < rows and passes_row(edge, lattice, row))

  (low, high) = ends(edge, lattice)
  (x, y) = ((2 * column + 1) * lattice.cell, (2 * row + 1) * lattice.cell)
  if 2 * low.y < y <= 2 * high.y {
    side_of_both_ends(x - 2 * low.x, y - 2 * low.y, high.x - low.x, high.y - low.y)
  }
}

pub proof fn ring_covers_nothing_beyond(
  ring: [Point],
  lattice: Lattice,
  columns: Side,
  rows: Side,
  column: Int,
  row: Int,
) {
  require every point in ring {
    lattice.keeps_to_grid(point, columns, rows, :under_half_a_cell)
  }

  require not (0 <= column < columns and 0 <= row < rows)
  claim not covers_centre_at(boundary(ring), lattice, column, row)

  edges = boundary(ring)
  prove every edge in edges {
    not touches_centre_at(edge, lattice, column, row)
      and crosses_ray_at(edge, lattice, column, row)
        == (column < 0 and 0 <= row < rows and passes_row(edge, lattice, row))
  } by {
    edge_seen_from_beyond(edge, lattice, columns, rows, column, row)
  }

  // A ring passes each row an even number of times.
  if column < 0 and 0 <= row < rows and ring.size > 0 {
    path_passes_by_turns(ring, lattice, ring.size, row)
  }
}
