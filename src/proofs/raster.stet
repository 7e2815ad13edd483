part of raster

spec fn passes_row(edge: Edge, row: Index) -> Bool {
  (2 * edge.from.y < centre(row)) != (2 * edge.to.y < centre(row))
}

proof fn roundings_are_close(numerator: Int, denominator: Int) {
  require denominator > 0
  claim 0 <= numerator.ceil_div(denominator) - numerator.floor_div(denominator) <= 1
}

spec fn crossing_at(edge: Edge, row: Index) -> Crossing {
  require passes_row(edge, row)
  claim result.row == row and result.west <= result.east <= result.west + 1

  (low, high) = if edge.from.y < edge.to.y { (edge.from, edge.to) } else { (edge.to, edge.from) }
  rise = high.y - low.y
  numerator = (2 * low.x - cell_steps) * rise + (centre(row) - 2 * low.y) * (high.x - low.x)
  denominator = 2 * cell_steps * rise
  proof roundings_are_close(numerator, denominator)
  Crossing { row, west: numerator.floor_div(denominator), east: numerator.ceil_div(denominator) }
}

// The edge's crossings of the rows below `rows`.
spec fn edge_crossings(edge: Edge, rows: Int) -> [Crossing] {
  require rows <= max_side
  claim every crossing in result {
    crossing.row < rows and crossing.west <= crossing.east <= crossing.west + 1
  }

  if rows <= 0 { return [] }
  earlier = edge_crossings(edge, rows - 1)
  if passes_row(edge, rows - 1) { earlier + [crossing_at(edge, rows - 1)] } else { earlier }
}

proof fn rows_not_passed_add_nothing(edge: Edge, from: Int, to: Int) {
  require from <= to <= max_side
  require every row in max(from, 0)..to { not passes_row(edge, row) }
  claim edge_crossings(edge, from) == edge_crossings(edge, to)
  decreases to - from

  if from < to { rows_not_passed_add_nothing(edge, from, to - 1) }
}

spec fn all_crossings(edges: [Edge], rows: Side) -> [Crossing] {
  claim every crossing in result {
    crossing.row < rows and crossing.west <= crossing.east <= crossing.west + 1
  }

  last = edges.last() else return []
  all_crossings(edges[..edges.size - 1], rows) + edge_crossings(last, rows)
}

spec fn Crossing.is_east_of(self, cell: Cell) -> Bool { @row == cell.row and @east > cell.column }

spec fn Crossing.is_at(self, cell: Cell) -> Bool {
  @row == cell.row and @west == cell.column and @east == cell.column
}

proof fn crossing_agrees(edge: Edge, cell: Cell) {
  claim crosses_ray(edge, cell)
    == (passes_row(edge, cell.row) and crossing_at(edge, cell.row).is_east_of(cell))
  claim touches_centre(edge, cell)
    == (passes_row(edge, cell.row) and crossing_at(edge, cell.row).is_at(cell))
}

proof fn edge_crossings_agree(edge: Edge, rows: Int, cell: Cell) {
  require rows <= max_side

  spec crossings = edge_crossings(edge, rows)
  claim crossings.count(each => each.row == cell.row)
    == Int(cell.row < rows and passes_row(edge, cell.row))
  claim crossings.count(each => each.is_east_of(cell))
    == Int(cell.row < rows and crosses_ray(edge, cell))
  claim crossings.count(each => each.is_at(cell))
    == Int(cell.row < rows and touches_centre(edge, cell))

  crossing_agrees(edge, cell)
  if rows > 0 { edge_crossings_agree(edge, rows - 1, cell) }
}

proof fn all_crossings_agree(edges: [Edge], rows: Side, cell: Cell) {
  require cell.row < rows

  spec crossings = all_crossings(edges, rows)
  claim crossings.count(each => each.row == cell.row)
    == edges.count(edge => passes_row(edge, cell.row))
  claim crossings.count(each => each.is_east_of(cell))
    == edges.count(edge => crosses_ray(edge, cell))
  claim crossings.count(each => each.is_at(cell)) == edges.count(edge => touches_centre(edge, cell))

  last = edges.last() else return
  all_crossings_agree(edges[..edges.size - 1], rows, cell)
  edge_crossings_agree(last, rows, cell)
}

// A path passes a row an odd number of times if it ends on the other side, and a ring never does.
proof fn path_passes_by_turns(ring: [Point], size: Int, row: Index) {
  require 0 <= size <= ring.size, ring.size > 0
  claim boundary(ring)[..size].count(edge => passes_row(edge, row)) % 2
    == Int(passes_row(Edge { from: ring[0], to: ring[size % ring.size] }, row))

  if size > 0 { path_passes_by_turns(ring, size - 1, row) }
}

proof fn crossings_come_in_pairs(ring: [Point], rows: Side, end: Int) {
  require 0 <= end <= rows

  spec crossings = all_crossings(boundary(ring), rows)
  claim crossings.count(each => each.row < end) % 2 == 0

  if end == 0 or ring.size == 0 { return }
  crossings_come_in_pairs(ring, rows, end - 1)
  path_passes_by_turns(ring, ring.size, end - 1)
  all_crossings_agree(boundary(ring), rows, Cell { column: 0, row: end - 1 })
  prove crossings.count(each => each.row < end)
    == crossings.count(each => each.row < end - 1) + crossings.count(each => each.row == end - 1)
}

// In a list where the items that pass a test come first, their count says where they end.
proof fn count_splits(crossings: [Crossing], passes: fn(Crossing) -> Bool) {
  require every i in 1..crossings.size { passes(crossings[i - 1]) or not passes(crossings[i]) }
  claim every i, crossing in crossings { passes(crossing) == (i < crossings.count(passes)) }

  if crossings.size > 0 { count_splits(crossings[..crossings.size - 1], passes) }
}

spec fn pair_holds(crossings: [Crossing], pair: Int, cell: Cell) -> Bool {
  require 0 <= pair < crossings.size / 2

  (enter, leave) = (crossings[2 * pair], crossings[2 * pair + 1])
  enter.row == cell.row and enter.east <= cell.column <= leave.west
}

spec fn is_between_a_pair(crossings: [Crossing], pairs: Int, cell: Cell) -> Bool {
  require pairs <= crossings.size / 2

  any pair in 0..pairs { pair_holds(crossings, pair, cell) }
}

spec fn is_in_order(crossings: [Crossing]) -> Bool {
  every i in 1..crossings.size { not crossings[i] < crossings[i - 1] }
}

// Sorted crossings fall into five runs: rows to the south, west of the centre, at it, east of it,
// and rows to the north. The cell's row starts and ends between two pairs.
proof fn pairs_follow_the_even_odd_rule(crossings: [Crossing], cell: Cell) {
  require is_in_order(crossings)
  require every each in crossings { each.west <= each.east <= each.west + 1 }
  require crossings.count(each => each.row < cell.row) % 2 == 0
  require crossings.count(each => each.row < cell.row + 1) % 2 == 0
  claim is_between_a_pair(crossings, crossings.size / 2, cell)
    == (crossings.count(each => each.is_east_of(cell)) % 2 == 1
      or crossings.count(each => each.is_at(cell)) > 0)

  south = crossings.count(each => each.row < cell.row)
  west = crossings.count(
    each => each.row < cell.row or (each.row == cell.row and each.west < cell.column)
  )
  at = crossings.count(
    each => each.row < cell.row or (each.row == cell.row and each.east <= cell.column)
  )
  east = crossings.count(each => each.row < cell.row + 1)
  count_splits(crossings, each => each.row < cell.row)
  count_splits(
    crossings,
    each => each.row < cell.row or (each.row == cell.row and each.west < cell.column),
  )
  count_splits(
    crossings,
    each => each.row < cell.row or (each.row == cell.row and each.east <= cell.column),
  )
  count_splits(crossings, each => each.row < cell.row + 1)
  prove crossings.count(each => each.is_east_of(cell)) == east - at
  prove crossings.count(each => each.is_at(cell)) == at - west
  prove 0 <= south <= west <= at <= east <= crossings.size
  prove every pair in 0..crossings.size / 2 {
    pair_holds(crossings, pair, cell) == (2 * pair < at and 2 * pair + 1 >= west)
  }

  if at % 2 == 1 or at > west { prove pair_holds(crossings, (at - 1) / 2, cell) }
}

proof fn pairs_hold_the_covered_cells(
  crossings: [Crossing],
  ring: [Point],
  rows: Side,
  cell: Cell,
) {
  require is_permutation(crossings, all_crossings(boundary(ring), rows)), is_in_order(crossings)
  require cell.row < rows
  claim is_between_a_pair(crossings, crossings.size / 2, cell)
    == covers_centre(boundary(ring), cell)

  crossings_come_in_pairs(ring, rows, cell.row)
  crossings_come_in_pairs(ring, rows, cell.row + 1)
  all_crossings_agree(boundary(ring), rows, cell)
  pairs_follow_the_even_odd_rule(crossings, cell)
  prove boundary(ring).count(edge => crosses_ray(edge, cell))
    == boundary(ring).count(edge => crosses_ray_at(edge, cell.column, cell.row))
  prove every edge in boundary(ring) {
    touches_centre(edge, cell) == touches_centre_at(edge, cell.column, cell.row)
  }

  prove boundary(ring).any(edge => touches_centre(edge, cell))
    == boundary(ring).any(edge => touches_centre_at(edge, cell.column, cell.row))
}

// A ray from beyond the grid misses every edge, unless it starts to the west. Then it crosses all
// that pass its row.
proof fn edge_seen_from_beyond(edge: Edge, columns: Side, rows: Side, column: Int, row: Int) {
  require grid_bounds(columns, rows).has(edge.from), grid_bounds(columns, rows).has(edge.to)
  require not (0 <= column < columns and 0 <= row < rows)
  claim not touches_centre_at(edge, column, row)
  claim crosses_ray_at(edge, column, row)
    == (column < 0 and 0 <= row < rows and passes_row(edge, row))
}

pub proof fn ring_covers_nothing_beyond(
  ring: [Point],
  columns: Side,
  rows: Side,
  column: Int,
  row: Int,
) {
  require every point in ring { grid_bounds(columns, rows).has(point) }
  require not (0 <= column < columns and 0 <= row < rows)
  claim not covers_centre_at(boundary(ring), column, row)

  edges = boundary(ring)
  prove every edge in edges {
    not touches_centre_at(edge, column, row)
      and crosses_ray_at(edge, column, row)
        == (column < 0 and 0 <= row < rows and passes_row(edge, row))
  } by {
    edge_seen_from_beyond(edge, columns, rows, column, row)
  }

  // A ring passes each row an even number of times.
  if column < 0 and 0 <= row < rows and ring.size > 0 { path_passes_by_turns(ring, ring.size, row) }
}
