// Finds the cells whose centres a polygon covers.
part proofs/raster

import ./geometry { Bounds, Edge, Point, boundary, cell_steps, edge_at }
import ./lattice { Lattice, Spot, first_line_from, line_from, steps }
import ./marks { Cell, Index, Side, max_side }
import ./proofs/averages { scaling_keeps_the_sign }

// An edge's southern end, and then its northern one.
spec fn ends(edge: Edge, lattice: Lattice) -> (Spot, Spot) {
  (from, to) = (lattice.spot(edge.from), lattice.spot(edge.to))
  if edge.from.y < edge.to.y { (from, to) } else { (to, from) }
}

// The edge crosses the ray that runs east from a cell's centre. An end that's level with the ray
// counts as north of it. This counts in halves of the lattice's unit.
spec fn crosses_ray_at(edge: Edge, lattice: Lattice, column: Int, row: Int) -> Bool {
  (x, y) = ((2 * column + 1) * lattice.cell, (2 * row + 1) * lattice.cell)
  (low, high) = ends(edge, lattice)
  2 * low.y < y <= 2 * high.y
    and (x - 2 * low.x) * (high.y - low.y) < (y - 2 * low.y) * (high.x - low.x)
}

pub spec fn crosses_ray(edge: Edge, lattice: Lattice, cell: Cell) -> Bool {
  crosses_ray_at(edge, lattice, cell.column, cell.row)
}

// A cell's centre is a point of the edge.
spec fn touches_centre_at(edge: Edge, lattice: Lattice, column: Int, row: Int) -> Bool {
  (x, y) = ((2 * column + 1) * lattice.cell, (2 * row + 1) * lattice.cell)
  (low, high) = ends(edge, lattice)
  2 * low.y <= y <= 2 * high.y
    and 2 * min(low.x, high.x) <= x <= 2 * max(low.x, high.x)
    and (x - 2 * low.x) * (high.y - low.y) == (y - 2 * low.y) * (high.x - low.x)
}

pub spec fn touches_centre(edge: Edge, lattice: Lattice, cell: Cell) -> Bool {
  touches_centre_at(edge, lattice, cell.column, cell.row)
}

// A cell's centre is inside, by the even-odd rule, or on the boundary. The columns and rows go on
// beyond the grid, in every direction.
pub spec fn covers_centre_at(edges: [Edge], lattice: Lattice, column: Int, row: Int) -> Bool {
  edges.count(edge => crosses_ray_at(edge, lattice, column, row)) % 2 == 1
    or edges.any(edge => touches_centre_at(edge, lattice, column, row))
}

pub spec fn covers_centre(edges: [Edge], lattice: Lattice, cell: Cell) -> Bool {
  covers_centre_at(edges, lattice, cell.column, cell.row)
}

// The cells of one row, from column `start` up to but not including column `end`.
pub data Span { row: Index, start: Int, end: Int }

pub spec fn Span.has(self, cell: Cell) -> Bool { @row == cell.row and @start <= cell.column < @end }

pub fn Span.bounds(self) -> Bounds {
  Bounds {
    west: @start * cell_steps,
    south: @row * cell_steps,
    east: @end * cell_steps,
    north: (@row + 1) * cell_steps,
  }
}

// Where a cell's centre is along either axis. It's in half steps, since it falls between two steps.
fn centre(index: Index) -> Int { (2 * index + 1) * cell_steps }

// The first row whose centres are north of y.
fn first_row_above(y: Int) -> Int { (2 * y - cell_steps).ceil_div(2 * cell_steps) }

// Calls `visit` for each of the grid's rows whose centres an edge in steps passes. It gives the
// column where that happens as a fraction. This is for the search's prices, so it has to be quick.
pub fn each_crossing(edge: Edge, rows: Side, visit: fn(Int, Int, Int)) {
  (low, high) = if edge.from.y < edge.to.y { (edge.from, edge.to) } else { (edge.to, edge.from) }
  rise = high.y - low.y
  for row in max(first_row_above(low.y), 0)..min(first_row_above(high.y), rows) {
    numerator = (2 * low.x - cell_steps) * rise + (centre(row) - 2 * low.y) * (high.x - low.x)
    visit(row, numerator, 2 * cell_steps * rise)
  }
}

// An edge's line meets the centres of a row at column `at_row(row) / per_column`, unless it's
// level.
pub data Course { at_first_row: i128, per_row: i128, per_column: i128 }

pub fn Course.new(edge: Edge, lattice: Lattice) -> Course {
  claim is_course_of(result, edge, lattice)

  (low, high) = if edge.from.y < edge.to.y { (edge.from, edge.to) } else { (edge.to, edge.from) }
  (run, rise) = (high.x - low.x, high.y - low.y)
  Course {
    at_first_row: (2 * lattice.x_of(low) - lattice.cell) * rise
      + (lattice.cell - 2 * lattice.y_of(low)) * run,
    per_row: 2 * lattice.cell * run,
    per_column: 2 * lattice.cell * rise,
  }
}

pub fn Course.at_row(self, row: Index) -> i128 { @at_first_row + @per_row * row }

// The first column or row whose centres are at or past a place, and the first that's past it.
inline fn centres_from(place: i128, lattice: Lattice) -> (Int, Int) {
  claim 0 <= result.0 <= result.1
  claim every line: Index {
    (result.0 <= line) == (2 * place <= (2 * line + 1) * lattice.cell)
  }

  claim every line: Index {
    (result.1 <= line) == (2 * place < (2 * line + 1) * lattice.cell)
  }

  (distance, size) = (2 * place - lattice.cell, 2 * lattice.cell)
  first = first_line_from(distance, size)
  (first, first + Int(size * first == distance))
}

// Where an edge passes a row's centres, with the columns of the nearest ones on its west and east.
data Crossing { row: Index, west: Int, east: Int }

Crossing is Ordered

fn add_crossings(edit crossings: List<Crossing>, edge: Edge, lattice: Lattice, rows: Side) {
  claim crossings == old crossings + edge_crossings(edge, lattice, rows)

  (low, high) = if edge.from.y < edge.to.y { (edge.from, edge.to) } else { (edge.to, edge.from) }
  first = min(centres_from(lattice.y_of(low), lattice).1, rows)
  end = min(centres_from(lattice.y_of(high), lattice).1, rows)
  proof rows_not_passed_add_nothing(edge, lattice, 0, first)
  proof rows_not_passed_add_nothing(edge, lattice, end, rows)
  if first == end { return }

  course = Course(edge, lattice)
  for row in first..end {
    invariant crossings == old crossings + edge_crossings(edge, lattice, row)

    numerator = course.at_row(row)
    east = first_line_from(numerator, course.per_column)
    west = if course.per_column * east == numerator { east } else { east - 1 }
    prove passes_row(edge, lattice, row)
    prove crossing_column(edge, lattice, row) == (numerator, course.per_column)
    prove crossing_at(edge, lattice, row) == Crossing { row, west, east }
    crossings.push(Crossing { row, west, east })
  }
}

// An edge doesn't cross the row that its southern end is level with, but it may touch centres
// there.
fn resting_span(edge: Edge, lattice: Lattice, columns: Side, rows: Side) -> Span? {
  claim if result is some(span) { span.row < rows and 0 <= span.start < span.end <= columns }
  claim every cell: Cell {
    if cell.column < columns and cell.row < rows {
      (result is some(span) and span.has(cell)) == rests_on(edge, lattice, cell)
    }
  }

  (low, high) = if edge.from.y < edge.to.y { (edge.from, edge.to) } else { (edge.to, edge.from) }
  prove every cell: Cell {
    rests_on(edge, lattice, cell) == is_on_southern_end(edge, lattice, cell)
  } by {
    resting_is_on_the_southern_end(edge, lattice, cell)
  }

  (row, row_above) = centres_from(lattice.y_of(low), lattice)
  if row == row_above or row >= rows { return none }

  other = if low.y == high.y { high } else { low }
  (west, east) = if low.x < other.x { (low, other) } else { (other, low) }
  start = centres_from(lattice.x_of(west), lattice).0
  end = min(centres_from(lattice.x_of(east), lattice).1, columns)
  if start < end { Span { row, start, end } } else { none }
}

fn resting_spans(ring: [Point], lattice: Lattice, columns: Side, rows: Side) -> List<Span> {
  claim every span in result { span.row < rows and 0 <= span.start < span.end <= columns }
  claim every cell: Cell {
    if cell.column < columns and cell.row < rows {
      result.any(span => span.has(cell))
        == boundary(ring).any(edge => rests_on(edge, lattice, cell))
    }
  }

  var found = List<Span>()
  for i in 0..ring.size {
    invariant every cell: Cell {
      if cell.column < columns and cell.row < rows {
        found.any(span => span.has(cell))
          == boundary(ring)[..i].any(edge => rests_on(edge, lattice, cell))
      }
    }

    edge = edge_at(ring, i)
    prove boundary(ring)[..i + 1] == boundary(ring)[..i] + [edge]
    if resting_span(edge, lattice, columns, rows) is some(span) { found.push(span) }
  }

  found
}

// Returns the grid's cells whose centres are inside the ring or on it. Spans may overlap.
pub fn spans(ring: [Point], columns: Side, rows: Side, lattice: Lattice = steps) -> List<Span> {
  claim every span in result { span.row < rows and 0 <= span.start < span.end <= columns }
  claim every cell: Cell {
    if cell.column < columns and cell.row < rows {
      result.any(span => span.has(cell)) == covers_centre(boundary(ring), lattice, cell)
    }
  }

  var crossings = List<Crossing>()
  for i in 0..ring.size {
    invariant crossings == all_crossings(boundary(ring)[..i], lattice, rows)

    add_crossings(edit crossings, edge_at(ring, i), lattice, rows)
  }

  crossings.sort()
  prove every cell: Cell {
    if cell.row < rows {
      covers_centre(boundary(ring), lattice, cell)
        == (is_between_a_pair(crossings, crossings.size / 2, cell)
          or boundary(ring).any(edge => rests_on(edge, lattice, cell)))
    }
  } by {
    pairs_hold_the_covered_cells(crossings, ring, lattice, rows, cell)
  }

  // Each row's crossings go in and out by turns.
  var found = resting_spans(ring, lattice, columns, rows)
  for pair in 0..crossings.size / 2 {
    invariant every span in found { span.row < rows and 0 <= span.start < span.end <= columns }
    invariant every cell: Cell {
      if cell.column < columns and cell.row < rows {
        found.any(span => span.has(cell))
          == (is_between_a_pair(crossings, pair, cell)
            or boundary(ring).any(edge => rests_on(edge, lattice, cell)))
      }
    }

    (enter, leave) = (crossings[2 * pair], crossings[2 * pair + 1])
    span = Span { row: enter.row, start: max(enter.east, 0), end: min(leave.west + 1, columns) }
    if span.start < span.end { found.push(span) }
  }

  found
}
