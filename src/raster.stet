// Finds the cells whose centres a polygon covers.
part proofs/raster

import ./geometry { Bounds, Edge, Point, boundary, cell_steps, edge_at }
import ./marks { Cell, Index, Side, grid_bounds, max_side }

// The edge crosses the ray that runs east from a cell's centre. This counts in half steps.
spec fn crosses_ray_at(edge: Edge, column: Int, row: Int) -> Bool {
  (x, y) = ((2 * column + 1) * cell_steps, (2 * row + 1) * cell_steps)
  (low, high) = if edge.from.y < edge.to.y { (edge.from, edge.to) } else { (edge.to, edge.from) }
  2 * low.y < y < 2 * high.y
    and (x - 2 * low.x) * (high.y - low.y) < (y - 2 * low.y) * (high.x - low.x)
}

pub spec fn crosses_ray(edge: Edge, cell: Cell) -> Bool {
  crosses_ray_at(edge, cell.column, cell.row)
}

// The edge goes right through a cell's centre. No corner is level with a centre.
spec fn touches_centre_at(edge: Edge, column: Int, row: Int) -> Bool {
  (x, y) = ((2 * column + 1) * cell_steps, (2 * row + 1) * cell_steps)
  (low, high) = if edge.from.y < edge.to.y { (edge.from, edge.to) } else { (edge.to, edge.from) }
  2 * low.y <= y <= 2 * high.y
    and (x - 2 * low.x) * (high.y - low.y) == (y - 2 * low.y) * (high.x - low.x)
}

pub spec fn touches_centre(edge: Edge, cell: Cell) -> Bool {
  touches_centre_at(edge, cell.column, cell.row)
}

// A cell's centre is inside, by the even-odd rule, or on the boundary. The columns and rows go on
// beyond the grid, in every direction.
pub spec fn covers_centre_at(edges: [Edge], column: Int, row: Int) -> Bool {
  edges.count(edge => crosses_ray_at(edge, column, row)) % 2 == 1
    or edges.any(edge => touches_centre_at(edge, column, row))
}

pub spec fn covers_centre(edges: [Edge], cell: Cell) -> Bool {
  covers_centre_at(edges, cell.column, cell.row)
}

// The cells of one row, from column `start` up to but not including column `end`.
pub data Span { row: Index, start: Int, end: Int }

pub spec fn Span.has(self, cell: Cell) -> Bool { @row == cell.row and @start <= cell.column < @end }

pub fn Span.bounds(self) -> Bounds {
  Bounds {
    west: @start * cell_steps,
    south: @row * cell_steps,
    east: @end * cell_steps,
    north: (@row + 1) * cell_steps,
  }
}

// Where a cell's centre is along either axis. It's in half steps, since it falls between two steps.
pub fn centre(index: Index) -> Int { (2 * index + 1) * cell_steps }

// The first row whose centres are north of y.
fn first_row_above(y: Int) -> Int { (2 * y - cell_steps).ceil_div(2 * cell_steps) }

// Calls `visit` for each of the grid's rows whose centres the edge passes. It gives the column
// where that happens as a fraction, which is a whole number at a cell's centre.
pub fn each_crossing(edge: Edge, rows: Side, visit: fn(Int, Int, Int)) {
  (low, high) = if edge.from.y < edge.to.y { (edge.from, edge.to) } else { (edge.to, edge.from) }
  rise = high.y - low.y
  for row in max(first_row_above(low.y), 0)..min(first_row_above(high.y), rows) {
    numerator = (2 * low.x - cell_steps) * rise + (centre(row) - 2 * low.y) * (high.x - low.x)
    visit(row, numerator, 2 * cell_steps * rise)
  }
}

// Where an edge passes a row's centres, with the columns of the nearest ones on its west and east.
data Crossing { row: Index, west: Int, east: Int }

Crossing is Ordered

fn add_crossings(edit crossings: List<Crossing>, edge: Edge, rows: Side) {
  claim crossings == old crossings + edge_crossings(edge, rows)

  spec first = max(first_row_above(min(edge.from.y, edge.to.y)), 0)
  spec var count = 0
  each_crossing(edge, rows, (row, numerator, denominator) => {
    invariant count >= 0
      and crossings == old crossings + edge_crossings(edge, min(first + count, rows))

    prove row == first + count
    spec count += 1
    (west, east) = (numerator.floor_div(denominator), numerator.ceil_div(denominator))
    prove passes_row(edge, row) and crossing_at(edge, row) == Crossing { row, west, east }
    crossings.push(Crossing { row, west, east })
  })

  proof rows_not_passed_add_nothing(edge, min(first + count, rows), rows)
}

// Returns the grid's cells whose centres are inside the ring or on it, from south to north.
pub fn spans(ring: [Point], columns: Side, rows: Side) -> List<Span> {
  claim every span in result { span.row < rows and 0 <= span.start < span.end <= columns }
  claim every cell: Cell {
    if cell.column < columns and cell.row < rows {
      result.any(span => span.has(cell)) == covers_centre(boundary(ring), cell)
    }
  }

  var crossings = List<Crossing>()
  for i in 0..ring.size {
    invariant crossings == all_crossings(boundary(ring)[..i], rows)

    add_crossings(edit crossings, edge_at(ring, i), rows)
  }

  crossings.sort()
  prove every cell: Cell {
    if cell.row < rows {
      is_between_a_pair(crossings, crossings.size / 2, cell) == covers_centre(boundary(ring), cell)
    }
  } by {
    pairs_hold_the_covered_cells(crossings, ring, rows, cell)
  }

  // No corner is level with a centre, so each row's crossings go in and out by turns.
  var found = List<Span>()
  for pair in 0..crossings.size / 2 {
    invariant every span in found { span.row < rows and 0 <= span.start < span.end <= columns }
    invariant every cell: Cell {
      if cell.column < columns {
        found.any(span => span.has(cell)) == is_between_a_pair(crossings, pair, cell)
      }
    }

    (enter, leave) = (crossings[2 * pair], crossings[2 * pair + 1])
    span = Span { row: enter.row, start: max(enter.east, 0), end: min(leave.west + 1, columns) }
    if span.start < span.end { found.push(span) }
  }

  found
}
