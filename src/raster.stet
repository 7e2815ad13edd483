// Finds the cells whose centres a polygon covers.
import ./geometry { Edge, Point, cell_steps, edge_at }
import ./marks { Index, Side }

// The cells of one row, from column `start` up to but not including column `end`.
pub data Span { row: Index, start: Int, end: Int }

// Where a cell's centre is along either axis. It's in half steps, since it falls between two steps.
pub fn centre(index: Index) -> Int { (2 * index + 1) * cell_steps }

// The first row whose centres are north of y.
fn first_row_above(y: Int) -> Int { (2 * y - cell_steps).ceil_div(2 * cell_steps) }

// Calls `visit` for each of the grid's rows whose centres the edge passes. It gives the column
// where that happens as a fraction, which is a whole number at a cell's centre.
pub fn each_crossing(edge: Edge, rows: Side, visit: fn(Int, Int, Int)) {
  (low, high) = if edge.from.y < edge.to.y { (edge.from, edge.to) } else { (edge.to, edge.from) }
  rise = high.y - low.y
  for row in max(first_row_above(low.y), 0)..min(first_row_above(high.y), rows) {
    numerator = (2 * low.x - cell_steps) * rise + (centre(row) - 2 * low.y) * (high.x - low.x)
    visit(row, numerator, 2 * cell_steps * rise)
  }
}

// Returns the grid's cells whose centres are inside the ring or on it, from south to north.
pub fn spans(ring: [Point], columns: Side, rows: Side) -> List<Span> {
  // Each crossing has its row, and the columns of the nearest centres on its west and east.
  var crossings = List<(Int, Int, Int)>()
  for i in 0..ring.size {
    each_crossing(edge_at(ring, i), rows, (row, numerator, denominator) => {
      crossings.push((row, numerator.floor_div(denominator), numerator.ceil_div(denominator)))
    })
  }

  // No corner is level with a centre, so each row's crossings go in and out by turns.
  crossings.sort()
  var found = List<Span>()
  for i in 0..crossings.size by 2 {
    (row, _, first) = crossings[i]
    (_, last, _) = crossings[i + 1]
    span = Span { row, start: max(first, 0), end: min(last + 1, columns) }
    if span.start < span.end { found.push(span) }
  }

  found
}
