// The check that every marked cell lies wholly inside one polygon.
part proofs/cover

import ./geometry { Edge, Point, boundary, cell_steps, edge_at, ring_area }
import ./marks { Cell, Index, Marks, cell_at }
import ./raster { crosses_ray }

// A place on an edge, part / whole of the way along it.
pub spec data Place { part: Int, whole: Int }

// That place on the edge is within the cell, and not just on its border.
pub spec fn is_within(edge: Edge, at: Place, cell: Cell) -> Bool {
  x = edge.from.x * (at.whole - at.part) + edge.to.x * at.part
  y = edge.from.y * (at.whole - at.part) + edge.to.y * at.part
  0 <= at.part <= at.whole
    and cell.column * cell_steps * at.whole < x < (cell.column + 1) * cell_steps * at.whole
    and cell.row * cell_steps * at.whole < y < (cell.row + 1) * cell_steps * at.whole
}

// The cell's centre is inside, by the even-odd rule, and no part of the boundary is within the
// cell.
pub spec fn encloses(edges: [Edge], cell: Cell) -> Bool {
  edges.count(edge => crosses_ray(edge, cell)) % 2 == 1 and every edge in edges {
    every at: Place { not is_within(edge, at, cell) }
  }
}

pub spec fn is_covered(polygons: [List<Point>], cell: Cell) -> Bool {
  any ring in polygons { encloses(boundary(ring), cell) }
}

pub spec fn leaves_nobody_out(polygons: [List<Point>], marks: Marks) -> Bool {
  every index, is_marked in marks.cells {
    if is_marked { is_covered(polygons, cell_at(marks, index)) }
  }
}

// Returns a marked cell that isn't wholly inside any one of the polygons, if there is one.
pub fn first_left_out(polygons: [List<Point>], marks: Marks) -> Cell? {
  claim (result is none) == leaves_nobody_out(polygons, marks)
  claim if result is some(cell) { marks.has(cell) and not is_covered(polygons, cell) }

  var waiting = copy marks.cells
  for at, ring in polygons {
    invariant are_waiting(waiting, polygons[..at], marks)

    _ = cross_off(ring, marks, edit waiting)
  }

  index = try waiting.find(true)
  Cell { column: index % marks.columns, row: index / marks.columns }
}

// Returns the polygons from the largest down, without those whose marked cells are all inside
// larger ones. A widened outline often swallows the specks along its shore.
pub fn without_spares(polygons: [List<Point>], marks: Marks) -> List<List<Point>> {
  claim every ring in result { polygons.has(ring) }
  claim if leaves_nobody_out(polygons, marks) { leaves_nobody_out(result, marks) }

  var waiting = copy marks.cells, needed = List<List<Point>>()
  by_size = polygons.sorted_by(each => -ring_area(each))
  for at, ring in by_size {
    invariant are_waiting(waiting, by_size[..at], marks) and are_waiting(waiting, needed, marks)

    if cross_off(ring, marks, edit waiting) { needed.push(ring) }
  }

  needed
}

// Crosses off the waiting cells that are wholly inside the ring, and returns whether it found any.
fn cross_off(ring: [Point], marks: Marks, edit waiting: [Bool]) -> Bool {
  require waiting.size == marks.cells.size
  claim every i, was_waiting in old waiting {
    waiting[i] == (was_waiting and not encloses(boundary(ring), cell_at(marks, i)))
  }

  claim result or waiting == old waiting

  edges = edges_of(ring)
  var has_found = false

  // A cell can only be wholly inside if its centre is, so the spans say where to look.
  spans = raster.spans(ring, marks.columns, marks.rows)
  for at, span in spans {
    invariant only_enclosed_go(old waiting, waiting, edges, marks)
    invariant every done in spans[..at] { is_searched(waiting, done, edges, marks) }

    nearby = edges.filter(edge => reaches_row(edge, span.row))
    for column in span.start..span.end {
      invariant only_enclosed_go(old waiting, waiting, edges, marks)
      invariant is_searched(waiting, raster.Span { ..span, end: column }, edges, marks)

      cell = Cell { column, row: span.row }
      index = marks.index_of(cell)
      proof nearby_edges_decide(edges, nearby, cell)
      if waiting[index] and holds(nearby, cell) {
        waiting[index] = false
        has_found = true
      }
    }
  }

  has_found
}

fn edges_of(ring: [Point]) -> List<Edge> {
  claim result == boundary(ring)

  List.filled_by(ring.size, i => edge_at(ring, i))
}

fn holds(edges: [Edge], cell: Cell) -> Bool {
  edges.count(edge => passes_east(edge, cell)) % 2 == 1 and not edges.any(edge => cuts(edge, cell))
}

fn reaches_row(edge: Edge, row: Index) -> Bool {
  bounds = edge.bounds()
  bounds.south < (row + 1) * cell_steps and bounds.north > row * cell_steps
}

fn reaches_column(edge: Edge, column: Index) -> Bool {
  bounds = edge.bounds()
  bounds.west < (column + 1) * cell_steps and bounds.east > column * cell_steps
}

// Twice the turn from the edge to the cell's centre, so it's positive if that's on the left.
fn offset(edge: Edge, cell: Cell) -> Int {
  (edge.to.x - edge.from.x) * (raster.centre(cell.row) - 2 * edge.from.y)
    - (edge.to.y - edge.from.y) * (raster.centre(cell.column) - 2 * edge.from.x)
}

fn passes_east(edge: Edge, cell: Cell) -> Bool {
  level = raster.centre(cell.row)
  (2 * edge.from.y < level < 2 * edge.to.y and offset(edge, cell) > 0)
    or (2 * edge.to.y < level < 2 * edge.from.y and offset(edge, cell) < 0)
}

fn cuts(edge: Edge, cell: Cell) -> Bool {
  // The line misses the cell if the centre's offset is at least what any corner adds to it.
  margin = cell_steps * ((edge.to.x - edge.from.x).abs() + (edge.to.y - edge.from.y).abs())
  reaches_column(edge, cell.column)
    and reaches_row(edge, cell.row)
    and (edge.from == edge.to or offset(edge, cell).abs() < margin)
}
