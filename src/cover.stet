// The check that every marked cell lies wholly inside one polygon.
part proofs/cover

import ./geometry { Edge, Point, Polygons, boundary, edge_at, ring_area }
import ./lattice { Lattice, first_line_from, steps }
import ./marks { Cell, Index, Marks, Side, cell_at }
import ./proofs/averages { average_is_between }
import ./raster { Course, Span, crosses_ray }

// A place on an edge, part / whole of the way along it.
pub spec data Place { part: Int, whole: Int }

// That place on the edge is within the cell, and not just on its border.
pub spec fn is_within(edge: Edge, lattice: Lattice, at: Place, cell: Cell) -> Bool {
  (from, to) = (lattice.spot(edge.from), lattice.spot(edge.to))
  x = from.x * (at.whole - at.part) + to.x * at.part
  y = from.y * (at.whole - at.part) + to.y * at.part
  0 <= at.part <= at.whole
    and cell.column * lattice.cell * at.whole < x < (cell.column + 1) * lattice.cell * at.whole
    and cell.row * lattice.cell * at.whole < y < (cell.row + 1) * lattice.cell * at.whole
}

// The cell's centre is inside, by the even-odd rule, and no part of the boundary is within the
// cell.
pub spec fn encloses(edges: [Edge], lattice: Lattice, cell: Cell) -> Bool {
  edges.count(edge => crosses_ray(edge, lattice, cell)) % 2 == 1 and every edge in edges {
    every at: Place { not is_within(edge, lattice, at, cell) }
  }
}

pub spec fn is_covered(polygons: Polygons, lattice: Lattice, cell: Cell) -> Bool {
  any ring in polygons { encloses(boundary(ring), lattice, cell) }
}

pub spec fn leaves_nobody_out(polygons: Polygons, lattice: Lattice, marks: Marks) -> Bool {
  every index, is_marked in marks.cells {
    if is_marked { is_covered(polygons, lattice, cell_at(marks, index)) }
  }
}

// Returns a marked cell that isn't wholly inside any one of the polygons, if there is one.
pub fn first_left_out(polygons: Polygons, marks: Marks, lattice: Lattice = steps) -> Cell? {
  claim (result is none) == leaves_nobody_out(polygons, lattice, marks)
  claim if result is some(cell) { marks.has(cell) and not is_covered(polygons, lattice, cell) }

  var waiting = copy marks.cells
  for at, ring in polygons {
    invariant are_waiting(waiting, polygons[..at], lattice, marks)

    _ = cross_off(ring, lattice, marks, edit waiting)
  }

  index = try waiting.find(true)
  Cell { column: index % marks.columns, row: index / marks.columns }
}

// Returns the polygons from the largest down, without those whose marked cells are all inside
// larger ones. A widened outline often swallows the specks along its shore.
pub fn without_spares(polygons: Polygons, marks: Marks, lattice: Lattice = steps) -> Polygons {
  claim every ring in result { polygons.has(ring) }
  claim if leaves_nobody_out(polygons, lattice, marks) { leaves_nobody_out(result, lattice, marks) }

  var waiting = copy marks.cells, needed = Polygons()
  by_size = polygons.sorted_by(each => -ring_area(each))
  for at, ring in by_size {
    invariant are_waiting(waiting, by_size[..at], lattice, marks)
    invariant are_waiting(waiting, needed, lattice, marks)

    if cross_off(ring, lattice, marks, edit waiting) { needed.push(ring) }
  }

  needed
}

// Crosses off the waiting cells that are wholly inside the ring, and returns whether it found any.
fn cross_off(ring: [Point], lattice: Lattice, marks: Marks, edit waiting: [Bool]) -> Bool {
  require waiting.size == marks.cells.size
  claim every i, was_waiting in old waiting {
    waiting[i] == (was_waiting and not encloses(boundary(ring), lattice, cell_at(marks, i)))
  }

  claim result or waiting == old waiting

  var has_found = false
  spans = held_spans(ring, marks.columns, marks.rows, lattice)
  for at, span in spans {
    invariant are_crossed_off(old waiting, waiting, spans[..at], marks)

    spec earlier = waiting
    for column in span.start..span.end {
      invariant are_crossed_off(earlier, waiting, [Span { ..span, end: column }], marks)

      index = marks.index_of(Cell { column, row: span.row })
      if waiting[index] {
        waiting[index] = false
        has_found = true
      }
    }
  }

  has_found
}

// Returns the grid's cells that are wholly inside the ring.
pub fn held_spans(
  ring: [Point],
  columns: Side,
  rows: Side,
  lattice: Lattice = steps,
) -> List<Span> {
  claim every span in result { span.row < rows and 0 <= span.start < span.end <= columns }
  claim every cell: Cell {
    if cell.column < columns and cell.row < rows {
      result.any(span => span.has(cell)) == encloses(boundary(ring), lattice, cell)
    }
  }

  spec edges = boundary(ring)
  reaches = List.filled_by(ring.size, i => Reach(edge_at(ring, i), lattice))
  prove every cell: Cell {
    reaches.any(reach => reach.cuts(cell)) == is_cut(edges, lattice, cell)
  } by {
    prove every i in 0..ring.size { reaches[i].cuts(cell) == cuts(edges[i], lattice, cell) }
  }

  var held = List<Span>(), ranges = List<(Int, Int)>()

  // A cell can only be wholly inside if its centre is, so the spans say where to look.
  spans = raster.spans(ring, columns, rows, lattice)
  for at, span in spans {
    invariant every cell: Cell {
      held.any(each => each.has(cell))
        == (spans[..at].any(each => each.has(cell)) and not is_cut(edges, lattice, cell))
    }

    find_cuts(edit ranges, reaches, span.row)
    add_uncut(edit held, span, ranges)
  }

  prove every cell: Cell {
    encloses(edges, lattice, cell)
      == (raster.covers_centre(edges, lattice, cell) and not is_cut(edges, lattice, cell))
  } by {
    uncut_cells_go_by_their_centres(edges, lattice, cell)
  }

  held
}

// Replaces the ranges with those of the columns in which the edges cut a row's cells.
fn find_cuts(edit ranges: List<(Int, Int)>, reaches: [Reach], row: Index) {
  claim ranges.is_sorted()
  claim every cell: Cell {
    if cell.row == row {
      is_in(ranges, cell.column) == reaches.any(reach => reach.cuts(cell))
    }
  }

  ranges.clear()
  for reach in reaches {
    if reach.rows.0 <= row < reach.rows.1 { ranges.push(reach.cut_columns(row)) }
  }

  ranges.sort()
}

// Adds the parts of the span that are in none of the ranges of columns.
fn add_uncut(edit held: List<Span>, span: Span, ranges: [(Int, Int)]) {
  proved require ranges.is_sorted()
  claim every each in held {
    (old held).has(each)
      or (each.row == span.row and span.start <= each.start < each.end <= span.end)
  }

  claim every cell: Cell {
    held.any(each => each.has(cell))
      == ((old held).any(each => each.has(cell))
        or (span.has(cell) and not is_in(ranges, cell.column)))
  }

  var start = span.start
  for at, (first, end) in ranges {
    invariant start >= span.start and every (from, to) in ranges[..at] { to <= max(from, start) }

    invariant every cell: Cell {
      held.any(each => each.has(cell))
        == ((old held).any(each => each.has(cell))
          or (span.has(cell) and cell.column < start and not is_in(ranges, cell.column)))
    }

    if first >= end { continue }
    if start < min(first, span.end) { held.push(Span { ..span, start, end: min(first, span.end) }) }
    start = max(start, end)
  }

  if start < span.end { held.push(Span { ..span, start }) }
}

// An edge, with the rows and the columns whose insides it reaches.
data Reach { rows: (Int, Int), columns: (Int, Int), course: Course?, margin: i128 }
  where course is not some(line) or line.per_column > 0

fn Reach.new(edge: Edge, lattice: Lattice) -> Reach {
  claim every cell: Cell { result.cuts(cell) == cuts(edge, lattice, cell) }

  (run, rise) = (edge.to.x - edge.from.x, edge.to.y - edge.from.y)
  reach = Reach {
    rows: lines_between(lattice.y_of(edge.from), lattice.y_of(edge.to), lattice.cell),
    columns: lines_between(lattice.x_of(edge.from), lattice.x_of(edge.to), lattice.cell),
    course: if run == 0 or rise == 0 { none } else { Course(edge, lattice) },
    margin: lattice.cell * (run.abs() + rise.abs()),
  }

  prove every cell: Cell { reach.cuts(cell) == cuts(edge, lattice, cell) } by {
    if reach.course is some(course) {
      course_gives_the_offset(course, edge, lattice, cell)
    } else {
      straight_edge_cuts(edge, lattice, cell)
    }
  }

  reach
}

fn lines_between(from: i128, to: i128, cell: i128) -> (Int, Int) {
  require cell > 0
  claim every line: Index {
    (result.0 <= line < result.1)
      == (min(from, to) < (line + 1) * cell and max(from, to) > line * cell)
  }

  (first_line_from(min(from, to) - cell + 1, cell), first_line_from(max(from, to), cell))
}

// The columns in which the edge cuts the cells of a row that it reaches.
fn Reach.cut_columns(self, row: Index) -> (Int, Int) {
  proved require @rows.0 <= row < @rows.1
  claim every cell: Cell {
    if cell.row == row { (result.0 <= cell.column < result.1) == @cuts(cell) }
  }

  course = @course else return @columns
  (
    max(@columns.0, first_line_from(course.at_row(row) - @margin + 1, course.per_column)),
    min(@columns.1, first_line_from(course.at_row(row) + @margin, course.per_column)),
  )
}
