// Counts the people whom a warning reaches needlessly: those who live outside the marked cells.
import ./geometry { Edge, Point }
import ./marks { Marks, Side }
import ./people { People }
import ./raster

pub type Census {
  columns: Side,
  rows: Side,
  // For each cell, the people in the unmarked cells up to and including it.
  running_totals: List<People>,
}

pub fn Census.new(marks: Marks, take population: List<People>) -> Census {
  require population.size == marks.cells.size

  var total: People = 0
  for index, edit people in population {
    if not marks.cells[index] { total += people }
    people = total
  }

  Census { columns: marks.columns, rows: marks.rows, running_totals: population }
}

fn Census.total_before(self, index: Int) -> People {
  if index == 0 { 0 } else { @running_totals[index - 1] }
}

// Counts the people in unmarked cells whose centres are in a polygon or on its edge. Someone who is
// in several polygons counts once.
pub fn Census.needlessly_warned(self, polygons: [List<Point>]) -> People {
  var ranges = List<(Int, Int)>()
  for ring in polygons {
    for span in raster.spans(ring, @columns, @rows) {
      ranges.push((span.row * @columns + span.start, span.row * @columns + span.end))
    }
  }

  ranges.sort()
  var total: People = 0, counted_to = 0
  for (start, end) in ranges {
    if end <= counted_to { continue }
    total += @total_before(end) - @total_before(max(start, counted_to))
    counted_to = end
  }

  total
}

// Estimates the people in unmarked cells due west of an edge, as if each cell's were spread evenly
// across it. It's negative for an edge that runs south, so that adding up a counterclockwise ring's
// edges gives the people inside.
pub fn Census.west_of(self, edge: Edge) -> F64 {
  var units = 0.0
  raster.each_crossing(edge, @rows, (row, numerator, denominator) => {
    // Nobody is known to live beyond the grid.
    across = (F64(numerator) / F64(denominator) + 0.5).clamp(0.0, F64(@columns))
    column = across.to_int_clamped(0, @columns - 1)
    index = row * @columns + column
    before = @total_before(index)
    units += F64((before - @total_before(row * @columns)).units)
      + (across - F64(column)) * F64((@running_totals[index] - before).units)
  })

  (if edge.from.y < edge.to.y { units } else { -units }) / 1000.0
}
