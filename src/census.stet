// Counts the people whom a warning reaches needlessly: those who live outside the marked cells.
import ./geometry { Point }
import ./marks { Marks, Side }
import ./people { People }
import ./raster

pub type Census {
  columns: Side,
  rows: Side,
  // For each cell, the people in the unmarked cells up to and including it.
  running_totals: List<People>,
}

pub fn Census.new(marks: Marks, take population: List<People>) -> Census {
  require population.size == marks.cells.size

  var total: People = 0
  for index, edit people in population {
    if not marks.cells[index] { total += people }
    people = total
  }

  Census { columns: marks.columns, rows: marks.rows, running_totals: population }
}

fn Census.total_before(self, index: Int) -> People {
  if index == 0 { 0 } else { @running_totals[index - 1] }
}

// Counts the people in unmarked cells whose centres are in a polygon or on its edge. Someone who is
// in several polygons counts once.
pub fn Census.needlessly_warned(self, polygons: [List<Point>]) -> People {
  var ranges = List<(Int, Int)>()
  for ring in polygons {
    for span in raster.spans(ring, @columns, @rows) {
      ranges.push((span.row * @columns + span.start, span.row * @columns + span.end))
    }
  }

  ranges.sort()
  var total: People = 0, counted_to = 0
  for (start, end) in ranges {
    if end <= counted_to { continue }
    total += @total_before(end) - @total_before(max(start, counted_to))
    counted_to = end
  }

  total
}
