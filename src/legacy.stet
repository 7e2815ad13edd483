// The old C module, in legacy/. It runs in a sandbox, and legacy.c joins it to this port.
import ./geometry { Point, cell_steps }
import ./marks { Marks }

pub port Legacy {
  trace(cells: [Bool], columns: Int, rows: Int, cell_size: Int) readonly -> List<List<Point>>
}

// Returns the outer boundary of each patch of marked cells, counterclockwise. Where two cells share
// only a corner, a boundary may pass that corner twice.
pub fn trace(marks: Marks) -> List<List<Point>> {
  Legacy.trace(marks.cells, marks.columns, marks.rows, cell_steps)
}
