// The old C module, in legacy/. It runs in a sandbox, and legacy.c joins it to this port.
import ./geometry { CornerLimit, Point, cell_steps }
import ./marks { Marks }

pub port Legacy {
  trace(cells: [Bool], columns: Int, rows: Int, cell_size: Int) readonly -> List<List<Point>>
  convex_outline(ring: [Point], limit: Int) readonly -> List<Point>
}

// Returns the outer boundary of each patch of marked cells, counterclockwise. Where two cells share
// only a corner, a boundary may pass that corner twice.
pub fn trace(marks: Marks) -> List<List<Point>> {
  Legacy.trace(marks.cells, marks.columns, marks.rows, cell_steps)
}

// The old method: the ring's convex hull, widened until it has few enough corners.
pub fn convex_outline(ring: [Point], limit: CornerLimit) -> List<Point> {
  Legacy.convex_outline(ring, limit)
}
