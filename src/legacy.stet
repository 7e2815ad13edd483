// The old C module, in legacy/. It runs in a sandbox, and legacy.c joins it to this port.
import ./geometry { CornerLimit, Point, cell_steps }
import ./marks { Marks }

pub port Legacy {
  trace(cells: [Bool], columns: Int, rows: Int, cell_size: Int) readonly -> List<List<Point>>
  convex_outline(ring: [Point], limit: Int) readonly -> List<Point>
}

// The polygons are the C module's own answers: one for each patch that it traced in these marks.
pub spec fn has_drawn(polygons: [List<Point>], marks: Marks, limit: CornerLimit) -> Bool {
  any Legacy.trace(cells, columns, rows, cell_size) returned traces {
    cells == marks.cells
      and columns == marks.columns
      and rows == marks.rows
      and cell_size == cell_steps
      and has_outlined(polygons, traces, limit)
  }
}

pub spec fn has_outlined(
  polygons: [List<Point>],
  traces: [List<Point>],
  limit: CornerLimit,
) -> Bool {
  polygons.size == traces.size and every i in 0..traces.size {
    any Legacy.convex_outline(ring, most) returned polygon {
      ring == traces[i] and most == limit and polygon == polygons[i]
    }
  }
}

// Returns the outer boundary of each patch of marked cells, counterclockwise. Where two cells share
// only a corner, a boundary may pass that corner twice.
pub fn trace(marks: Marks) -> List<List<Point>> {
  Legacy.trace(marks.cells, marks.columns, marks.rows, cell_steps)
}

// The old method: the ring's convex hull, widened until it has few enough corners.
pub fn convex_outline(ring: [Point], limit: CornerLimit) -> List<Point> {
  Legacy.convex_outline(ring, limit)
}

// The old method's polygon for each trace.
pub fn convex_outlines(traces: [List<Point>], limit: CornerLimit) -> List<List<Point>> {
  claim has_outlined(result, traces, limit)

  traces.map(ring => convex_outline(ring, limit))
}
