// The old C module, in legacy/. It runs in a sandbox, and legacy.c joins it to this port.
import ./geometry { CornerLimit, Point, Polygons, cell_steps }
import ./limits { Limits, fits }
import ./marks { Marks }

pub port Legacy {
  trace(cells: [Bool], columns: Int, rows: Int, cell_size: Int) readonly -> Polygons
  convex_outline(ring: [Point], limit: Int) readonly -> List<Point>
}

// The polygons are the C module's own answers, for the patches that it traced in these marks.
pub spec fn has_drawn(polygons: Polygons, marks: Marks, limits: Limits) -> Bool {
  any traces: Polygons {
    has_traced(traces, marks) and has_fitted(polygons, traces, limits)
  }
}

pub spec fn has_traced(traces: Polygons, marks: Marks) -> Bool {
  any Legacy.trace(cells, columns, rows, cell_size) returned answer {
    cells == marks.cells
      and columns == marks.columns
      and rows == marks.rows
      and cell_size == cell_steps
      and answer == traces
  }
}

// It's the usual outline if that fits. Otherwise it's one at a lower limit that fits where the next
// one up doesn't, or else one polygon around everything.
pub spec fn has_fitted(polygons: Polygons, traces: Polygons, limits: Limits) -> Bool {
  (has_outlined(polygons, traces, limits.corners) and fits(polygons, limits))
    or (is_too_long(traces, limits.corners, limits) and any lower in 4..limits.corners {
      has_outlined(polygons, traces, lower)
        and fits(polygons, limits)
        and is_too_long(traces, lower + 1, limits)
    })
    or (is_too_long(traces, limits.corners, limits)
      and is_too_long(traces, min(limits.corners, 4), limits)
      and any Legacy.convex_outline(points, most) returned polygon {
        points == traces.flat_map(ring => ring)
          and most == min(limits.corners, limits.total else limits.corners)
          and polygons == [polygon]
      })
}

spec fn is_too_long(traces: Polygons, limit: Int, limits: Limits) -> Bool {
  any polygons: Polygons {
    has_outlined(polygons, traces, limit) and not fits(polygons, limits)
  }
}

pub spec fn has_outlined(polygons: Polygons, traces: Polygons, limit: Int) -> Bool {
  polygons.size == traces.size and every i in 0..traces.size {
    any Legacy.convex_outline(ring, most) returned polygon {
      ring == traces[i] and most == limit and polygon == polygons[i]
    }
  }
}

// Returns the outer boundary of each patch of marked cells, counterclockwise. Where two cells share
// only a corner, a boundary may pass that corner twice.
pub fn trace(marks: Marks) -> Polygons {
  Legacy.trace(marks.cells, marks.columns, marks.rows, cell_steps)
}

// The old method: the ring's convex hull, widened until it has few enough corners.
pub fn convex_outline(ring: [Point], limit: CornerLimit) -> List<Point> {
  Legacy.convex_outline(ring, limit)
}

// The old method's polygon for each trace.
pub fn convex_outlines(traces: Polygons, limit: CornerLimit) -> Polygons {
  claim has_outlined(result, traces, limit)

  traces.map(ring => convex_outline(ring, limit))
}

// The old outline: a polygon for each trace with as many corners as fit, or else one around all.
pub fn fitted_outlines(traces: Polygons, limits: Limits) -> Polygons {
  claim has_fitted(result, traces, limits)

  usual = convex_outlines(traces, limits.corners)
  if limits.check_fits(usual) { return usual }

  var low = min(limits.corners, 4), high = limits.corners
  var best = convex_outlines(traces, low)
  if not limits.check_fits(best) {
    return [convex_outline(traces.flat_map(ring => ring), limits.for_one_polygon())]
  }

  // The C module drops corners in the same order whatever its limit, so a lower one never has more.
  while high - low > 1 {
    invariant has_outlined(best, traces, low) and fits(best, limits)
    invariant is_too_long(traces, high, limits) and is_too_long(traces, limits.corners, limits)
    invariant 4 <= low < high <= limits.corners or low == limits.corners
    invariant high <= limits.corners

    middle = low + (high - low) / 2
    polygons = convex_outlines(traces, middle)
    if limits.check_fits(polygons) {
      best = polygons
      low = middle
    } else {
      high = middle
    }
  }

  best
}
