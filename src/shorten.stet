// Moves an outline's corners to coordinates with few decimals. An outline is returned as it was
// drawn if it needs no change, or if none is found. In that case it goes on to fail the check.
import ./frame { Frame, Measure, last_place }
import ./geometry { Bounds, Edge, Point, cell_steps, ring_bounds }
import ./lattice { Lattice, Outline }
import ./legacy
import ./limits { DecimalLimit }
import ./marks { grid_bounds }

type Polygons = List<List<Point>>

pub spec fn is_unchanged_if_short(
  outline: Outline,
  drawn: Polygons,
  frame: Frame,
  limit: DecimalLimit?,
) -> Bool {
  not frame.has_short_corners(Outline { rings: drawn }, limit)
    or outline == Outline { rings: drawn }
}

// The old outline. The C module wraps each polygon in one with no more corners, from the short
// coordinates around its own, so it stays convex. It may go beyond the grid.
pub fn convex(drawn: Polygons, frame: Frame, limit: DecimalLimit?) -> Outline {
  claim is_unchanged_if_short(result, drawn, frame, limit)

  usual = Outline { rings: drawn }
  decimals = limit else return usual
  if not frame.has_long_corner(usual, limit) { return usual }

  var reach = grid_bounds(frame.columns, frame.rows)
  for ring in drawn { reach = reach.around(ring_bounds(ring)) }
  lattice = decimal_lattice(frame, reach, decimals, last_place(decimals)) else return usual
  rings = drawn.map(ring => {
    points = ring.flat_map(point => lattice.around(point.bounds()).corners())
    legacy.convex_outline(points, ring.size)
  })

  Outline { rings, lattice }
}

// Both leave room for a polygon that grows to ten times its size: the first within a Coordinate,
// and the second within the i128 in which the checks multiply a distance by a number of steps.
const most_steps = 25_000_000
const largest_product = i128(10.pow(18)) * 10.pow(17)

// The finest lattice, from `finest` up by tens, that can span `reach`. Its point (0, 0) is the
// first one on the grid that has short coordinates. There's none only if `reach` is absurdly large.
fn decimal_lattice(
  frame: Frame,
  reach: Bounds,
  decimals: DecimalLimit,
  finest: Measure,
) -> Lattice? {
  furthest = max(max(reach.east, reach.north), -min(reach.west, reach.south))
  length = frame.cell_size / cell_steps * furthest
  var step = finest
  while length / step > most_steps or length / step + 1 > largest_product / (length + step) {
    if length + step > largest_product { return none }
    step *= 10
  }

  unit = max(step, last_place(decimals))
  Lattice {
    west: (-frame.west).floor_mod(unit),
    south: (-frame.south).floor_mod(unit),
    step,
    cell: frame.cell_size,
  }
}
