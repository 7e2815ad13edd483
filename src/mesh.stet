// The points with short coordinates that an outline's corners may move to.
import ./frame { Frame, Measure, last_place }
import ./geometry { Bounds, Point, cell_steps, corners_beside }
import ./lattice { Lattice }
import ./limits { DecimalLimit }
import ./marks { grid_bounds }
import ./tips

// The points of a lattice, within `room`, whose coordinates are multiples of `pitch`. The points
// between them give the cells' sides closely enough for a search, with no wide arithmetic.
pub data Mesh { lattice: Lattice, pitch: Int, room: Bounds } where pitch > 0

// The smallest rectangle on the mesh, perhaps beyond the room, that holds one given in steps.
pub fn Mesh.around(self, bounds: Bounds) -> Bounds {
  fine = @lattice.around(bounds)
  Bounds {
    west: fine.west.floor_div(@pitch) * @pitch,
    south: fine.south.floor_div(@pitch) * @pitch,
    east: fine.east.ceil_div(@pitch) * @pitch,
    north: fine.north.ceil_div(@pitch) * @pitch,
  }
}

// The mesh's nearest point to a place on its lattice, which may be too far off to be a Point.
pub fn Mesh.nearest(self, x: Int, y: Int) -> Point {
  Point {
    x: ((x + @pitch / 2).floor_div(@pitch) * @pitch).clamp(@room.west, @room.east),
    y: ((y + @pitch / 2).floor_div(@pitch) * @pitch).clamp(@room.south, @room.north),
  }
}

// Rounds each corner of a ring in steps toward the side that it faces.
pub fn Mesh.round_outward(self, ring: [Point]) -> List<Point> {
  List.filled_by(ring.size, i => {
    (before, after) = corners_beside(ring, i)
    around = @around(ring[i].bounds())
    x = if after.y > before.y { around.east } else { around.west }
    y = if after.x > before.x { around.south } else { around.north }
    @nearest(x, y)
  })
}

// Rounding can take one side of a thin neck through the other. This puts each corner on the outer
// side of both its edges, so that none moves inward, but a sharp one may have a long way to go.
pub fn Mesh.push_outward(self, ring: [Point]) -> List<Point> {
  var corners = @round_outward(ring)
  points = Lattice { ..@lattice, step: @lattice.step * @pitch }
  for i, found in tips.beyond_corners(ring, points) {
    if found is some(tip) { corners[i] = @nearest(tip.x * @pitch, tip.y * @pitch) }
  }

  corners
}

// The short points on the grid, if there are some on every side of the marks. Failing that, it has
// those less than half a cell beyond the grid too.
pub fn Mesh.for_marks(marked: Bounds, frame: Frame, decimals: DecimalLimit) -> Mesh? {
  // A polygon needs two short coordinates each way, within the grid and half a cell on either side.
  // Those that are further apart can't serve, and a mesh of them might not fit in a Coordinate.
  if last_place(decimals) > frame.cell_size * (min(frame.columns, frame.rows) + 1) { return none }

  under_half_a_cell = (frame.cell_size - 1) / 2
  Mesh.within(0, marked, frame, decimals)
    else Mesh.within(under_half_a_cell, marked, frame, decimals)
}

// A mesh that goes at most `margin` beyond the grid, and has points on every side of the marks.
fn Mesh.within(margin: Measure, marked: Bounds, frame: Frame, decimals: DecimalLimit) -> Mesh? {
  // Each try has the spacing of its mesh, and its lattice's finest step. On a large grid the first
  // skips some short points, perhaps those on the grid's far sides, which one of whole cells has.
  unit = last_place(decimals)
  var tries: List<(Measure, Measure)> = [(unit, 1)]
  if frame.cell_size % unit == 0 { tries.push((frame.cell_size, frame.cell_size / 100)) }
  for (spacing, finest) in tries {
    lattice = try decimal_lattice(frame, grid_bounds(frame.columns, frame.rows), decimals, finest)
    pitch = Int(max(spacing / lattice.step, 1))
    mesh = Mesh { lattice, pitch, room: room_within(margin, frame, lattice, pitch) }
    if mesh.around(marked).corners().all(point => mesh.room.has(point)) { return mesh }
  }

  none
}

// The bounds of a mesh's points that are at most `margin` beyond the grid.
fn room_within(margin: Measure, frame: Frame, lattice: Lattice, pitch: Int) -> Bounds {
  spacing = lattice.step * pitch
  Bounds {
    west: -pitch * Int((margin + lattice.west) / spacing),
    south: -pitch * Int((margin + lattice.south) / spacing),
    east: pitch * Int((frame.cell_size * frame.columns + margin - lattice.west).floor_div(spacing)),
    north: pitch * Int((frame.cell_size * frame.rows + margin - lattice.south).floor_div(spacing)),
  }
}

// Both leave room for a polygon that grows to ten times its size: the first within a Coordinate,
// and the second within the i128 in which the checks multiply a distance by a number of steps.
const most_steps = 25_000_000
const largest_product = i128(10.pow(18)) * 10.pow(17)

// The finest lattice, from `finest` up by tens, that can span `reach`. Its point (0, 0) is the
// first short one from the grid's south-west corner. There's none only if `reach` is absurdly
// large.
pub fn decimal_lattice(
  frame: Frame,
  reach: Bounds,
  decimals: DecimalLimit,
  finest: Measure,
) -> Lattice? {
  furthest = max(max(reach.east, reach.north), -min(reach.west, reach.south))
  length = frame.cell_size / cell_steps * furthest
  var step = finest
  while length / step > most_steps or length / step + 1 > largest_product / (length + step) {
    if length + step > largest_product { return none }
    step *= 10
  }

  unit = last_place(decimals)
  Lattice {
    west: (-frame.west).floor_mod(unit),
    south: (-frame.south).floor_mod(unit),
    step,
    cell: frame.cell_size,
  }
}
