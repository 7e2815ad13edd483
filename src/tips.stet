// Pushes the corners of a ring in steps outward, to points of another lattice. The ring may have
// bays.
import ./geometry { Point, cell_steps, corners_beside, turn }
import ./lattice { Lattice }

// A tip for each corner, or none where the corner is too sharp for one to be found.
pub fn beyond_corners(ring: [Point], lattice: Lattice) -> List<Point?> {
  List.filled_by(ring.size, i => {
    (before, after) = corners_beside(ring, i)
    tip_beyond(before, ring[i], after, lattice)
  })
}

// A point of the lattice near the corner b that's on the outer side of both its edges. The sharper
// the corner, the further off that is. This looks far enough for a wedge that's a cell wide.
fn tip_beyond(a: Point, b: Point, c: Point, lattice: Lattice) -> Point? {
  near = lattice.around(b.bounds())
  side = turn(a, b, c).sign()
  (east, north) = (side * (2 * b.x - a.x - c.x), side * (2 * b.y - a.y - c.y))
  length = max(max(east.abs(), north.abs()), 1)
  for distance in 0..2 * length.ceil_div(cell_steps) {
    centre = Point {
      x: near.west + east * distance / length,
      y: near.south + north * distance / length,
    }

    tips = centre.neighbourhood(2).filter_map(tip => {
      (tip, (try clearance(a, b, tip, lattice)) + (try clearance(b, c, tip, lattice)))
    })

    if tips.min_by(((_, added)) => added) is some((tip, _)) { return tip }
  }

  none
}

// A measure of the area between an edge in steps and a point of the lattice. It's none if the point
// is on the edge's inner side, or if the cells are so absurdly large that it overflows.
fn clearance(from: Point, to: Point, point: Point, lattice: Lattice) -> F64? {
  unit = lattice.cell / cell_steps
  across = try (lattice.x_of(point) - unit * from.x).checked_mul(to.y - from.y)
  along = try (lattice.y_of(point) - unit * from.y).checked_mul(to.x - from.x)
  if across >= along { F64(try across.checked_sub(along)) } else { none }
}
