// Wraps a convex polygon that's given in steps in one on another lattice, with no more corners.
import ./geometry { Point, hull, ring_area }
import ./lattice { Lattice }
import ./legacy
import ./tips

// The C module only looks a few points away for a tip. At a sharp corner it may find none, and then
// widens the polygon elsewhere. So each corner is also pushed outward, and the smaller result wins.
pub fn wrapped(ring: [Point], lattice: Lattice) -> List<Point> {
  points = ring.flat_map(point => lattice.around(point.bounds()).corners())
  reduced = legacy.convex_outline(points, ring.size)
  found = tips.beyond_corners(ring, lattice).filter_map(tip => tip)
  if found.size < ring.size { return reduced }

  // Whichever way a corner is furthest out, its tip is at least as far, so this holds the ring.
  pushed = hull(found)
  if ring_area(pushed) < ring_area(reduced) { pushed } else { reduced }
}
