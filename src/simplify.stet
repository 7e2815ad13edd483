// Brings one ring down to a limit on its corners. The search is greedy, so after a first one on the
// whole grid, these are tried in turn:
// 1. If the grid's side got in its way, there's another search within the ring's own bounds.
// 2. If no search reached the limit, the ring gets its bounding rectangle.
// 3. For a whole patch only, the last changes are made again with cheaper joins.
//
// The result holds the ring, and is on the grid. It may be over a limit of three, since the changes
// can run out first, as they do for a rectangle.
import ./census { Census }
import ./geometry { CornerLimit, Point, Polygons, ring_area, ring_bounds }
import ./people { People }
import ./price
import ./search { Search }

// This is for a piece of a cut patch, a hull, or a ring that's already been drawn or joined.
// `inland` has the corners of any large interiors.
pub fn simplified_ring(
  ring: [Point],
  limit: CornerLimit,
  census: Census,
  inland: Set<Point> = Set(),
) -> List<Point> {
  claim limit == 3 or result.size <= limit

  finish(Search(ring, census.grid(), census, inland), ring, limit, census, inland)
}

// This is for the trace of a whole patch, and takes more care of its bays.
pub fn simplified_patch(trace: [Point], limit: CornerLimit, census: Census) -> List<Point> {
  claim limit == 3 or result.size <= limit

  var search = Search(trace, census.grid(), census)
  search.reduce(2 * min(limit, trace.size), census)
  detailed = search.points()
  usual = finish(search, trace, limit, census, Set())
  retry_with_cheaper_joins(detailed, usual, limit, census) else usual
}

// Takes a search of this ring on to the limit, and then makes tries 1 and 2.
fn finish(
  take search: Search,
  ring: [Point],
  limit: CornerLimit,
  census: Census,
  inland: Set<Point>,
) -> List<Point> {
  claim limit == 3 or result.size <= limit

  (first, was_hemmed_in) = run_out(search, limit, census)
  if first.size <= limit and not was_hemmed_in { return first }

  // A ring that grows into a narrow margin meets the grid's side at a point, and can lose neither
  // edge there. One that's held to its own bounds lies flat along them, and may do better.
  bounds = ring_bounds(ring)
  var tries: Polygons = [first]
  if was_hemmed_in and bounds != census.grid() {
    (second, _) = run_out(Search(ring, bounds, census, inland), limit, census)
    tries.push(second)
  }

  tries.retain(each => each.size <= limit)
  if tries.min_by(each => census.needlessly_warned([each])) is some(best) { return best }
  if limit > 3 { bounds.corners() } else { first }
}

// The search's ring at the limit, and whether it was hemmed in. This frees the search's memory.
fn run_out(take search: Search, limit: CornerLimit, census: Census) -> (List<Point>, Bool) {
  search.reduce(limit, census)
  (search.points(), search.was_hemmed_in)
}

// The search shuns joins, so on a smooth shore it may fill a bay where a join would cost less. This
// starts again from the ring as it was at twice the limit, and returns the first that beats
// `usual`.
fn retry_with_cheaper_joins(
  detailed: [Point],
  usual: List<Point>,
  limit: CornerLimit,
  census: Census,
) -> List<Point>? {
  claim if result is some(ring) { ring.size <= limit }

  if ring_area(usual) - ring_area(detailed) < price.retried_area { return none }
  for weight in price.retried_join_weights {
    (other, _) =
      run_out(Search(detailed, census.grid(), census, join_weight: weight), limit, census)
    if other.size <= limit and waste(other, census) < waste(usual, census) { return other }
  }

  none
}

// Area breaks ties, so that a bay is kept where nobody lives too.
fn waste(ring: List<Point>, census: Census) -> (People, F64) {
  (census.needlessly_warned([ring]), ring_area(ring))
}
