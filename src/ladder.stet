// The best polygon that's known around one ring for each number of corners, and what each costs.
import ./census { Census }
import ./geometry { CornerLimit, Point, Polygons, hull, ring_bounds }
import ./legacy
import ./price
import ./search { Search }

pub data Rung { ring: List<Point>, cost: F64 }

// From the fewest corners up, with each rung cheaper than the last.
pub type Ladder = List<Rung>

// Every rung holds the ring, is on the grid and is within the limit. From four up, there's a rung.
pub fn around(ring: [Point], limit: CornerLimit, census: Census) -> Ladder {
  (bounds, convex) = (ring_bounds(ring), hull(ring))
  var rings: Polygons = [bounds.corners()]

  // With few corners the search does better from the hull, and it can't always reach a triangle.
  rings.append(passed_through(ring, limit, census))
  if convex.size < ring.size { rings.append(passed_through(convex, limit, census)) }
  rings.push(legacy.convex_outline(convex, 3))

  grid = census.grid()
  rings.retain(each => each.size <= limit and each.all(point => grid.has(point)))
  costs = price.of_polygons(rings, census)
  var rungs = List.filled_by(rings.size, i => Rung { ring: rings[i], cost: costs[i] })
  rungs.sort_by(rung => (rung.ring.size, rung.cost))

  var ladder = List<Rung>()
  for rung in take rungs {
    if ladder.last() is some(below) and below.cost <= rung.cost { continue }
    ladder.push(rung)
  }

  ladder
}

// The rings that the search passes through, from the limit down. It skips some of the sizes above
// 64, where one corner matters little. As in simplify.stet, a search that the grid hems in is made
// again within the ring's bounds, but here the rings of both are kept.
fn passed_through(ring: [Point], limit: CornerLimit, census: Census) -> Polygons {
  var found = Polygons()
  for room in [census.grid(), ring_bounds(ring)] {
    var search = Search(ring, room, census, area_weight: price.fitted_area_weight), most = limit
    while most >= 3 {
      search.reduce(most, census)
      if search.size > most { break }
      found.push(search.points())
      most = search.size - search.size.ceil_div(64)
    }

    if not search.was_hemmed_in { break }
  }

  found
}

// The least that a ladder costs if each corner costs `rate` too. One with no rungs costs more than
// any other.
pub fn cost_at(ladder: Ladder, rate: F64) -> F64 {
  costs = ladder.map(rung => rung.cost + rate * F64(rung.ring.size))
  costs.min_by(cost => cost) else F64.max_value() / 4.0
}
