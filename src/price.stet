// What it costs to add ground to one patch's outline, counted in people.
//
// It's the people who live on that ground, plus a charge for its area. Without that charge a bay of
// open water would be free to fill, and would go before the smallest notch on land.
import ./census { Census }
import ./geometry { Bounds, Edge, Point, Polygons, cell_steps, edge_at, ring_area }

// A cell's area as `turn` gives it.
const cell_area = F64(2 * cell_steps * cell_steps)

// Joining two edges makes a point that later edges have to clear, so it costs more in the end than
// the ground that it adds. On 40 generated coasts, this weight warned a fifth fewer people
// needlessly than a weight of 1 did, with 8 to 20 corners. From 3 to 5 did about as well.
pub const join_weight = 5.0

// Few edges come after a search's last changes, so these weights are tried for those too, with the
// kindest to bays first. That's only worth its time if the changes added this much area.
pub const retried_join_weights = [0.5, 1.0]
pub const retried_area = 75.0 * cell_area

// A cut is made for the sake of a large interior, so a change along its side costs more than one on
// the outer shore. With a weight of 1, a small island with a thick shore could lose a third of its
// interior at 20 corners. On 1,300 round islands, this weight also warned 5% fewer people in all.
pub const interior_weight = 4.0

// When an outline is made to fit, people count for more than keeping an empty bay. With this weight
// on the charge for area, 126 broken shores in two polygons warned 8% fewer people than with 1.
pub const fitted_area_weight = 0.05

// Where nobody lives, area alone decides.
const least_density = 0.001

// The charge for one unit of `turn`'s area. It's the average density of the ground around the ring,
// within its bounds, so that area and people weigh about the same in a city and in the hills.
pub fn area_price(ring: [Point], bounds: Bounds, census: Census) -> F64 {
  upright = [bounds.east, bounds.west].map(x => Edge {
    from: Point { x, y: bounds.south },
    to: Point { x, y: bounds.north },
  })

  var people = census.west_of(upright[0]) - census.west_of(upright[1])
  for i in 0..ring.size { people -= census.west_of(edge_at(ring, i)) }

  area = 2.0 * F64(bounds.east - bounds.west) * F64(bounds.north - bounds.south) - ring_area(ring)
  max(people / max(area, cell_area), least_density / cell_area)
}

// An edge's share of the cost of the ground inside a counterclockwise ring, where people decide and
// area only breaks ties.
fn of_edge(edge: Edge, census: Census) -> F64 {
  area = F64((edge.from.x + edge.to.x) * (edge.to.y - edge.from.y))
  census.west_of(edge) + least_density * area / cell_area
}

// The share of the edges that lead from the path's first point to its last.
pub fn of_path(path: [Point], census: Census) -> F64 {
  plus_edges(0.0, path, path.size - 1, edge => of_edge(edge, census))
}

pub fn of_polygon(ring: [Point], census: Census) -> F64 {
  plus_edges(of_corners(ring), ring, ring.size, edge => of_edge(edge, census))
}

// The same for polygons that share most of their edges.
pub fn of_polygons(rings: Polygons, census: Census) -> List<F64> {
  var known = Map<Edge, F64>()
  rings.map(ring => plus_edges(of_corners(ring), ring, ring.size, edge => {
    known.get_or_insert_by(edge, () => of_edge(edge, census))
  }))
}

// A corner has to spare somebody, or a cell of empty ground, to be worth having.
fn of_corners(ring: [Point]) -> F64 { least_density * F64(ring.size) }

// Adds the costs of the first `count` edges to `base`.
fn plus_edges(base: F64, points: [Point], count: Int, cost_of: fn(Edge) -> F64) -> F64 {
  var cost = base
  for i in 0..count { cost += cost_of(edge_at(points, i)) }
  cost
}
