// Joins two rings into one, by a thin neck across the gap where it's cheapest.
import ./census { Census }
import ./geometry { Edge, Point, cell_steps, edge_at, edges_of, hull, turn }
import ./price
import ./union

// Returns a simple ring that holds both. It's their convex hull if no closer one is found.
pub fn join(one: List<Point>, other: List<Point>, census: Census) -> List<Point> {
  if union.do_meet(one, other) and union.outer_boundary([one, other]) is some(ring) { return ring }

  gap = cheapest_gap(one, other, census)
  ends = [gap.from, gap.to]
    .flat_map(end => end.neighbourhood(2))
    .filter(point => holds(one, point) or holds(other, point))
  neck = hull(ends)
  if neck.size >= 3 {
    if union.outer_boundary([one, other, neck]) is some(ring)
        and holds(ring, one[0])
        and holds(ring, other[0]) {
      return ring
    }
  }

  hull(one + other)
}

// Whether the point is inside the ring or on it.
fn holds(ring: [Point], point: Point) -> Bool {
  var is_inside = false
  for i in 0..ring.size {
    edge = edge_at(ring, i)
    side = turn(edge.from, edge.to, point)
    if side == 0 and edge.bounds().has(point) { return true }
    if (edge.from.y <= point.y < edge.to.y and side > 0)
        or (edge.to.y <= point.y < edge.from.y and side < 0) {
      is_inside = not is_inside
    }
  }

  is_inside
}

// Only about this many of a ring's corners are tried as the end of a neck.
const tried_corners = 64

// The cheapest of the lines from a corner of either ring to the nearest point of the other.
fn cheapest_gap(one: [Point], other: [Point], census: Census) -> Edge {
  gaps = gaps_from(one, other) + gaps_from(other, one)
  gaps.min_by(gap => strip_cost(gap, census)) else panic("a ring has corners")
}

fn gaps_from(ring: [Point], target: [Point]) -> List<Edge> {
  edges = edges_of(target)
  ring.chunks(ring.size.ceil_div(tried_corners)).map(corners => {
    from = corners[0]
    nearest = edges.min_by(edge => squared_length(from, nearest_on(edge, from)))
      else panic("a ring has edges")
    Edge { from, to: nearest_on(nearest, from) }
  })
}

fn squared_length(a: Point, b: Point) -> Int {
  (b.x - a.x) * (b.x - a.x) + (b.y - a.y) * (b.y - a.y)
}

// The nearest point of the edge, to a whole step.
fn nearest_on(edge: Edge, point: Point) -> Point {
  along = (point.x - edge.from.x) * (edge.to.x - edge.from.x)
    + (point.y - edge.from.y) * (edge.to.y - edge.from.y)
  whole = squared_length(edge.from, edge.to)
  if along <= 0 {
    edge.from
  } else if along >= whole {
    edge.to
  } else {
    edge.at(F64(along) / F64(whole))
  }
}

// The cost of a strip along the gap that's one cell wide.
fn strip_cost(gap: Edge, census: Census) -> F64 {
  is_level = (gap.to.x - gap.from.x).abs() > (gap.to.y - gap.from.y).abs()
  (low, high) = (cell_steps / 2 - cell_steps, cell_steps / 2)
  corners = [(gap.from, low), (gap.to, low), (gap.to, high), (gap.from, high), (gap.from, low)]
  around = corners.map(((end, shift)) => {
    if is_level { Point { ..end, y: end.y + shift } } else { Point { ..end, x: end.x + shift } }
  })

  price.of_path(around, census).abs()
}
