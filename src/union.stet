// Finds the outer boundary of counterclockwise rings that touch or overlap.
import ./edge_tree { EdgeTree }
import ./geometry {
  Bounds, Edge, Point, Polygons, doubles_back, edges_of, index_in, ring_bounds, turn,
}

// Returns a simple ring around those that are joined to the southmost corner. It's none if there's
// no such ring close to them, as when two touch at just one point.
pub fn outer_boundary(rings: Polygons) -> List<Point>? {
  edges = rings.flat_map(ring => edges_of(ring))
  (tree, bounds) = (EdgeTree(edges), ring_bounds(rings.flat_map(ring => ring)))
  start = edges.map(edge => edge.from).min_by(point => (point.y, point.x))
    else panic("a ring has corners")

  // The walk arrives from the west, and then always takes the first way to its right.
  arrival = Edge { from: Point { ..start, x: start.x - 1 }, to: start }
  first = Place { edge: arrival, along: origin }.next_turn(tree)
  var place = first, boundary: List<Point> = [start]
  while boundary.size == 1 or place != first {
    next = place.next_turn(tree)
    boundary.push(try outside_corner(place.edge, next, bounds))
    place = next
  }

  boundary.dedup()
  _ = boundary.pop()
  if is_simple(boundary) { boundary } else { none }
}

// Whether an edge of one ring crosses or touches an edge of the other.
pub fn do_meet(one: [Point], other: [Point]) -> Bool {
  tree = EdgeTree(edges_of(one))
  edges_of(other).any(edge => tree.meets(edge, []))
}

// The same test as `crossing.check_is_simple`, which is proved but slow on a long ring.
fn is_simple(ring: [Point]) -> Bool {
  edges = edges_of(ring)
  tree = EdgeTree(edges)
  for i, edge in edges {
    (previous, next) = (index_in(ring, i - 1), index_in(ring, i + 1))
    if doubles_back(edge.from, edge.to, edges[next].to) { return false }
    if tree.meets(edge, [previous, i, next]) { return false }
  }

  true
}

// An exact fraction of the way along an edge. `whole` is above zero.
type Fraction { part: Int, whole: Int }

const origin = Fraction { part: 0, whole: 1 }
const end = Fraction { part: 1, whole: 1 }

// It's negative if this one comes first, and zero if they're equal.
fn Fraction.compare(self, other: Fraction) -> i128 {
  i128(@part) * i128(other.whole) - i128(other.part) * i128(@whole)
}

// Where the edge crosses a line that isn't parallel to it.
fn crossing(edge: Edge, line: Edge) -> Fraction {
  (before, after) = (turn(line.from, line.to, edge.from), turn(line.from, line.to, edge.to))
  Fraction { part: before.abs(), whole: (before - after).abs() }
}

// It's negative if the second edge heads to the right of the first.
fn bend(first: Edge, second: Edge) -> Int {
  turn(first.from, first.to, second.to) - turn(first.from, first.to, second.from)
}

type Place { edge: Edge, along: Fraction }

// Where the walk leaves this edge, as a place on the one that it takes. Of two that lead the same
// way from the same point, it takes the later in the tree.
fn Place.next_turn(self, tree: EdgeTree) -> Place {
  var best: (Fraction, Place)? = none
  for other in reverse tree.all_met_by(@edge) {
    (reached, place) = @way_onto(other) else continue
    if best is some((nearest, chosen)) {
      order = reached.compare(nearest)
      if order > 0 or (order == 0 and not is_further_right(@edge, other, chosen.edge)) { continue }
    }

    best = (reached, place)
  }

  (best else panic("an edge leads on to the next in its ring")).1
}

// Another edge can be taken where this one ends, or sooner if it heads to the right.
fn Place.way_onto(self, other: Edge) -> (Fraction, Place)? {
  if turn(other.from, other.to, @edge.to) == 0 and other.bounds().has(@edge.to) {
    along = Fraction {
      part: taxicab_distance(other.from, @edge.to),
      whole: taxicab_distance(other.from, other.to),
    }

    return if other.to == @edge.to { none } else { (end, Place { edge: other, along }) }
  }

  if bend(@edge, other) >= 0 or turn(@edge.from, @edge.to, other.to) == 0 { return none }
  reached = crossing(@edge, other)
  if reached.compare(@along) <= 0 { return none }
  (reached, Place { edge: other, along: crossing(other, @edge) })
}

fn taxicab_distance(a: Point, b: Point) -> Int { (a.x - b.x).abs() + (a.y - b.y).abs() }

fn is_further_right(heading: Edge, one: Edge, other: Edge) -> Bool {
  (side, other_side) = (bend(heading, one).sign(), bend(heading, other).sign())
  if side == other_side { bend(other, one) < 0 } else { side < other_side }
}

// Edges seldom cross at a whole step, so this is the nearest one that cuts into neither ring.
fn outside_corner(arrival: Edge, place: Place, bounds: Bounds) -> Point? {
  (from, to) = (place.edge.from, place.edge.to)
  near = place.edge.at(F64(place.along.part) / F64(place.along.whole))
  if turn(arrival.from, arrival.to, near) == 0 and turn(from, to, near) == 0 { return near }

  near.neighbourhood(4)
    .filter(
      point => bounds.has(point)
        and turn(arrival.from, arrival.to, point) <= 0
        and turn(from, to, point) <= 0
    )
    .min_by(point => taxicab_distance(point, near))
}
