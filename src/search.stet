// The new method's greedy search. It makes the cheapest outward change that keeps a ring simple and
// within its room, again and again, until few enough corners are left.
import ./census { Census }
import ./edge_tree { EdgeTree }
import ./geometry { Bounds, Edge, Point, doubles_back, edges_of, index_in, ring_bounds }
import ./outward { Stretch }
import ./price

// A corner of the ring, with the edge that starts at it.
type Corner {
  point: Point,
  previous: Int,
  next: Int,
  people_west: F64,  // Census.west_of the edge
  is_inland: Bool,
  version: Int = 0,  // This goes up whenever the changes proposed for the edge go out of date.
}

// Replaces the corner at `position` and the next one with `tip`.
type Change { position: Int, version: Int, tip: Point, area: Int, cost: F64 }

// Ties are broken by position, so the result doesn't depend on the heap's own order.
fn is_cheaper(a: Change, b: Change) -> Bool {
  if a.cost != b.cost { return a.cost < b.cost }
  (tie_rank(a.position), a.tip.x, a.tip.y) < (tie_rank(b.position), b.tip.x, b.tip.y)
}

const section_corners = 512

// A straight shore's notches all cost the same. Filled in order, they would lengthen one edge a
// step at a time, and each step would price that whole edge again. So the sections of a long ring
// take turns, in the order 0, 4, 2, 6, 1, 5, 3, 7, which joins edges of about the same length.
fn tie_rank(position: Int) -> (Int, u64) {
  (position % section_corners, u64(position / section_corners).reverse_bits())
}

pub type Search {
  corners: List<Corner>,  // Removed corners keep their places, and are unlinked.
  pub readonly size: Int,
  start: Int = 0,  // the position of a corner that's still in the ring
  edges: EdgeTree,
  changes: Heap<Change> = Heap(),
  room: Bounds,
  reach: Bounds,
  area_price: F64,
  join_weight: F64,
  pub readonly was_hemmed_in: Bool = false,  // whether it passed over a change, to stay in its room
}

// The ring is a trace, or any simple one that runs counterclockwise. `inland` has the corners of
// any large interiors.
pub fn Search.new(
  ring: [Point],
  room: Bounds,
  census: Census,
  inland: Set<Point> = Set(),
  area_weight: F64 = 1.0,
  join_weight: F64 = price.join_weight,
) -> Search {
  points = outward.open_pinches(ring)
  size = points.size
  edges = edges_of(points)
  bounds = ring_bounds(points)
  var search = Search {
    corners: List.filled_by(size, i => Corner {
      point: points[i],
      previous: index_in(points, i - 1),
      next: index_in(points, i + 1),
      people_west: census.west_of(edges[i]),
      is_inland: inland.has(ring[i]),
    }),
    size,
    edges: EdgeTree(edges),
    room,
    reach: reach_around(bounds),
    join_weight,
    area_price: area_weight * price.area_price(points, bounds, census),
  }

  for position in 0..size { search.propose(position, census) }
  search
}

// Nearly parallel edges meet far away, so a corner may only go three of the ring's lengths beyond
// it. With just one, a ring that has already grown can get stuck at five corners.
fn reach_around(bounds: Bounds) -> Bounds {
  margin = 3 * max(bounds.east - bounds.west, bounds.north - bounds.south)
  Bounds {
    west: bounds.west - margin,
    south: bounds.south - margin,
    east: bounds.east + margin,
    north: bounds.north + margin,
  }
}

// Stops above the limit if the changes run out. It can be called again with a lower limit.
pub fn Search.reduce(edit self, limit: Int, census: Census) {
  while @size > 3 and @changes.pop(is_cheaper) is some(change) {
    if not @is_current(change) { continue }

    // Within the limit, only corners on a straight line still go.
    if @size <= limit and change.area > 0 {
      @changes.push(change, is_cheaper)
      break
    }

    // A ring only grows, so what blocks a change now will go on blocking it.
    if not @stays_simple(change) { continue }
    if @room.has(change.tip) { @apply(change, census) } else { @was_hemmed_in = true }
  }
}

fn Search.point(self, position: Int) -> Point { @corners[position].point }
fn Search.previous(self, position: Int) -> Int { @corners[position].previous }
fn Search.next(self, position: Int) -> Int { @corners[position].next }

// The positions of the stretch whose middle edge starts at b.
fn Search.stretch_at(self, b: Int) -> (Int, Int, Int, Int) {
  (@previous(b), b, @next(b), @next(@next(b)))
}

// Queues the changes that would remove the edge at a position, in place of any earlier ones.
fn Search.propose(edit self, position: Int, census: Census) {
  @corners[position].version += 1
  (a, b, c, d) = @stretch_at(position)
  stretch = Stretch { a: @point(a), b: @point(b), c: @point(c), d: @point(d) }
  place_weight = if @corners[b].is_inland { price.interior_weight } else { 1.0 }
  for (candidate, weight) in [(stretch.bridge(), 1.0), (stretch.join(@reach), @join_weight)] {
    tip = candidate else continue
    area = stretch.added_area(tip) else panic("a proposed tip only adds ground")
    people = census.west_of(Edge { from: stretch.a, to: tip })
      + census.west_of(Edge { from: tip, to: stretch.d })
      - (@corners[a].people_west + @corners[b].people_west + @corners[c].people_west)
    cost = if area == 0 { 0.0 } else { place_weight * weight * (people + @area_price * F64(area)) }
    @changes.push(Change { position, version: @corners[b].version, tip, area, cost }, is_cheaper)
  }
}

fn Search.is_current(self, change: Change) -> Bool {
  change.version == @corners[change.position].version
}

fn Search.stays_simple(self, change: Change) -> Bool {
  (a, b, c, d) = @stretch_at(change.position)
  (start, tip, end) = (@point(a), change.tip, @point(d))
  not doubles_back(@point(@previous(a)), start, tip)
    and not doubles_back(start, tip, end)
    and not doubles_back(tip, end, @point(@next(d)))
    and not @edges.meets(Edge { from: start, to: tip }, [@previous(a), a, b, c])
    and not @edges.meets(Edge { from: tip, to: end }, [a, b, c, d])
}

fn Search.apply(edit self, change: Change, census: Census) {
  (a, b, c, d) = @stretch_at(change.position)
  @corners[b].point = change.tip
  @corners[b].is_inland = @corners[c].is_inland
  @corners[b].next = d
  @corners[d].previous = b
  @corners[c].version += 1
  @edges.set(c, none)
  @size -= 1
  @start = b

  for position in [a, b] {
    edge = Edge { from: @point(position), to: @point(@next(position)) }
    @edges.set(position, edge)
    @corners[position].people_west = census.west_of(edge)
  }

  for position in [@previous(a), a, b, d] { @propose(position, census) }
}

// The corners that are left, from the one furthest south, and then furthest west.
pub fn Search.points(self) -> List<Point> {
  var points = List<Point>(), position = @start
  for _ in 0..@size {
    points.push(@point(position))
    position = @next(position)
  }

  first = points.find_min_by(point => (point.y, point.x)) else panic("a ring has corners")
  points[first..] + points[..first]
}
