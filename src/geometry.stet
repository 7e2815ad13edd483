// Exact plane geometry. Positions are whole steps east and north of the grid's south-west corner,
// so no test here depends on rounding.

// Corners can stand between the grid's lines, at 25 steps to a cell. That's odd, so no corner is
// level with a cell's centre, and it divides 100, so every corner is an exact decimal on the map.
pub const cell_steps = 25

// This is ten times the widest grid, and small enough for every product here to fit in an Int.
pub type Coordinate = Int where -250_000_000 <= it <= 250_000_000

pub data Point { x: Coordinate, y: Coordinate }

// The points that are at most this many steps away, each way.
pub fn Point.neighbourhood(self, radius: Int) -> List<Point> {
  side = 2 * radius + 1
  List.filled_by(side * side, i => Point { x: @x + i % side - radius, y: @y + i / side - radius })
}

// Each polygon is a ring: a list of its corners, in which the first isn't repeated at the end.
pub type Polygons = List<List<Point>>

pub type CornerLimit = Int where it >= 3, "has to be at least 3"

// Twice the area of the triangle. It's positive if c is left of the line from a to b, negative if
// it's to the right, and zero if it's on that line.
pub fn turn(a: Point, b: Point, c: Point) -> Int {
  (b.x - a.x) * (c.y - a.y) - (b.y - a.y) * (c.x - a.x)
}

pub data Edge { from: Point, to: Point }

// The point that's this share of the way along the edge, to the nearest step.
pub fn Edge.at(self, share: F64) -> Point {
  x = (share * F64(@to.x - @from.x)).round().to_int() else panic("the share is a number")
  y = (share * F64(@to.y - @from.y)).round().to_int() else panic("the share is a number")
  Point { x: @from.x + x, y: @from.y + y }
}

// The index of the corner at a position, which may go on around the ring either way.
pub fn index_in(ring: [Point], position: Int) -> Int {
  if 0 <= position < ring.size { position } else { position.floor_mod(ring.size) }
}

pub fn corner_at(ring: [Point], position: Int) -> Point { ring[index_in(ring, position)] }

// The corners before and after the one at a position.
pub fn corners_beside(ring: [Point], position: Int) -> (Point, Point) {
  (corner_at(ring, position - 1), corner_at(ring, position + 1))
}

// The ends of the edge that starts at a position, with the corner before them and the one after.
pub fn stretch_at(ring: [Point], position: Int) -> [Point; 4] {
  (before, after) = corners_beside(ring, position)
  [before, corner_at(ring, position), after, corner_at(ring, position + 2)]
}

// The edge that starts at a ring's corner. The last one leads back to the first corner. The checks
// call this for every pair of edges, so for speed it doesn't go through `corner_at`.
pub fn edge_at(ring: [Point], index: Int) -> Edge {
  require 0 <= index < ring.size

  Edge { from: ring[index], to: ring[if index + 1 == ring.size { 0 } else { index + 1 }] }
}

pub fn edges_of(ring: [Point]) -> List<Edge> { List.filled_by(ring.size, i => edge_at(ring, i)) }

pub spec fn boundary(ring: [Point]) -> [Edge] {
  range_list(0, ring.size).map(i => Edge { from: ring[i], to: ring[(i + 1) % ring.size] })
}

// Twice the area of a counterclockwise ring, as `turn` gives it, but rounded if it's huge.
pub fn ring_area(ring: [Point]) -> F64 {
  var area = 0.0
  for i in 2..ring.size { area += F64(turn(ring[0], ring[i - 1], ring[i])) }
  area
}

// The convex hull, counterclockwise, by Andrew's monotone chain. The C module has one too, but
// calling that for each pair of specks takes too long.
pub fn hull(points: [Point]) -> List<Point> {
  sorted = points.sorted_by(point => (point.x, point.y))
  half_hull(sorted) + half_hull(sorted.reversed())
}

fn half_hull(points: [Point]) -> List<Point> {
  var chain = List<Point>()
  for point in points {
    while chain.size >= 2 and turn(chain[chain.size - 2], chain[chain.size - 1], point) <= 0 {
      _ = chain.pop()
    }

    chain.push(point)
  }

  _ = chain.pop()
  chain
}

// The smallest upright rectangle around something.
pub data Bounds { west: Coordinate, south: Coordinate, east: Coordinate, north: Coordinate }

pub fn Point.bounds(self) -> Bounds { Bounds { west: @x, south: @y, east: @x, north: @y } }

pub fn Edge.bounds(self) -> Bounds {
  Bounds {
    west: min(@from.x, @to.x),
    south: min(@from.y, @to.y),
    east: max(@from.x, @to.x),
    north: max(@from.y, @to.y),
  }
}

pub fn ring_bounds(ring: [Point]) -> Bounds {
  var bounds = edge_at(ring, 0).bounds()
  for i in 1..ring.size { bounds = bounds.around(edge_at(ring, i).bounds()) }
  bounds
}

pub fn Bounds.around(self, other: Bounds) -> Bounds {
  Bounds {
    west: min(@west, other.west),
    south: min(@south, other.south),
    east: max(@east, other.east),
    north: max(@north, other.north),
  }
}

pub fn Bounds.has(self, point: Point) -> Bool {
  @west <= point.x <= @east and @south <= point.y <= @north
}

// Counterclockwise, from the south-west.
pub fn Bounds.corners(self) -> List<Point> {
  [
    Point { x: @west, y: @south },
    Point { x: @east, y: @south },
    Point { x: @east, y: @north },
    Point { x: @west, y: @north },
  ]
}

pub fn Bounds.overlaps(self, other: Bounds) -> Bool {
  @west <= other.east and other.west <= @east and @south <= other.north and other.south <= @north
}

fn Edge.is_to_one_side_of(self, line: Edge) -> Bool {
  start = turn(line.from, line.to, @from)
  end = turn(line.from, line.to, @to)
  (start > 0 and end > 0) or (start < 0 and end < 0)
}

// Whether two edges cross or touch, even at an end.
pub fn Edge.meets(self, other: Edge) -> Bool {
  @bounds().overlaps(other.bounds())
    and not @is_to_one_side_of(other)
    and not other.is_to_one_side_of(self)
}

// Whether the path from a through b to c goes back over itself, or repeats a point.
pub fn doubles_back(a: Point, b: Point, c: Point) -> Bool {
  turn(a, b, c) == 0 and (a.x - b.x) * (c.x - b.x) + (a.y - b.y) * (c.y - b.y) >= 0
}
