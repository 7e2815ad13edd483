// The marked cells that a ring has to go on holding while its corners move.
import ./bounds_tree { BoundsTree }
import ./geometry { Bounds, Edge, Point, edge_at, ring_bounds, turn }
import ./raster { Span }

pub type MarkedGround { rectangles: BoundsTree }

// `bounds_of` places a span of marked cells on the ring's lattice.
pub fn MarkedGround.new(spans: [Span], bounds_of: fn(Span) -> Bounds) -> MarkedGround {
  MarkedGround { rectangles: BoundsTree(spans.size, at => bounds_of(spans[at])) }
}

pub fn MarkedGround.is_cut_by(self, edge: Edge) -> Bool { @is_entered_by([edge.from, edge.to]) }

// A stretch's two middle corners can move, one and then the other, and lose none of this ground.
pub fn MarkedGround.allows_moves(self, stretch: [Point; 4], new_b: Point, new_c: Point) -> Bool {
  [a, b, c, d] = stretch
  (@allows_move(a, b, c, new_b) and @allows_move(new_b, c, d, new_c))
    or (@allows_move(b, c, d, new_c) and @allows_move(a, b, new_c, new_b))
}

// Moving b sweeps a triangle with each of its edges.
fn MarkedGround.allows_move(self, a: Point, b: Point, c: Point, new_b: Point) -> Bool {
  @allows_sweep(a, b, new_b) and @allows_sweep(b, c, new_b)
}

// Dropping b sweeps the triangle between its edges.
pub fn MarkedGround.allows_drop(self, a: Point, b: Point, c: Point) -> Bool {
  @allows_sweep(a, b, c)
}

// The ring loses a swept triangle that runs counterclockwise, and gains the other kind.
fn MarkedGround.allows_sweep(self, a: Point, b: Point, c: Point) -> Bool {
  turn(a, b, c) <= 0 or not @is_entered_by([a, b, c])
}

fn MarkedGround.is_entered_by<n>(self, shape: [Point; n]) -> Bool {
  @rectangles.any(bounds => enters(shape, bounds), _ => true)
}

// Whether a counterclockwise triangle, or the edge between two points, reaches inside a rectangle.
fn enters<n>(shape: [Point; n], bounds: Bounds) -> Bool {
  around = ring_bounds(shape)
  if around.west >= bounds.east or bounds.west >= around.east { return false }
  if around.south >= bounds.north or bounds.south >= around.north { return false }
  for i in 0..n {
    Edge { from, to } = edge_at(shape, i)
    leftmost = Point {
      x: if to.y > from.y { bounds.west } else { bounds.east },
      y: if to.x > from.x { bounds.north } else { bounds.south },
    }

    if turn(from, to, leftmost) <= 0 { return false }
  }

  true
}
