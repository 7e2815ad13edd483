// Moves an outline's corners to where it warns fewer people. The search only ever adds ground, so
// its edges stay where they suited corners that have since gone.
import random
import ./census { Census }
import ./edge_tree { EdgeTree }
import ./geometry {
  Bounds, Edge, Point, Polygons, cell_steps, corner_at, doubles_back, edge_at, edges_of, index_in,
  ring_bounds, stretch_at, turn,
}
import ./groups
import ./marks { Marks }
import ./price

// A round tries one move at each corner, and takes time for each edge and each row that it crosses.
// So a long outline gets fewer rounds, which keeps this to a few seconds.
fn rounds_for(outline: Polygons) -> Int {
  edges = outline.flat_map(ring => edges_of(ring))
  work = edges.sum(edge => 50 + (edge.to.y - edge.from.y).abs() / cell_steps)
  min(1000, 20_000_000 / work)
}

// Each polygon keeps its number of corners and its marked cells, and stays simple and on the grid.
pub fn tightened(take outline: Polygons, marks: Marks, census: Census) -> Polygons {
  // The tree has a diagonal of each span, for the sake of its bounds.
  marked = EdgeTree(groups.spans_of(marks, true).map(span => span.bounds().diagonal()))

  // The moves are random, but the same in every run.
  var rng = random.new(0)
  rounds = rounds_for(outline)
  for edit ring in outline {
    for _ in 0..rounds {
      for at in 0..ring.size { try_move(edit ring, at, edit rng, marked, census) }
    }
  }

  outline
}

// Moves one corner or both ends of its edge, if that's safe and cheaper.
fn try_move(edit ring: [Point], at: Int, edit rng: random.Rng, marked: EdgeTree, census: Census) {
  [a, b, c, d] = stretch_at(ring, at)

  // Sliding corners along the edges beside them leaves those edges where they were.
  reach = 0.5.pow(1.0 + 8.0 * rng.float())
  (new_b, new_c) = match rng.below(4) {
    0 => (slide(b, a, reach, edit rng), c)
    1 => (slide(b, c, reach, edit rng), c)
    else => (slide(b, a, reach, edit rng), slide(c, d, reach, edit rng))
  }

  if not census.grid().has(new_b) or not census.grid().has(new_c) { return }
  (before, after) = ([a, b, c, d], [a, new_b, new_c, d])
  if price.of_path(after, census) >= price.of_path(before, census) { return }
  if not keeps_marks(before, new_b, new_c, marked) { return }

  next = index_in(ring, at + 1)
  ring[at] = new_b
  ring[next] = new_c
  if not [index_in(ring, at - 1), at, next].all(index => stays_apart(ring, index)) {
    ring[at] = b
    ring[next] = c
  }
}

// A point on the line through two corners, near the first. It may be a step off, since few whole
// points are on that line.
fn slide(corner: Point, toward: Point, reach: F64, edit rng: random.Rng) -> Point {
  point = Edge { from: corner, to: toward }.at(reach * (2.0 * rng.float() - 1.0))
  if rng.chance(0.5) { return point }
  Point { x: point.x + rng.between(-1, 1), y: point.y + rng.between(-1, 1) }
}

// A stretch's two middle corners move, one and then the other, in either order.
pub fn keeps_marks(stretch: [Point; 4], new_b: Point, new_c: Point, marked: EdgeTree) -> Bool {
  [a, b, c, d] = stretch
  (loses_no_mark(a, b, c, new_b, marked) and loses_no_mark(new_b, c, d, new_c, marked))
    or (loses_no_mark(b, c, d, new_c, marked) and loses_no_mark(a, b, new_c, new_b, marked))
}

// Moving b sweeps two triangles. The ring gains one that runs counterclockwise, and loses the other
// kind.
pub fn loses_no_mark(a: Point, b: Point, c: Point, moved: Point, marked: EdgeTree) -> Bool {
  [[a, b, moved], [b, c, moved]].all(triangle => {
    turn(triangle[0], triangle[1], triangle[2]) <= 0
      or not marked.any_bounds(bounds => enters(triangle, bounds))
  })
}

// Whether a counterclockwise triangle, or the edge between two points, reaches inside a rectangle.
pub fn enters<n>(shape: [Point; n], bounds: Bounds) -> Bool {
  around = ring_bounds(shape)
  if around.west >= bounds.east or bounds.west >= around.east { return false }
  if around.south >= bounds.north or bounds.south >= around.north { return false }
  for i in 0..n {
    Edge { from, to } = edge_at(shape, i)
    leftmost = Point {
      x: if to.y > from.y { bounds.west } else { bounds.east },
      y: if to.x > from.x { bounds.north } else { bounds.south },
    }

    if turn(from, to, leftmost) <= 0 { return false }
  }

  true
}

// The edge meets no other but its two neighbours, and those only at its ends. Few moves get this
// far, so the ring has no EdgeTree to keep up.
fn stays_apart(ring: [Point], index: Int) -> Bool {
  [a, b, c, d] = stretch_at(ring, index)
  if doubles_back(a, b, c) or doubles_back(b, c, d) { return false }

  edge = Edge { from: b, to: c }
  for offset in 2..ring.size - 1 {
    if edge.meets(edge_at(ring, index_in(ring, index + offset))) { return false }
  }

  true
}
