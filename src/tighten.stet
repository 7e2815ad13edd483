// Moves an outline's corners to where it warns fewer people. The search only ever adds ground, so
// its edges stay where they suited corners that have since gone.
import random
import ./census { Census }
import ./geometry {
  Edge, Point, Polygons, cell_steps, doubles_back, edge_at, edges_of, index_in, stretch_at,
}
import ./groups
import ./marked_ground { MarkedGround }
import ./marks { Marks }
import ./price

// A round tries one move at each corner, and takes time for each edge and each row that it crosses.
// So a long outline gets fewer rounds, which keeps this to a few seconds.
fn rounds_for(outline: Polygons) -> Int {
  edges = outline.flat_map(ring => edges_of(ring))
  work = edges.sum(edge => 50 + (edge.to.y - edge.from.y).abs() / cell_steps)
  min(1000, 20_000_000 / work)
}

// Each polygon keeps its number of corners and its marked cells, and stays simple and on the grid.
pub fn tightened(take outline: Polygons, marks: Marks, census: Census) -> Polygons {
  marked = MarkedGround(groups.spans_of(marks, true), span => span.bounds())

  // The moves are random, but the same in every run.
  var rng = random.new(0)
  rounds = rounds_for(outline)
  for edit ring in outline {
    for _ in 0..rounds {
      for at in 0..ring.size { try_move(edit ring, at, edit rng, marked, census) }
    }
  }

  outline
}

// Moves one corner or both ends of its edge, if that's safe and cheaper.
fn try_move(
  edit ring: [Point],
  at: Int,
  edit rng: random.Rng,
  marked: MarkedGround,
  census: Census,
) {
  [a, b, c, d] = stretch_at(ring, at)

  // Sliding corners along the edges beside them leaves those edges where they were.
  reach = 0.5.pow(1.0 + 8.0 * rng.float())
  (new_b, new_c) = match rng.below(4) {
    0 => (slide(b, a, reach, edit rng), c)
    1 => (slide(b, c, reach, edit rng), c)
    else => (slide(b, a, reach, edit rng), slide(c, d, reach, edit rng))
  }

  if not census.grid().has(new_b) or not census.grid().has(new_c) { return }
  (before, after) = ([a, b, c, d], [a, new_b, new_c, d])
  if price.of_path(after, census) >= price.of_path(before, census) { return }
  if not marked.allows_moves(before, new_b, new_c) { return }

  next = index_in(ring, at + 1)
  ring[at] = new_b
  ring[next] = new_c
  if not [index_in(ring, at - 1), at, next].all(index => stays_apart(ring, index)) {
    ring[at] = b
    ring[next] = c
  }
}

// A point on the line through two corners, near the first. It may be a step off, since few whole
// points are on that line.
fn slide(corner: Point, toward: Point, reach: F64, edit rng: random.Rng) -> Point {
  point = Edge { from: corner, to: toward }.at(reach * (2.0 * rng.float() - 1.0))
  if rng.chance(0.5) { return point }
  Point { x: point.x + rng.between(-1, 1), y: point.y + rng.between(-1, 1) }
}

// The edge meets no other but its two neighbours, and those only at its ends. Few moves get this
// far, so the ring has no EdgeTree to keep up.
fn stays_apart(ring: [Point], index: Int) -> Bool {
  [a, b, c, d] = stretch_at(ring, index)
  if doubles_back(a, b, c) or doubles_back(b, c, d) { return false }

  edge = Edge { from: b, to: c }
  for offset in 2..ring.size - 1 {
    if edge.meets(edge_at(ring, index_in(ring, index + offset))) { return false }
  }

  true
}
