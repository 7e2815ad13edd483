// Moves one polygon's corners to nearby points of a mesh. They're rounded or pushed outward, and
// then moved a little at a time: first to mend any faults, and then to warn fewer people.
import ./census { Census }
import ./edge_tree { EdgeTree }
import ./geometry {
  Bounds, Edge, Point, Polygons, corner_at, corners_beside, doubles_back, edge_at, edges_of,
  index_in, ring_area, stretch_at,
}
import ./lattice { Lattice }
import ./marked_ground { MarkedGround }
import ./price
import ./tips

// The points of a lattice, within `room`, whose coordinates are multiples of `pitch`. The points
// between them give the cells' sides closely enough for a search, with no wide arithmetic.
pub data Mesh { lattice: Lattice, pitch: Int, room: Bounds } where pitch > 0

// The smallest rectangle on the mesh, perhaps beyond the room, that holds one given in steps.
pub fn Mesh.around(self, bounds: Bounds) -> Bounds {
  fine = @lattice.around(bounds)
  Bounds {
    west: fine.west.floor_div(@pitch) * @pitch,
    south: fine.south.floor_div(@pitch) * @pitch,
    east: fine.east.ceil_div(@pitch) * @pitch,
    north: fine.north.ceil_div(@pitch) * @pitch,
  }
}

// The mesh's nearest point to a place on its lattice, which may be too far off to be a Point.
fn Mesh.nearest(self, x: Int, y: Int) -> Point {
  Point {
    x: ((x + @pitch / 2).floor_div(@pitch) * @pitch).clamp(@room.west, @room.east),
    y: ((y + @pitch / 2).floor_div(@pitch) * @pitch).clamp(@room.south, @room.north),
  }
}

fn Mesh.round_outward(self, ring: [Point]) -> List<Point> {
  List.filled_by(ring.size, i => {
    (before, after) = corners_beside(ring, i)
    around = @around(ring[i].bounds())
    x = if after.y > before.y { around.east } else { around.west }
    y = if after.x > before.x { around.south } else { around.north }
    @nearest(x, y)
  })
}

// Rounding can take one side of a thin neck through the other. This puts each corner on the outer
// side of both its edges, so that none moves inward, but a sharp one may have a long way to go.
fn Mesh.push_outward(self, ring: [Point]) -> List<Point> {
  var corners = @round_outward(ring)
  points = Lattice { ..@lattice, step: @lattice.step * @pitch }
  for i, found in tips.beyond_corners(ring, points) {
    if found is some(tip) { corners[i] = @nearest(tip.x * @pitch, tip.y * @pitch) }
  }

  corners
}

const directions = [(1, 0), (1, 1), (0, 1), (-1, 1), (-1, 0), (-1, -1), (0, -1), (1, -1)]

// New places for b and c, on a stretch a, b, c. Either b moves or both do, by about this many
// points of the mesh, or b slides along one of its edges.
fn Mesh.moves(self, a: Point, b: Point, c: Point, points: Int) -> List<(Point, Point)> {
  reach = points * @pitch
  var moves = List<(Point, Point)>()
  for (east, north) in directions {
    new_b = @nearest(b.x + east * reach, b.y + north * reach)
    moves.extend([(new_b, c), (new_b, @nearest(c.x + east * reach, c.y + north * reach))])
  }

  for other in [a, c] {
    (run, rise) = (other.x - b.x, other.y - b.y)
    length = max(run.abs(), rise.abs())
    if length == 0 { continue }
    for distance in [-3 * reach, -2 * reach, 2 * reach, 3 * reach] {
      moves.push((@nearest(b.x + run * distance / length, b.y + rise * distance / length), c))
    }
  }

  moves
}

fn Mesh.cost(self, path: [Point; 4], census: Census) -> F64 {
  price.of_path(path.map(point => @lattice.nearest_step(point)), census)
}

// Faults can be passed around without end, and later rounds of polishing gain little.
const mending_rounds = 20
const polishing_rounds = 4

// Returns simple polygons on the mesh, with no more corners than one that's given in steps, that
// cut none of the cells in `held`. On a coarse mesh they may miss some altogether.
pub fn snapped(drawn: [Point], held: MarkedGround, mesh: Mesh, census: Census) -> Polygons {
  start = mesh.round_outward(drawn)
  rounded = settled(start, held, mesh, census)

  // A second try is only worth its time if mending the first took in more ground.
  if rounded is some(ring) and ring_area(ring) <= ring_area(start) { return [ring] }
  [rounded, settled(mesh.push_outward(drawn), held, mesh, census)].filter_map(ring => ring)
}

fn settled(
  take corners: List<Point>,
  held: MarkedGround,
  mesh: Mesh,
  census: Census,
) -> List<Point>? {
  corners.dedup()
  if corners.last() == corners.first() { _ = corners.pop() }
  if corners.size < 3 { return none }

  var ring = Ring { mesh, edges: EdgeTree(edges_of(corners)), corners }
  if not ring.mend(held, census) or ring_area(ring.corners) < 0.0 { return none }
  for _ in 0..polishing_rounds {
    before = copy ring.corners
    for at in 0..ring.corners.size { _ = ring.improve(at, 1, held, census) }
    if ring.corners == before { break }
  }

  ring.corners
}

// Positions go on around the ring, both ways.
type Ring { mesh: Mesh, corners: List<Point>, edges: EdgeTree }

fn Ring.index(self, at: Int) -> Int { index_in(@corners, at) }
fn Ring.corner(self, at: Int) -> Point { corner_at(@corners, at) }

fn Ring.place(edit self, at: Int, point: Point) {
  if @corner(at) == point { return }
  @corners[@index(at)] = point
  for i in [@index(at - 1), @index(at)] { @edges.set(i, edge_at(@corners, i)) }
}

// The edge between two corners, in place of any one between them, has a fault if it meets another
// edge, and one if it cuts a cell.
fn Ring.faults_between(self, from: Int, to: Int, held: MarkedGround) -> Int {
  edge = Edge { from: @corner(from), to: @corner(to) }
  clashes = doubles_back(@corner(from - 1), edge.from, edge.to)
    or doubles_back(edge.from, edge.to, @corner(to + 1))
    or @edges.meets(edge, [@index(from - 1), @index(from), @index(to - 1), @index(to)])
  Int(clashes) + Int(held.is_cut_by(edge))
}

// The faults of all the edges between two corners.
fn Ring.faults(self, from: Int, to: Int, held: MarkedGround) -> Int {
  var total = 0
  for at in from..to { total += @faults_between(at, at + 1, held) }
  total
}

// Returns whether every fault was mended. A corner is only dropped when no move helps.
fn Ring.mend(edit self, held: MarkedGround, census: Census) -> Bool {
  // A long ring that's mostly faults has details that the mesh can't show, and would take too long.
  if @faults(0, @corners.size, held) > 20 + @corners.size / 2 { return false }

  var stuck = Set<(Point, Point, Point)>()
  for _ in 0..mending_rounds {
    var has_faults = false, has_moved = false
    for at in 0..@corners.size {
      if @faults(at - 1, at + 1, held) == 0 { continue }
      has_faults = true

      // Trying every move again where nothing has changed would take most of the time.
      stretch = (@corner(at - 1), @corner(at), @corner(at + 1))
      if stuck.has(stretch) { continue }
      if [1, 2, 4, 8, 16].any(points => @improve(at, points, held, census)) {
        has_moved = true
      } else {
        stuck.add(stretch)
      }
    }

    if not has_faults { return true }
    if not has_moved and not @drop_corners(held) { return false }
  }

  false
}

// Drops the corners at faults, where that makes nothing worse. Returns whether it found any.
fn Ring.drop_corners(edit self, held: MarkedGround) -> Bool {
  size = @corners.size
  for at in reverse 0..size {
    (a, b, c) = (@corner(at - 1), @corner(at), @corner(at + 1))
    faults = @faults(at - 1, at + 1, held)
    if @corners.size > 3
        and faults > 0
        and @faults_between(at - 1, at + 1, held) <= faults
        and held.allows_drop(a, b, c) {
      _ = @corners.remove(at)
      @edges = EdgeTree(edges_of(@corners))
    }
  }

  @corners.size < size
}

// Makes the cheapest move at a corner that leaves fewer faults, or that saves something if there
// are none. Returns whether it found one.
fn Ring.improve(edit self, at: Int, points: Int, held: MarkedGround, census: Census) -> Bool {
  [a, b, c, d] = stretch_at(@corners, at)
  (faults, cost) = (@faults(at - 1, at + 2, held), @mesh.cost([a, b, c, d], census))
  var moves = @mesh.moves(a, b, c, points)
    .map(((new_b, new_c)) => (@mesh.cost([a, new_b, new_c, d], census), new_b, new_c))
  moves.retain(move => faults > 0 or move.0 < cost)
  moves.sort_by(move => move.0)
  for (_, new_b, new_c) in moves {
    if not held.allows_moves([a, b, c, d], new_b, new_c) { continue }
    @place(at, new_b)
    @place(at + 1, new_c)
    if @faults(at - 1, at + 2, held) < max(faults, 1) { return true }
  }

  @place(at, b)
  @place(at + 1, c)
  false
}
