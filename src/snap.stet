// Moves one polygon's corners to nearby points of a mesh. They're rounded or pushed outward, and
// then moved a little at a time: first to mend any faults, and then to warn fewer people.
import ./census { Census }
import ./edge_tree { EdgeTree }
import ./geometry {
  Edge, Point, Polygons, corner_at, doubles_back, edge_at, edges_of, index_in, ring_area,
  stretch_at,
}
import ./marked_ground { MarkedGround }
import ./mesh { Mesh }
import ./price

const directions = [(1, 0), (1, 1), (0, 1), (-1, 1), (-1, 0), (-1, -1), (0, -1), (1, -1)]

// New places for b and c, on a stretch a, b, c. Either b moves or both do, by about this many
// points of the mesh, or b slides along one of its edges.
fn moves_on(mesh: Mesh, a: Point, b: Point, c: Point, points: Int) -> List<(Point, Point)> {
  reach = points * mesh.pitch
  var moves = List<(Point, Point)>()
  for (east, north) in directions {
    new_b = mesh.nearest(b.x + east * reach, b.y + north * reach)
    moves.extend([(new_b, c), (new_b, mesh.nearest(c.x + east * reach, c.y + north * reach))])
  }

  for other in [a, c] {
    (run, rise) = (other.x - b.x, other.y - b.y)
    length = max(run.abs(), rise.abs())
    if length == 0 { continue }
    for distance in [-3 * reach, -2 * reach, 2 * reach, 3 * reach] {
      moves.push((mesh.nearest(b.x + run * distance / length, b.y + rise * distance / length), c))
    }
  }

  moves
}

// Faults can be passed around without end, and later rounds of polishing gain little.
const mending_rounds = 20
const polishing_rounds = 4

// Returns simple polygons on the mesh, with no more corners than one that's given in steps, that
// cut none of the cells in `held`. On a coarse mesh they may miss some altogether.
pub fn snapped(drawn: [Point], held: MarkedGround, mesh: Mesh, census: Census) -> Polygons {
  start = mesh.round_outward(drawn)
  rounded = settled(start, held, mesh, census)

  // A second try is only worth its time if mending the first took in more ground.
  if rounded is some(ring) and ring_area(ring) <= ring_area(start) { return [ring] }
  [rounded, settled(mesh.push_outward(drawn), held, mesh, census)].filter_map(ring => ring)
}

fn settled(
  take corners: List<Point>,
  held: MarkedGround,
  mesh: Mesh,
  census: Census,
) -> List<Point>? {
  corners.dedup()
  if corners.last() == corners.first() { _ = corners.pop() }
  if corners.size < 3 { return none }

  var ring = MeshRing { mesh, edges: EdgeTree(edges_of(corners)), corners }
  if not ring.mend(held, census) or ring_area(ring.corners) < 0.0 { return none }
  for _ in 0..polishing_rounds {
    before = copy ring.corners
    for at in 0..ring.corners.size { _ = ring.improve(at, 1, held, census) }
    if ring.corners == before { break }
  }

  ring.corners
}

// A ring whose corners are on the mesh. Positions go on around it, both ways.
type MeshRing { mesh: Mesh, corners: List<Point>, edges: EdgeTree }

fn MeshRing.index(self, at: Int) -> Int { index_in(@corners, at) }
fn MeshRing.corner(self, at: Int) -> Point { corner_at(@corners, at) }

fn MeshRing.place(edit self, at: Int, point: Point) {
  if @corner(at) == point { return }
  @corners[@index(at)] = point
  for i in [@index(at - 1), @index(at)] { @edges.set(i, edge_at(@corners, i)) }
}

// The edge between two corners, in place of any one between them, has a fault if it meets another
// edge, and one if it cuts a cell.
fn MeshRing.faults_between(self, from: Int, to: Int, held: MarkedGround) -> Int {
  edge = Edge { from: @corner(from), to: @corner(to) }
  clashes = doubles_back(@corner(from - 1), edge.from, edge.to)
    or doubles_back(edge.from, edge.to, @corner(to + 1))
    or @edges.meets(edge, [@index(from - 1), @index(from), @index(to - 1), @index(to)])
  Int(clashes) + Int(held.is_cut_by(edge))
}

// The faults of all the edges between two corners.
fn MeshRing.faults(self, from: Int, to: Int, held: MarkedGround) -> Int {
  var total = 0
  for at in from..to { total += @faults_between(at, at + 1, held) }
  total
}

// Returns whether every fault was mended. A corner is only dropped when no move helps.
fn MeshRing.mend(edit self, held: MarkedGround, census: Census) -> Bool {
  // A long ring that's mostly faults has details that the mesh can't show, and would take too long.
  if @faults(0, @corners.size, held) > 20 + @corners.size / 2 { return false }

  var stuck = Set<(Point, Point, Point)>()
  for _ in 0..mending_rounds {
    var has_faults = false, has_moved = false
    for at in 0..@corners.size {
      if @faults(at - 1, at + 1, held) == 0 { continue }
      has_faults = true

      // Trying every move again where nothing has changed would take most of the time.
      stretch = (@corner(at - 1), @corner(at), @corner(at + 1))
      if stuck.has(stretch) { continue }
      if [1, 2, 4, 8, 16].any(points => @improve(at, points, held, census)) {
        has_moved = true
      } else {
        stuck.add(stretch)
      }
    }

    if not has_faults { return true }
    if not has_moved and not @drop_corners(held) { return false }
  }

  false
}

// Drops the corners at faults, where that makes nothing worse. Returns whether it found any.
fn MeshRing.drop_corners(edit self, held: MarkedGround) -> Bool {
  size = @corners.size
  for at in reverse 0..size {
    (a, b, c) = (@corner(at - 1), @corner(at), @corner(at + 1))
    faults = @faults(at - 1, at + 1, held)
    if @corners.size > 3
        and faults > 0
        and @faults_between(at - 1, at + 1, held) <= faults
        and held.allows_drop(a, b, c) {
      _ = @corners.remove(at)
      @edges = EdgeTree(edges_of(@corners))
    }
  }

  @corners.size < size
}

fn MeshRing.cost_of(self, path: [Point; 4], census: Census) -> F64 {
  price.of_path(path.map(point => @mesh.lattice.nearest_step(point)), census)
}

// Makes the cheapest move at a corner that leaves fewer faults, or that saves something if there
// are none. Returns whether it found one.
fn MeshRing.improve(edit self, at: Int, points: Int, held: MarkedGround, census: Census) -> Bool {
  [a, b, c, d] = stretch_at(@corners, at)
  (faults, cost) = (@faults(at - 1, at + 2, held), @cost_of([a, b, c, d], census))
  var moves = moves_on(@mesh, a, b, c, points)
    .map(((new_b, new_c)) => (@cost_of([a, new_b, new_c, d], census), new_b, new_c))
  moves.retain(move => faults > 0 or move.0 < cost)
  moves.sort_by(move => move.0)
  for (_, new_b, new_c) in moves {
    if not held.allows_moves([a, b, c, d], new_b, new_c) { continue }
    @place(at, new_b)
    @place(at + 1, new_c)
    if @faults(at - 1, at + 2, held) < max(faults, 1) { return true }
  }

  @place(at, b)
  @place(at + 1, c)
  false
}
