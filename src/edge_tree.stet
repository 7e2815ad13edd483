// Finds the edges of a changing ring that meet a given edge, without trying them all.
//
// It's a binary tree of bounds over the edges' positions in the ring. Edges that are close in the
// ring are close on the map, so the bounds stay tight with no sorting or rebalancing.
import ./geometry { Bounds, Edge }

pub type EdgeTree {
  edges: List<Edge?>,
  // Node 1 is the root, node n has children 2n and 2n + 1, and edge i is at node edges.size + i.
  bounds: List<Bounds?>,
}

pub fn EdgeTree.new(edges: [Edge]) -> EdgeTree {
  var tree = EdgeTree {
    edges: edges.map(edge => some(edge)),
    bounds: List.filled(2 * edges.size, none),
  }

  for i, edge in edges { tree.bounds[edges.size + i] = edge.bounds() }
  for node in reverse 1..edges.size { tree.refresh(node) }
  tree
}

// Replaces the edge at a position, or removes it.
pub fn EdgeTree.set(edit self, position: Int, edge: Edge?) {
  @edges[position] = edge
  var node = @edges.size + position
  @bounds[node] = edge?.bounds()
  while node > 1 {
    node /= 2
    @refresh(node)
  }
}

fn EdgeTree.refresh(edit self, node: Int) {
  @bounds[node] = match (@bounds[2 * node], @bounds[2 * node + 1]) {
    (some(a), some(b)) => a.around(b)
    (a, b) => a else b
  }
}

// Whether the probe crosses or touches an edge, other than those at the ignored positions.
pub fn EdgeTree.meets(self, probe: Edge, ignored: [Int]) -> Bool {
  not @edges.is_empty() and @meets_below(1, probe, ignored)
}

fn EdgeTree.meets_below(self, node: Int, probe: Edge, ignored: [Int]) -> Bool {
  bounds = @bounds[node] else return false
  if not bounds.overlaps(probe.bounds()) { return false }
  if node < @edges.size {
    return @meets_below(2 * node, probe, ignored) or @meets_below(2 * node + 1, probe, ignored)
  }

  position = node - @edges.size
  not ignored.has(position) and @edges[position] is some(edge) and edge.meets(probe)
}

// The edges that the probe crosses or touches.
pub fn EdgeTree.all_met_by(self, probe: Edge) -> List<Edge> {
  var met = List<Edge>(), waiting: List<Int> = if @edges.is_empty() { [] } else { [1] }
  while waiting.pop() is some(node) {
    bounds = @bounds[node] else continue
    if not bounds.overlaps(probe.bounds()) { continue }
    if node < @edges.size {
      waiting.extend([2 * node, 2 * node + 1])
    } else if @edges[node - @edges.size] is some(edge) and edge.meets(probe) {
      met.push(edge)
    }
  }

  met
}

// Whether the bounds of some edge pass a test, which any larger bounds must pass too.
pub fn EdgeTree.any_bounds(self, passes: fn(Bounds) -> Bool) -> Bool {
  var node = 1
  while 0 < node < @bounds.size {
    if @bounds[node] is some(bounds) and passes(bounds) {
      if node >= @edges.size { return true }
      node *= 2
    } else {
      // On to the next sibling, of this node or the nearest above it.
      while node % 2 == 1 { node /= 2 }
      if node > 0 { node += 1 }
    }
  }

  false
}
