// Finds the items of a list that are in some part of the map, without trying them all.
//
// It's a binary tree of bounds over the items' positions. Items that are close in the list should
// be close on the map, as a ring's edges are, so the bounds stay tight with no sorting.
import ./geometry { Bounds }

pub type BoundsTree {
  size: Size,
  // Node 1 is the root, node n has children 2n and 2n + 1, and item i is at node size + i.
  nodes: List<Bounds?>,
}

pub fn BoundsTree.new(size: Size, bounds_at: fn(Int) -> Bounds) -> BoundsTree {
  var tree = BoundsTree { size, nodes: List.filled(2 * size, none) }
  for position in 0..size { tree.nodes[size + position] = bounds_at(position) }
  for node in reverse 1..size { tree.refresh(node) }
  tree
}

// Replaces an item's bounds, or removes the item.
pub fn BoundsTree.set(edit self, position: Int, bounds: Bounds?) {
  var node = @size + position
  @nodes[node] = bounds
  while node > 1 {
    node /= 2
    @refresh(node)
  }
}

fn BoundsTree.refresh(edit self, node: Int) {
  @nodes[node] = match (@nodes[2 * node], @nodes[2 * node + 1]) {
    (some(a), some(b)) => a.around(b)
    (a, b) => a else b
  }
}

// Gives `is_wanted` the position of each item whose bounds pass a test, until it returns true, and
// returns whether it did. If some bounds pass the test, any larger ones have to pass it too.
pub fn BoundsTree.any(self, passes: fn(Bounds) -> Bool, is_wanted: fn(Int) -> Bool) -> Bool {
  var node = 1
  while node < @nodes.size {
    if @nodes[node] is some(bounds) and passes(bounds) {
      if node < @size {
        node *= 2
        continue
      }

      if is_wanted(node - @size) { return true }
    }

    // On to the next sibling, of this node or the nearest above it. After the last comes the root.
    node = (node + 1) >> u64(node + 1).trailing_zeros()
    if node == 1 { break }
  }

  false
}
