// Finds the edges of a changing ring that meet a given edge, without trying them all.
import ./bounds_tree { BoundsTree }
import ./geometry { Edge }

pub type EdgeTree { edges: List<Edge?>, bounds: BoundsTree }

pub fn EdgeTree.new(edges: [Edge]) -> EdgeTree {
  EdgeTree {
    edges: edges.map(edge => some(edge)),
    bounds: BoundsTree(edges.size, position => edges[position].bounds()),
  }
}

// Replaces the edge at a position, or removes it.
pub fn EdgeTree.set(edit self, position: Int, edge: Edge?) {
  @edges[position] = edge
  @bounds.set(position, edge?.bounds())
}

// Whether the probe crosses or touches an edge, other than those at the ignored positions.
pub fn EdgeTree.meets(self, probe: Edge, ignored: [Int]) -> Bool {
  reach = probe.bounds()
  @bounds.any(
    bounds => bounds.overlaps(reach),
    position => {
      not ignored.has(position) and @edges[position] is some(edge) and edge.meets(probe)
    },
  )
}

// The edges that the probe crosses or touches.
pub fn EdgeTree.all_met_by(self, probe: Edge) -> List<Edge> {
  reach = probe.bounds()
  var met = List<Edge>()
  _ = @bounds.any(
    bounds => bounds.overlaps(reach),
    position => {
      if @edges[position] is some(edge) and edge.meets(probe) { met.push(edge) }
      false
    },
  )

  met
}
