import random
import ./geometry { Point }

fn short_edge(edit rng: random.Rng) -> Edge {
  from = Point { x: rng.below(20), y: rng.below(20) }
  Edge { from, to: Point { x: from.x + rng.between(-4, 4), y: from.y + rng.between(-4, 4) } }
}

test "the tree agrees with trying every edge, as edges move and go" (seed: Int) {
  var rng = random.new(seed)
  edges = List.filled_by(rng.between(1, 20), _ => short_edge(edit rng))
  var tree = EdgeTree(edges), model = edges.map(edge => some(edge))
  for _ in 0..30 {
    probe = short_edge(edit rng)
    ignored = rng.below(edges.size)
    var expected = false
    for i, slot in model {
      if i != ignored and slot is some(edge) and edge.meets(probe) { expected = true }
    }

    expect tree.meets(probe, [ignored]) == expected

    met = model.filter_map(slot => slot).filter(edge => edge.meets(probe))
    expect Set.of(tree.all_met_by(probe)) == Set.of(met)

    position = rng.below(edges.size)
    model[position] = if rng.chance(0.3) { none } else { short_edge(edit rng) }
    tree.set(position, model[position])
  }
}
