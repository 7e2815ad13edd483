import random
import ./geometry { Point }

// Only the number of a ring's corners matters here.
fn ladder_of(rungs: [(Int, Int)]) -> Ladder {
  rungs.map(((corners, cost)) => Rung {
    ring: List.filled(corners, Point { x: 0, y: 0 }),
    cost: F64(cost),
  })
}

fn random_ladder(edit rng: random.Rng) -> Ladder {
  var rungs: List<(Int, Int)> = [(rng.between(3, 4), 1000)]
  for i in 0..rng.below(5) {
    rungs.push((rungs[i].0 + rng.between(1, 4), rungs[i].1 - rng.between(1, 200)))
  }

  ladder_of(rungs)
}

// A slow model of the least cost, which tries every way.
fn model_cost(ladders: [Ladder], total: Int) -> F64? {
  if total < 0 { return none }
  first = ladders.first() else return 0.0
  first
    .filter_map(
      rung => model_cost(ladders[1..], total - rung.ring.size).map(rest => rest + rung.cost)
    )
    .min_by(cost => cost)
}

test "a small total is shared out in the best way" (seed: Int) {
  var rng = random.new(seed)
  ladders = List.filled_by(rng.between(1, 5), _ => random_ladder(edit rng))
  total = rng.between(4, 50)
  rungs = share_out(ladders, total)
  expect rungs.map(all => all.sum(rung => rung.cost)) == model_cost(ladders, total)
  if rungs is some(all) { expect all.sum(rung => rung.ring.size) <= total }
}

test "a large total is kept, and what's left of it would buy no rung" (seed: Int) {
  var rng = random.new(seed)
  ladders = List.filled_by(100, _ => random_ladder(edit rng))
  total = each(rng.between(400, 1000), Int.max_value())
  rungs = share_out(ladders, total) else panic("there are four corners for each")
  spare = total - rungs.sum(rung => rung.ring.size)
  expect spare >= 0
  for at, rung in rungs {
    expect ladders[at].all(other => not (0 < other.ring.size - rung.ring.size <= spare))
  }
}

test "of many polygons, the corners go to those that they save the most in" {
  ladders = List.filled_by(200, i => ladder_of([(4, 1000), (8, if i % 2 == 0 { 990 } else { 0 })]))
  expect share_out(ladders, 1200) == List.filled_by(200, i => ladders[i][i % 2])
}
