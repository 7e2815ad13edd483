import random
import ./samples { model_count, scattered, settled, wild_ring }

test "the tally is the count for the polygons that are left" (seed: Int) {
  marks = scattered(seed, 6)
  population = settled(seed, marks)
  census = Census(marks, population)
  var rng = random.new(seed), tally = Tally(marks), polygons = Polygons()
  for _ in 0..12 {
    if polygons.is_empty() or rng.chance(0.6) {
      polygons.push(wild_ring(edit rng))
      tally.add(polygons.last_items(1), census)
    } else {
      tally.remove([polygons.remove(rng.below(polygons.size))], census)
    }

    expect tally.warned == model_count(polygons, marks, population)
  }
}
