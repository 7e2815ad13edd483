import random
import ./advisory { Advisory }
import ./geometry { turn }
import ./limits { Limits }
import ./marks { Marks }
import ./samples { drawn, frame_of, scattered, settled, tight_limits, walled }

// Short coordinates may be far apart or close, and on the grid's lines, its centres or neither.
fn wild_frame(seed: Int, marks: Marks) -> Frame {
  var rng = random.stream(seed, 2)
  origins = ["120", "-0.005", "120.399583333333", "-7.00000000000000000001", "500000.25"]
  sizes = ["0.000833333333", "0.01", "0.03", "0.125", "1", "92.7", "0.00083333333333333339"]
  frame_of(marks, origins[rng.below(5)], origins[rng.below(5)], sizes[rng.below(7)])
}

fn wild_limits(seed: Int) -> Limits {
  var rng = random.stream(seed, 3)
  limits = if rng.chance(0.3) { tight_limits(seed) } else { Limits(rng.between(3, 30)) }
  Limits { ..limits, decimals: rng.below(if rng.chance(0.5) { 4 } else { 9 }) }
}

test "the old outline always passes, and its polygons stay convex with no more corners" (
  seed: Int,
) {
  marks = each(scattered(seed, 10), walled(seed, 12))
  (frame, limits) = (wild_frame(seed, marks), wild_limits(seed))
  expect Advisory.draw(marks, frame, limits, settled(seed, marks)).verdicts.convex is :passed(_)

  usual = legacy.fitted_outlines(legacy.trace(marks), limits)
  short = convex(usual, frame, limits.decimals).rings
  expect short.size == usual.size
  for i, ring in short {
    expect ring.size <= usual[i].size
    for at, point in ring {
      expect turn(point, ring[(at + 1) % ring.size], ring[(at + 2) % ring.size]) > 0
    }
  }
}

test "and so it does with the smallest cells and the largest" {
  cell_size = each("1e-20", "0.00000000123", "1000.00000000000000000001", "999999999.123456789")
  (corners, decimals) = (each(3, 8), each(0, 8))
  marks = drawn("......\n.#..#.\n.####.\n......")
  frame = frame_of(marks, "-999999999.12345678901234567891", "-2e-20", cell_size)
  advisory = Advisory.draw(marks, frame, Limits(corners, decimals: decimals), List.filled(24, 1))
  expect advisory.verdicts.convex is :passed(_)
}
